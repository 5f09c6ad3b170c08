import random
import shading { Vec2, vec2 }
import test_tabs {
  BoundingBox, BrowserTab, TestColor, becomes_true, css, open_blank_tab, open_tab, role, wait,
}
import ./picture/spyglass { Lens }
import ./picture/stage { project }
import ./rules/auntie
import ./rules/day { Day }
import ./rules/lanes { Arrow }
import ./rules/plan { Plan }
import ./rules/walls { Span }
import ./viewport { Viewport }

with test_tabs

// At this size a meter is 4 pixels, and the foot of the pole is at (460, 368). Drawing is slow on a
// software GPU, so it's off except in `develop`.
fn open_square(has_touch_screen: Bool = false) -> BrowserTab {
  tab = open_blank_tab()
  tab.add_gpu()
  if has_touch_screen { tab.add_touch_screen() }
  tab.resize(920, 560)
  tab.set_frame_rate(10)
  tab.visit("/")
  tab.set_gpu_drawing(false)
  wait(200ms)
  tab
}

// Draws a frame, and has `examine` look at it.
fn develop(tab: BrowserTab, examine: fn()) {
  tab.set_gpu_drawing(true)
  wait(100ms)
  examine()
  tab.set_gpu_drawing(false)
}

// The color at a point of the picture, in meters from the foot of the pole.
fn look(tab: BrowserTab, x: F64, y: F64) -> TestColor {
  tab.color_at(css("canvas"), 460 + x * 4, 368 + y * 4)
}

// How many of 12 points have a color, along the 8 meters to the right of (x, y).
fn count_in_row(tab: BrowserTab, x: F64, y: F64, matches: fn(TestColor) -> Bool) -> Int {
  List.filled_by(12, k => look(tab, x + F64(k) * 0.75, y)).count(matches)
}

fn drag(tab: BrowserTab, from: (F64, F64), to: (F64, F64)) {
  tab.point_at(css("canvas"), from.0, from.1)
  tab.pointer_down()
  tab.point_at(css("canvas"), to.0, to.1)
  tab.pointer_up()
}

fn sweep(tab: BrowserTab, from_x: F64, to_x: F64) {
  drag(tab, (460 + from_x * 4, 368), (460 + to_x * 4, 368))
}

fn hold(tab: BrowserTab, chord: Str, repeats: Int) {
  keys = chord.split('+').list()
  for key in keys { tab.key_down(key) }
  for _ in 0..repeats { tab.key_repeat(keys[keys.size - 1]) }
  for key in reverse keys { tab.key_up(key) }
}

fn is_on(tab: BrowserTab, tool: Str) -> Bool { tab.attribute(tool, "aria-pressed") == "true" }

fn is_vivid(color: TestColor) -> Bool {
  max(color.r, max(color.g, color.b)) - min(color.r, min(color.g, color.b)) > 120
}

fn is_grease(color: TestColor) -> Bool { max(color.r, max(color.g, color.b)) < 70 }
fn is_smeared(color: TestColor) -> Bool { color.r < 130 and color.g < 120 }
fn is_white(color: TestColor) -> Bool { min(color.r, min(color.g, color.b)) > 230 }
fn is_yellow(color: TestColor) -> Bool { color.r > 200 and color.g > 160 and color.b < 90 }

test "without a GPU, the page says what it needs" {
  expect open_tab("/").is_visible("This page needs WebGPU.")
}

test "the first picture has a bright crowd around a greased pole, under a high sun" {
  set_time_limit(480s)
  tab = open_square()
  expect tab.texts(css("dd")) == ["6:00", "20,000", "0", "firm"]
  expect tab.texts(css(".grease-key b")) == ["pole 100%", "people 0%", "ground 0%"]
  develop(tab, () => {
    expect count_in_row(tab, -35, 0, is_vivid) >= 3
    expect count_in_row(tab, -11, 2, is_vivid) == 0
    expect is_grease(look(tab, -0.5, -60)) and not is_grease(look(tab, -0.5, -8))
    expect is_white(look(tab, 30, -84))
    stall = Plan(1).fixtures.first_where(fixture => fixture.kind == :stall) else panic("no stall")
    expect is_white(look(tab, F64(stall.at.x) + 0.9, F64(stall.at.y) * 0.6 - 3))
    kettle = look(tab, 15.6, -71.3)
    expect kettle.r > 240 and 140 < kettle.g < 170 and kettle.b < 70
    sky = look(tab, -30, -90)
    expect sky.b > sky.r + 100
  })
}

test "a sweep past the pole draws white arrows in and yellow ones out" {
  set_time_limit(480s)
  tab = open_square()
  develop(tab, () => { expect not is_white(look(tab, -4.7, 0)) })
  sweep(tab, -80, 60)
  tab.point_at(css("canvas"), 460 + 90 * 4, 368 - 20 * 4)
  develop(tab, () => {
    expect is_white(look(tab, -4.7, 0)) and is_yellow(look(tab, 5.3, 0))

    // The ring is under the pointer, even where the ground is foreshortened.
    expect is_white(look(tab, 97, -20)) and is_white(look(tab, 83, -20))
  })
}

test "the wheel zooms in on what's under the pointer" {
  set_time_limit(480s)
  tab = open_square()
  tab.scroll_by(css("canvas"), 0, -2000)
  develop(tab, () => {
    expect not is_white(look(tab, 30, -84)) and is_grease(look(tab, -0.5, -80))
  })
}

// Whether the ring is drawn around a pixel, when a meter is this many pixels.
fn shows_ring(tab: BrowserTab, x: F64, y: F64, meter: F64 = 4) -> Bool {
  [(-7.0, 0.0), (7.0, 0.0), (0.0, -4.2), (0.0, 4.2)].all(
    ((right, down)) => is_white(tab.color_at(css("canvas"), x + right * meter, y + down * meter))
  )
}

test "the ring stays under the pointer when the wheel zooms out" {
  set_time_limit(480s)
  tab = open_square()
  tab.click("Zoom in")
  tab.key_down("shift")
  drag(tab, (760, 280), (460, 280))
  tab.key_up("shift")
  for _ in 0..3 { tab.scroll_by(css("canvas"), 0, 2000) }
  develop(tab, () => { expect shows_ring(tab, 460, 280) })
}

test "the ring stays under a resting pointer, whatever else moves the view" {
  set_time_limit(480s)
  tab = open_square()
  tab.point_at(css("canvas"), 300, 220)
  tab.press_in("Zoom in", "enter")
  develop(tab, () => { expect shows_ring(tab, 300, 220, meter: 8) })
  tab.resize(690, 420)
  develop(tab, () => { expect shows_ring(tab, 300, 220, meter: 6) })
}

// Whether the pole is 4 times as wide as at first, and its grease ends at this pixel.
fn shows_close_up_of_tide_line(tab: BrowserTab, x: F64, y: F64) -> Bool {
  around = [(-20.0, -30.0), (-8.0, -30.0), (10.0, -30.0), (22.0, -30.0), (0.0, 30.0)]
  around.map(((right, down)) => is_grease(tab.color_at(css("canvas"), x + right, y + down)))
    == [false, true, true, false, false]
}

test "two fingers pinch and pan, and don't take over from Auntie" {
  set_time_limit(480s)
  (tab, canvas) = (open_square(has_touch_screen: true), css("canvas"))

  // They start on either side of where the grease ends, which is 24 meters up.
  tab.finger_down(canvas, 440, 272)
  tab.finger_down(canvas, 480, 272, finger: 2)
  tab.finger_move(canvas, 380, 272)
  tab.finger_move(canvas, 540, 272, finger: 2)
  tab.finger_move(canvas, 580, 372)
  tab.finger_move(canvas, 740, 372, finger: 2)
  develop(tab, () => {
    // The ring's radius is now 112 pixels, and it's around the finger that moved last.
    expect is_white(tab.color_at(canvas, 628, 372)) and is_white(tab.color_at(canvas, 852, 372))
  })

  // The finger that stays down goes on panning.
  tab.finger_up(finger: 2)
  tab.finger_move(canvas, 480, 372)
  tab.finger_up()
  develop(tab, () => { expect shows_close_up_of_tide_line(tab, 560, 372) })
  expect tab.attribute("Let Auntie steer", "aria-pressed") == "true"
}

test "after zooming and panning, a sweep lays its lane under the pointer" {
  set_time_limit(480s)
  (tab, canvas) = (open_square(), css("canvas"))
  tab.press("p")
  for _ in 0..2 { tab.click("Zoom in") }

  // The grease ended 8 pixels above the middle of the window, and is now 32 above it.
  tab.key_down("shift")
  drag(tab, (400, 450), (600, 282))
  tab.key_up("shift")
  develop(tab, () => { expect shows_close_up_of_tide_line(tab, 660, 80) })
  expect tab.attribute("Let Auntie steer", "aria-pressed") == "true"

  // A meter is now 16 pixels, so this starts 30 meters from the pole's foot and ends 11 past it.
  drag(tab, (180, 464), (836, 464))
  tab.hover("Show all")
  develop(tab, () => {
    expect is_white(tab.color_at(canvas, 585, 464)) and is_yellow(tab.color_at(canvas, 745, 464))
  })

  tab.click("Show all")
  develop(tab, () => {
    expect is_white(look(tab, -4.7, 0)) and is_yellow(look(tab, 5.3, 0))
    expect not is_yellow(look(tab, 12.8, 0))
  })
}

test "a tower rises, and its slide wipes the pole and greases the climbers" {
  set_time_limit(1920s)
  tab = open_square()
  develop(tab, () => { expect is_grease(look(tab, -0.5, -25)) })
  sweep(tab, 80, -60)
  wait(9s)
  develop(tab, () => {
    expect count_in_row(tab, -4, -6, is_vivid) >= 5

    // The spyglass is on the top climber, who has the grease just overhead.
    expect count_in_row(tab, 87, -86, is_grease) >= 3
  })

  wait(6200ms)
  develop(tab, () => {
    expect not is_grease(look(tab, -0.5, -25))
    expect count_in_row(tab, -22, -1, is_smeared) >= 3

    // A "HA" floats over some red shirts. Its strokes are thin, so this tries every pixel.
    expect [-20.0, -19.75, -19.5].sum(x => count_in_row(tab, x, -17.5, is_white)) >= 2
  })

  expect tab.has_text(role(:status), "The Peacock!")
  expect tab.texts(css("dd"))[0] == "5:45" and tab.texts(css("dd"))[1].starts_with("19,")
  expect not tab.is_visible("pole 100%") and not tab.is_visible("people 0%")
}

test "the player takes over from Auntie, and is told what to sweep next" {
  set_time_limit(480s)
  tab = open_square()
  sweep(tab, 80, 80)
  wait(100ms)
  expect tab.has_text(role(:status), "Auntie is showing")
  sweep(tab, 80, 60)
  wait(100ms)
  expect tab.has_text(role(:status), "all the way to the pole")
  sweep(tab, 60, 10)
  wait(100ms)
  expect tab.has_text(role(:status), "a way out")
  sweep(tab, -10, -60)
  wait(100ms)
  expect tab.has_text(role(:status), "keep sweeping")
}

// An arrow swells and shrinks, so its tip is on one of two pixels.
fn shows_arrow(tab: BrowserTab, x: F64, y: F64, matches: fn(TestColor) -> Bool) -> Bool {
  matches(look(tab, x + 0.1, y)) or matches(look(tab, x + 0.3, y))
}

test "the keyboard alone lays a lane in and a separate exit, and gets a tower to slide" {
  set_time_limit(480s)
  tab = open_square()

  // The ring starts in the middle of the window, and each step is 5 meters of the picture.
  hold(tab, "down", 3)
  hold(tab, "left", 15)
  wait(100ms)
  expect tab.has_text(role(:status), "Auntie is showing")
  hold(tab, "shift+right", 13)
  wait(100ms)
  expect tab.has_text(role(:status), "a way out")
  hold(tab, "right", 3)
  hold(tab, "shift+right", 9)
  develop(tab, () => {
    expect shows_ring(tab, 700, 360)
    expect shows_arrow(tab, -12.5, -2, is_white) and shows_arrow(tab, 12.5, -2, is_yellow)
    expect not shows_arrow(tab, -5, -2, is_white) and not shows_arrow(tab, 5, -2, is_yellow)
  })

  expect becomes_true(20s, () => tab.has_text(role(:status), "The Peacock!"))
}

test "the day waits while the GPU is away, and then goes on" {
  set_time_limit(480s)
  tab = open_square()
  wait(3s)
  tab.lose_gpu()
  expect becomes_true(10s, () => tab.is_visible("This page needs WebGPU."))
  expect becomes_true(10s, () => tab.is_visible("5:57"))
  develop(tab, () => { expect is_grease(look(tab, -0.5, -60)) })
  expect tab.is_visible("5:57")
}

test "a paused day survives a sleep that takes the GPU away" {
  set_time_limit(480s)
  tab = open_square()
  tab.press("p")
  tab.hide()
  tab.lose_gpu()
  wait(20s)
  tab.show()
  wait(500ms)
  tab.press("p")
  wait(2s)
  expect tab.is_visible("5:58")
}

test "however the GPU is lost, the same day goes on once it's back" {
  set_time_limit(480s)
  tab = open_square()
  for outage in [0s, 5s] {
    for is_hidden in [false, true] {
      for (stop, resume) in [(none, none), (some("p"), some("p")), (some("?"), some("escape"))] {
        clock = tab.texts(css("dd"))[0]
        if stop is some(key) { tab.press(key) }
        if is_hidden { tab.hide() }
        tab.lose_gpu(missing_for: outage)
        wait(outage + 3s)
        if is_hidden { tab.show() }
        wait(200ms)
        if resume is some(key) {
          expect tab.texts(css("dd"))[0] == clock
          tab.press(key)
        }

        wait(1100ms)
        expect tab.texts(css("dd"))[0] < clock
      }
    }
  }
}

test "the buttons and keys pause the day, hand it over, start it again and move on" {
  set_time_limit(480s)
  tab = open_square()
  tab.press("p")
  wait(2s)
  expect tab.is_visible("6:00")
  tab.click("Sound")
  expect tab.attribute("Sound", "aria-pressed") == "true"
  tab.click("Pause")
  wait(2s)
  tab.click("How to play")
  wait(2s)
  tab.click("Up we go")
  expect tab.is_visible("5:58")

  tab.click("Let Auntie steer")
  wait(100ms)
  expect tab.attribute("Let Auntie steer", "aria-pressed") == "false"
  expect tab.has_text(role(:status), "keep sweeping")
  tab.click("Rub out the lanes")
  wait(100ms)
  expect tab.has_text(role(:status), "all the way to the pole")

  tab.click("Start this square over")
  wait(300ms)
  expect tab.is_visible("6:00") and tab.is_visible("No. 1, Market Square")
  tab.click("Next square")
  wait(300ms)
  expect tab.is_visible("No. 2, Fountain Place")
  expect tab.attribute("Let Auntie steer", "aria-pressed") == "false"
}

test "a paused day stays paused when the help is closed" {
  set_time_limit(480s)
  tab = open_square()
  tab.click("Pause")
  tab.click("How to play")
  tab.click("Up we go")
  wait(2s)
  expect tab.is_visible("6:00")
}

test "holding P down pauses the day once" {
  set_time_limit(480s)
  tab = open_square()
  tab.key_down("p")
  tab.key_repeat("p")
  tab.key_up("p")
  expect is_on(tab, "Pause")
}

test "in any order and however long it's held, each key does its own job once" {
  set_time_limit(480s)
  tab = open_square()
  keys = ["a", "x", "p", "shift+r", "shift+n", "m", "?", "s"]
  var rng = random.new(1)
  var is_auntie_steering = true
  var is_paused = false
  var has_sound = false
  var number = 1
  for _ in 0..60 {
    key = keys[rng.below(keys.size)]
    hold(tab, key, rng.below(3))
    match key {
      "a" => is_auntie_steering = not is_auntie_steering
      "p" => is_paused = not is_paused
      "shift+r" => is_paused = false
      "shift+n" => (number, is_paused) = (number + 1, false)
      "m" => has_sound = not has_sound
      "?" | "s" => tab.press("escape")
      else => {}
    }

    wait(300ms)
    expect ["Let Auntie steer", "Pause", "Sound"].map(tool => is_on(tab, tool))
      == [is_auntie_steering, is_paused, has_sound]
    expect tab.has_text(css("hgroup"), "No. {number},")
  }
}

test "left to Auntie, the day is won, the prizes come down, and the next square opens" {
  set_time_limit(20m)
  tab = open_square(has_touch_screen: each(false, true))
  wait(200s)
  for _ in 0..160 {
    if tab.is_visible("On to the next square") { break }
    wait(1s)
  }

  expect tab.has_text(role(:status), "They've done it") and tab.is_visible("pole 0%")
  expect tab.has_text(role(:status), "with 1:43 to spare! Auntie steered, so the kettles are hers.")
  expect tab.count(css(".announcer .kettles")) == 0
  wait(8s)
  develop(tab, () => {
    // The duck is the last prize to start down, under confetti, a firework and a dimmer sky.
    expect is_yellow(look(tab, 2, -64.7))
    expect [-80.0, -78.0, -76.0, -74.0].sum(y => count_in_row(tab, 22, y, is_vivid)) >= 1
    expect count_in_row(tab, 61, -72.25, color => color.r > 245 and color.b > 245) >= 2
    expect look(tab, -20, -90).b < 200
  })

  wait(35s)
  develop(tab, () => {
    // The clearing has emptied, and the side that the towers fell on is a puddle.
    expect count_in_row(tab, -13, 0, is_smeared) >= 10
    expect not is_grease(look(tab, -0.2, -60))
  })

  expect cramped_windows(tab) == []

  // The keyboard puts the panel away, and its shortcuts still work afterward.
  tab.focus("On to the next square")
  for key in ["tab", "enter", "m"] { tab.press(key) }
  expect tab.count(css(".announcer")) == 0 and is_on(tab, "Sound")
  tab.press("m")
  wait(20s)
  expect tab.is_visible("No. 2, Fountain Place") and tab.is_visible(css(".announcer"))

  // The player neither won the last square nor chose this one.
  expect tab.stored(:local, "records") is none and tab.stored(:local, "square") is none
}

test "a neglected day is lost at sunset, and \"Try again\" starts it afresh" {
  set_time_limit(20m)
  tab = open_square(has_touch_screen: each(false, true))

  // One slide leaves something for the fresh start to undo.
  sweep(tab, 80, -60)
  wait(16s)
  tab.click("Rub out the lanes")
  wait(343s)
  expect tab.is_visible("0:01") and not tab.is_visible("Try again")
  wait(1s)
  expect tab.has_text(role(:status), "The sun's down")
  wait(3s)
  expect tab.is_visible("0:00") and not tab.is_visible("On to the next square")
  expect not tab.is_visible("20,000") and not tab.is_visible("pole 100%")
  expect cramped_windows(tab) == []

  // It's too late to ask Auntie, which would have shown on the scoreboard.
  tab.press("h")
  wait(200ms)
  expect tab.is_disabled("Ask Auntie") and not is_on(tab, "Let Auntie steer")
  expect not tab.is_visible(no_kettles)

  // It gets going even if the player has paused, and the player is still the one who steers.
  tab.press("p")
  tab.click("Try again")
  wait(2500ms)
  expect tab.texts(css("dd")) == ["5:58", "20,000", "0", "firm"]
  expect tab.texts(css(".grease-key b")) == ["pole 100%", "people 0%", "ground 0%"]
  expect tab.is_visible("No. 1, Market Square") and not tab.is_visible("Try again")
  expect tab.has_text(role(:status), "all the way to the pole")
  expect not tab.is_disabled("Ask Auntie")
}

// The parts of the canvas that have the prizes and the spyglass.
fn sights_in(width: F64, height: F64) -> List<BoundingBox> {
  var viewport = Viewport()
  viewport.resize(width, height)
  (camera, lens) = (viewport.camera(), Lens(vec2(F32(width), F32(height))))
  meter = F32(width) / camera.size.x
  [
    box_around((vec2(0, -78) - camera.top_left) * meter, vec2(20, 12) * meter),
    box_around(lens.center, vec2(lens.radius, lens.radius)),
  ]
}

fn box_around(center: Vec2, half_size: Vec2) -> BoundingBox {
  (corner, size) = ((center - half_size).to_f64(), (half_size * 2).to_f64())
  BoundingBox { x: corner.x, y: corner.y, width: size.x, height: size.y }
}

fn is_well_laid_out(tab: BrowserTab, width: F64, height: F64) -> Bool {
  panels = tab.bounding_boxes(css(".panel"))
    + ["Zoom in", "Zoom out", "Show all"].map(label => tab.bounding_box(label))
  for k, panel in panels {
    fits = 0 <= panel.x <= width - panel.width and 0 <= panel.y <= height - panel.height
    others = sights_in(width, height) + panels[..k]
    if not fits or others.any(other => panel.overlaps(other)) { return false }
  }

  not tab.overflows_horizontally(css(".scoreboard"))
}

const handhelds: List<(Int, Int)> = [
  (844, 390), (844, 340), (852, 393), (896, 414), (915, 412), (834, 1112), (568, 320), (320, 480),
  (390, 780),
]

// These have the widths and heights on both sides of each change in the style sheet.
fn all_windows() -> List<(Int, Int)> {
  var windows = copy handhelds
  widths = [
    320, 360, 390, 480, 530, 531, 568, 640, 667, 740, 741, 820, 821, 830, 900, 901, 920, 1000, 1001,
    1250, 1251, 1260, 1920,
  ]
  for width in widths {
    for height in [320, 360, 480, 501, 560, 660, 800] {
      // No phone is smaller than 320 by 480 upright, or 568 by 320 on its side.
      if width >= 568 or height >= 480 { windows.push((width, height)) }
    }
  }

  windows
}

// The windows in which the announcer is too tall, or something is covered.
fn cramped_windows(tab: BrowserTab) -> List<(Int, Int)> {
  // Every window has this pixel, so the pointer is never left outside.
  tab.point_at(css("canvas"), 1, 1)
  var cramped = List<(Int, Int)>()
  for (width, height) in all_windows() {
    tab.resize(width, height)
    is_short = tab.bounding_box(css(".announcer")).height <= F64(height) / 3
    if not (is_short and is_well_laid_out(tab, F64(width), F64(height))) {
      cramped.push((width, height))
    }
  }

  tab.resize(920, 560)
  cramped
}

test "in any window, each panel fits and covers no other, nor the prizes or the spyglass" {
  set_time_limit(480s)
  tab = open_square(has_touch_screen: each(false, true))

  // The scoreboard is at its fullest with the longest name, once Auntie has cost the day its
  // kettles.
  tab.press("s")
  type_square(tab, "4294967294")
  wait(11s)
  expect tab.is_visible(no_kettles)
  expect cramped_windows(tab) == []
}

test "a phone's buttons can all be tapped, and its scoreboard is clear of the pole" {
  set_time_limit(480s)
  tab = open_square(has_touch_screen: true)
  tab.resize(375, 560)
  expect not tab.bounding_box("Sound").overlaps(tab.bounding_box("Zoom in"))
  tab.resize(640, 360)
  expect tab.bounding_box(css(".scoreboard")).width < 300
}

test "the help opens at its beginning, even in a short window" {
  set_time_limit(480s)
  tab = open_square()
  tab.resize(640, 360)
  tab.click("How to play")
  expect tab.bounding_box(css("h2")).y > tab.bounding_box(css("dialog")).y
}

fn skip_squares(tab: BrowserTab, count: Int) {
  for _ in 0..count { tab.press("shift+n") }
  wait(300ms)
}

fn is_sandy(color: TestColor) -> Bool { color.r > 200 and color.g > 150 and 100 < color.b < 180 }
fn is_lantern(color: TestColor) -> Bool { color.r < 30 and 160 < color.g < 190 and color.b < 100 }
fn is_red(color: TestColor) -> Bool { color.r > 225 and color.g < 35 and color.b < 35 }

// The point of the picture that's on top of a wall, at a place on the ground.
fn atop(at: Vec2) -> Vec2 { vec2(at.x, at.y * 0.6 - 2) }

// Where the lanterns are in the picture.
fn lanterns_of(seed: u32) -> List<Vec2> {
  Plan(seed).walls.gateways.flat_map(gateway => {
    setback = (gateway.to - gateway.from).normalize_or_zero() * 1.5
    [atop(gateway.from - setback), atop(gateway.to + setback)]
  })
}

test "walls and gateways show over the crowd, and a sweep across a wall is crossed out there" {
  set_time_limit(480s)
  tab = open_square()
  skip_squares(tab, 4)
  develop(tab, () => {
    for at in [vec2(30, -10), vec2(-30, 5), vec2(-18, 25), vec2(18, -25)].map(atop) {
      expect is_sandy(look(tab, F64(at.x), F64(at.y)))

      expect is_grease(look(tab, F64(at.x) - 1.1, F64(at.y) - 0.85))
    }

    for at in lanterns_of(5) { expect is_lantern(look(tab, F64(at.x), F64(at.y))) }
    expect not is_red(look(tab, 30, 0))
  })

  sweep(tab, 50, 5)
  develop(tab, () => {
    expect is_red(look(tab, 30, 0)) and is_red(look(tab, 31.5, 1.5))
  })

  expect tab.has_text(role(:status), "nobody can get through a wall")
  tab.click("Rub out the lanes")
  wait(100ms)
  expect tab.has_text(role(:status), "all the way to the pole")
}

// The pixel that a place on the ground is at, in a window of 1280 by 760.
fn wide_pixel(place: Vec2) -> (F64, F64) {
  (640 + F64(place.x) * 760 / 140, (92 + F64(place.y) * 0.6) * 760 / 140)
}

fn look_wide(tab: BrowserTab, place: Vec2) -> TestColor {
  (x, y) = wide_pixel(place)
  tab.color_at(css("canvas"), x, y)
}

fn is_mat(color: TestColor) -> Bool { color.r < 95 and 100 < color.g < 145 and color.b < 110 }

fn is_hem(color: TestColor) -> Bool {
  130 < color.r < 165 and color.g > 215 and 145 < color.b < 185
}

// A gateway's middle, and a meter along its wall and through it.
fn bearings_of(gateway: Span) -> (Vec2, Vec2, Vec2) {
  along = (gateway.to - gateway.from).normalize_or_zero().abs()
  (gateway.middle(), along, vec2(along.y, along.x))
}

fn sweep_through(tab: BrowserTab, place: Vec2, way: Vec2) {
  drag(tab, wide_pixel(place - way * 4), wide_pixel(place + way * 4))
}

test "a mat shows each gateway's real opening over the crowd, and a sweep over it gets through" {
  set_time_limit(20m)
  number = each(9, 10, 11, 12)
  tab = open_square()
  tab.resize(1280, 760)
  skip_squares(tab, number - 1)
  tab.press("p")
  take_over(tab)
  gateways = Plan(u32(number)).walls.gateways.map(bearings_of)
  for (middle, _, through) in gateways { sweep_through(tab, middle, through) }
  tab.hover("Pause")
  develop(tab, () => {
    for (middle, along, through) in gateways {
      expect is_mat(look_wide(tab, middle - through * 4.5))

      // The opening is 8 meters wide, and the hems are just inside that.
      to_hem = along * vec2(3.65, 3.42)
      for place in [middle - through * 4, middle + through * 4] {
        expect is_hem(look_wide(tab, place - to_hem)) and is_hem(look_wide(tab, place + to_hem))
      }

      // The sweep's last arrow is drawn over the mat.
      expect [3.7, 4.0, 4.3].any(meters => {
        color = look_wide(tab, middle + through * F32(meters))
        is_white(color) or is_yellow(color)
      })
    }
  })

  for (middle, along, through) in gateways {
    for place in [middle - along * 3, middle + along * 3] { sweep_through(tab, place, through) }
  }

  wait(100ms)
  expect not tab.has_text(role(:status), "nobody can get through a wall")
  (center, sideways, forward) = gateways[0]
  sweep_through(tab, center - sideways * 4.6, forward)
  wait(100ms)
  expect tab.has_text(role(:status), "nobody can get through a wall")
}

const no_kettles = "Auntie steered: no kettles"

test "the marks show, and so does the moment when Auntie has cost the day its kettles" {
  set_time_limit(480s)
  tab = open_square()
  expect tab.texts(css(".marks b")) == ["1:00", "2:00"]
  wait(9500ms)
  expect not tab.is_visible(no_kettles)
  wait(1s)
  expect tab.is_visible(no_kettles)
  sweep(tab, 80, 60)
  wait(200ms)
  expect tab.is_visible(no_kettles)

  tab.click("Start this square over")
  wait(11s)
  expect not tab.is_visible(no_kettles)
  tab.press("a")
  wait(200ms)
  tab.press("a")
  wait(200ms)
  expect tab.is_visible(no_kettles) and not is_on(tab, "Let Auntie steer")

  skip_squares(tab, 4)
  expect tab.texts(css(".marks b")) == ["0:45", "1:30"] and not tab.is_visible(no_kettles)
}

fn shows_square(tab: BrowserTab, number: Int) -> Bool {
  tab.has_text(css("hgroup"), "No. {number},")
}

fn reload(tab: BrowserTab) {
  tab.reload()
  tab.set_gpu_drawing(false)
  wait(200ms)
}

test "a reload starts the morning of the square that was last chosen or steered" {
  set_time_limit(480s)
  tab = open_square()
  skip_squares(tab, 2)
  wait(2s)
  reload(tab)
  expect shows_square(tab, 3) and tab.is_visible("6:00")

  // Another tab chooses a square, which leaves this one playing its own.
  tab.store(:local, "square", "7")
  wait(2s)
  expect shows_square(tab, 3) and tab.stored(:local, "square") == "7"
  sweep(tab, 80, 60)
  wait(200ms)
  reload(tab)
  expect shows_square(tab, 3)
}

test "with nonsense for saved progress, or no room to save any, the game still plays" {
  set_time_limit(480s)
  tab = open_square()
  for nonsense in ["\{]", "0", "-3", "4294967296", `{"best":[[2,"soon"]]}`] {
    for key in ["square", "records"] { tab.store(:local, key, nonsense) }
    reload(tab)
    wait(1s)
    expect shows_square(tab, 1) and tab.is_visible("5:59")
  }

  tab.set_storage_full(true)
  skip_squares(tab, 1)
  sweep(tab, 80, 60)
  wait(1s)
  expect shows_square(tab, 2) and tab.is_visible("5:59")
  tab.click("Squares")
  expect tab.is_visible("This browser isn't saving your progress.")
}

// One line through the pole, over and over, is enough in an open square.
fn win_by_hand(tab: BrowserTab) {
  for second in 0..360 {
    if tab.is_visible("On to the next square") { return }
    if second % 20 == 0 { sweep(tab, 110, -110) }
    wait(1s)
  }
}

test "the player's win earns kettles, and its record outlasts a reload" {
  set_time_limit(20m)
  tab = open_square()
  skip_squares(tab, 1)
  tab.store(:local, "records", `{"best":[[2,5],[7,3]]}`)
  win_by_hand(tab)
  expect tab.has_text(role(:status), "with 1:57 to spare! You've earned 2 kettles.")
  expect tab.count(css(".announcer .kettles svg")) == 2 and tab.is_disabled("Ask Auntie")
  expect cramped_windows(tab) == []

  reload(tab)
  expect shows_square(tab, 2) and tab.is_visible("6:00")
  expect tab.stored(:local, "records") == `{"best":[[2,117],[7,3]]}`
}

test "a win doesn't replace a better record that another tab has set meanwhile" {
  set_time_limit(20m)
  tab = open_square()
  skip_squares(tab, 1)
  tab.store(:local, "records", `{"best":[[2,125]]}`)
  win_by_hand(tab)
  expect tab.has_text(role(:status), "You've earned 2 kettles.")
  expect tab.stored(:local, "records") == `{"best":[[2,125]]}`
}

const number_field = "Any square's number"
const refusal = "Type a whole number from 1 to 4,294,967,295."

fn type_square(tab: BrowserTab, typed: Str) {
  tab.type(number_field, typed)
  tab.press_in(number_field, "enter")
  wait(300ms)
}

test "a bad number is refused and leaves the day as it was, and the last square leads to the first" {
  set_time_limit(480s)
  tab = open_square()
  skip_squares(tab, 2)
  wait(2s)
  tab.press("p")
  tab.click("Squares")
  for typed in ["0", "-1", "2.5", "abc", "4294967296", ""] {
    tab.type(number_field, "1")
    expect not tab.is_visible(refusal)
    type_square(tab, typed)
    expect tab.is_visible(refusal)
  }

  tab.click("Close")
  wait(2s)
  expect shows_square(tab, 3) and tab.is_visible("5:58") and is_on(tab, "Pause")

  tab.click("Squares")
  type_square(tab, "4294967295")
  wait(1s)
  expect tab.is_visible("No. 4294967295, Zigzag Alleys") and tab.is_visible("5:59")
  tab.click("Next square")
  wait(300ms)
  expect shows_square(tab, 1)
}

test "the list has the first twelve squares and those with records, and stops the sun" {
  set_time_limit(480s)
  tab = open_square()
  tab.store(:local, "records", `{"best":[[1000,89],[2,125],[13,0],[5,90]]}`)
  tab.press("s")
  wait(3s)
  expect tab.is_visible("6:00")
  expect tab.texts(css("td button"))
    == (List.filled_by(13, k => k + 1) + [1000]).map(number => "No. {number}")
  cells = tab.texts(css("td"))
  expect cells[..8] == ["No. 1", "Market Square", "", "–", "No. 2", "Fountain Place", "", "2:05"]
  expect cells[48..]
    == ["No. 13", "Cloister Court", "", "0:00", "No. 1000", "Long Terraces", "", "1:29"]
  tab.store(:local, "records", `{"best":[[4294967295,89],[2,125],[13,0],[5,90]]}`)
  for width in [920, 320] {
    tab.resize(width, 480)
    (sheet, rows) = (tab.bounding_box(css("dialog")), tab.bounding_box(css("table")))
    expect rows.x + rows.width <= sheet.x + sheet.width
  }

  expect [0, 1, 2, 3].map(count => tab.count(role(:img, count.with_noun("kettle", "kettles"))))
    == [10, 1, 2, 3]
}

test "a square can be picked by keyboard or by touch, even the one that's being played" {
  set_time_limit(480s)
  tab = open_square(has_touch_screen: true)
  tab.resize(320, 480)
  tab.press("s")

  // Past Close, the field, Play, the table's scrolling box and No. 1.
  for _ in 0..6 { tab.press("tab") }
  expect tab.is_focused("No. 2")
  tab.press("enter")
  wait(2300ms)
  expect shows_square(tab, 2) and tab.is_visible("5:58")
  tab.tap("Squares")
  expect not tab.overflows_horizontally(css("dialog"))
  tab.tap("No. 2")
  wait(300ms)
  expect shows_square(tab, 2) and tab.is_visible("6:00")
  tab.tap("Squares")
  tab.tap("No. 12")
  wait(300ms)
  expect shows_square(tab, 12) and tab.stored(:local, "square") == "12"
}

test "on a phone, \"Show all\" shows every corner and gateway, with the number and the marks" {
  set_time_limit(480s)
  (tab, canvas) = (open_square(has_touch_screen: true), css("canvas"))
  (width, height) = each((390, 780), (320, 480))
  tab.resize(width, height)
  skip_squares(tab, 8)
  tab.press("a")
  tab.press("x")
  tab.tap("Zoom in")
  tab.tap("Show all")
  expect tab.is_visible("No. 9, Cloister Court") and tab.texts(css(".marks b")) == ["0:45", "1:30"]
  expect tab.is_visible("0:45") and is_well_laid_out(tab, F64(width), F64(height))

  // The picture is 230 meters wide, and its middle is 22 meters above the pole's foot.
  (meter, middle) = (F32(width) / 230, vec2(F32(width), F32(height)) / 2)
  paving = box_around(middle + vec2(0, 22) * meter, vec2(110, 39) * meter)
  covers = tab.bounding_boxes(css(".panel")) + sights_in(F64(width), F64(height))
  expect not covers.any(cover => cover.overlaps(paving))
  develop(tab, () => {
    for corner in [vec2(-110, -39), vec2(110, -39), vec2(-110, 39), vec2(110, 39)] {
      pixel = (middle + (corner + vec2(0, 22)) * meter).to_f64()
      expect is_sandy(tab.color_at(canvas, pixel.x, pixel.y))
    }

    for lantern in lanterns_of(9) {
      pixel = (middle + (lantern + vec2(0, 22)) * meter).to_f64()
      expect is_lantern(tab.color_at(canvas, pixel.x, pixel.y))
    }
  })
}

test "in the spyglass, the tower's white outline is a thin line" {
  set_time_limit(480s)
  tab = open_square()
  wait(10s)
  develop(tab, () => {
    // This goes across the spyglass a pixel at a time, below the top climber.
    row = List.filled_by(70, k => is_white(tab.color_at(css("canvas"), 791 + F64(k), 130)))
    expect 1 <= row.count(it => it) <= 6
  })
}

test "the help explains walls, hints and kettles" {
  set_time_limit(480s)
  tab = open_square()
  tab.click("How to play")
  expect tab.has_text(css("dialog"), "Walls start at No. 5")
  expect tab.has_text(css("dialog"), "Kettles are for winning")
  expect tab.has_text(css("dialog"), "Ask Auntie with the light bulb or H")
  expect tab.has_text(css("dialog"), "or you ask her, after the first ten seconds")
}

// The announcer only says this when there's a way in and an exit, and neither is broken.
fn has_both_lanes(tab: BrowserTab) -> Bool { tab.has_text(role(:status), "keep sweeping") }

fn take_over(tab: BrowserTab) {
  tab.press("a")
  tab.press("x")
  wait(200ms)
}

// Whether an arrow of this color is drawn at a place on the ground.
fn shows_tip(tab: BrowserTab, arrow: Arrow, matches: fn(TestColor) -> Bool) -> Bool {
  forward = project(arrow.heading).normalize_or_zero()
  [0.1, 0.3, 0.5].any(ahead => {
    tip = (project(arrow.at) + forward * F32(ahead)).to_f64()
    matches(look(tab, tip.x, tip.y))
  })
}

test "while paused, asking Auntie shows both lanes at once, and the day stays as it was" {
  set_time_limit(480s)
  tab = open_square()
  skip_squares(tab, 8)
  take_over(tab)
  tab.press("shift+r")
  tab.press("p")
  wait(300ms)
  hint = auntie.give_hint(Day(9))
  (inward, outward) = (hint.way_in[hint.way_in.size - 2], hint.way_out[1])
  develop(tab, () => {
    expect not shows_tip(tab, inward, is_white) and not shows_tip(tab, outward, is_yellow)
  })

  for _ in 0..2 {
    tab.click("Ask Auntie")
    develop(tab, () => {
      expect shows_tip(tab, inward, is_white) and shows_tip(tab, outward, is_yellow)
    })
  }

  wait(2s)
  expect has_both_lanes(tab) and not is_on(tab, "Let Auntie steer") and is_on(tab, "Pause")
  expect tab.texts(css("dd")) == ["6:00", "20,000", "0", "firm"]
}

test "a drag goes on under the pointer after H" {
  set_time_limit(480s)
  (tab, canvas) = (open_square(), css("canvas"))
  skip_squares(tab, 4)
  tab.point_at(canvas, 460 - 20 * 4, 368 + 9 * 4)
  tab.pointer_down()
  tab.point_at(canvas, 460 - 14 * 4, 368 + 9 * 4)
  wait(4s)
  tab.press("p")
  tab.press("h")
  wait(100ms)
  tab.point_at(canvas, 460 + 20 * 4, 368 + 9 * 4)
  develop(tab, () => {
    expect [-12.5, -10.0, -7.5, -5.0, -2.5].all(x => shows_arrow(tab, x, 9, is_white))
  })

  expect has_both_lanes(tab)
}

test "Auntie can't be asked while she's steering, and a late hint costs the day its kettles" {
  set_time_limit(480s)
  tab = open_square()
  tab.press("h")
  wait(200ms)
  expect tab.is_disabled("Ask Auntie") and is_on(tab, "Let Auntie steer")
  expect tab.stored(:local, "square") is none
  take_over(tab)
  expect not has_both_lanes(tab)

  // A hint is steering, so this square is the one that a reload starts.
  tab.store(:local, "square", "7")
  tab.click("Ask Auntie")
  wait(200ms)
  expect has_both_lanes(tab) and tab.stored(:local, "square") == "1"
  wait(10s)
  expect not tab.is_visible(no_kettles)
  tab.press("h")
  wait(200ms)
  expect tab.is_visible(no_kettles) and not is_on(tab, "Let Auntie steer")

  // The keys still work once the button that has the focus is disabled.
  for is_steering in [true, false] {
    tab.press("a")
    wait(200ms)
    expect tab.is_disabled("Ask Auntie") == is_steering
  }
}

test "on a phone, every tool is in the window, and Auntie can be asked by touch" {
  set_time_limit(480s)
  tab = open_square(has_touch_screen: true)
  (width, height) = each((390, 780), (320, 480))
  tab.resize(width, height)
  tools = tab.bounding_boxes(css(".tools button"))
  expect tools.size == 9
  for k, tool in tools {
    expect 0 <= tool.x <= F64(width) - tool.width and 0 <= tool.y <= F64(height) - tool.height
    expect tool.width >= 32 and (k == 0 or tool.x >= tools[k - 1].x + tools[k - 1].width - 0.1)
  }

  take_over(tab)
  expect not has_both_lanes(tab)
  tab.tap("Ask Auntie")
  wait(200ms)
  expect has_both_lanes(tab) and is_well_laid_out(tab, F64(width), F64(height))
}

test "changing one's mind about Auntie keeps the lanes, unless the day has moved on with her" {
  set_time_limit(480s)
  is_paused = each(true, false)
  tab = open_square()
  take_over(tab)
  if is_paused { tab.press("p") }
  sweep(tab, 90, 5)
  tab.click("Let Auntie steer")
  wait(3s)
  expect is_on(tab, "Let Auntie steer")
  sweep(tab, -10, -90)
  tab.hover("Pause")
  develop(tab, () => {
    expect shows_arrow(tab, 9.6, 0, is_white) == is_paused and shows_arrow(tab, -12.9, 0, is_yellow)
  })

  expect has_both_lanes(tab) == is_paused and not is_on(tab, "Let Auntie steer")
}

const unreadable = "Some of your saved records can't be read."

// Each time that "Squares" shows, after its square.
fn records_shown(tab: BrowserTab) -> List<Text> {
  rows = tab.texts(css("td")).chunks(4)
  rows.filter(row => row[3] != "–").map(row => "{row[0]}, {row[3]}")
}

test "the list has every record that can be read, and says when anything can't" {
  set_time_limit(480s)
  tab = open_square()
  cases: List<(Text?, List<Text>, Bool)> = [
    (`{"best":[[1,100],[7,95],[3,361]]}`, ["No. 1, 1:40", "No. 7, 1:35"], true),
    (`{"best":[[2,"soon"],[0,50],[5,90]]}`, ["No. 5, 1:30"], true),
    (`{"best":[[5,90]]}`, ["No. 5, 1:30"], false),
    (none, [], false),
    (`{]`, [], true),
  ]
  for is_reloaded in [true, false] {
    for (saved, shown, is_warned) in cases {
      tab.store(:local, "records", saved)
      if is_reloaded { reload(tab) }
      tab.click("Squares")
      expect records_shown(tab) == shown and tab.is_visible(unreadable) == is_warned
      expect tab.stored(:local, "records") == saved
      tab.click("Close")
    }
  }
}

test "the next win keeps the good records, and drops the bad" {
  set_time_limit(20m)
  tab = open_square()
  skip_squares(tab, 1)
  tab.store(:local, "records", `{"best":[[1,100],[7,95],[3,361]]}`)
  win_by_hand(tab)
  expect tab.stored(:local, "records") == `{"best":[[1,100],[7,95],[2,117]]}`
  for _ in 0..2 {
    tab.click("Squares")
    expect records_shown(tab) == ["No. 1, 1:40", "No. 2, 1:57", "No. 7, 1:35"]
    expect not tab.is_visible(unreadable)
    reload(tab)
  }
}

test "on a touch screen, the win's panel leaves room for the finale, and can be put away" {
  set_time_limit(20m)
  tab = open_square(has_touch_screen: true)
  skip_squares(tab, 1)
  win_by_hand(tab)
  expect tab.has_text(role(:status), "with 1:57 to spare! You've earned 2 kettles.")
  expect cramped_windows(tab) == []

  // The party goes on, so the winning tower comes down.
  tab.resize(568, 320)
  tab.tap("Put this away")
  expect tab.count(css(".announcer")) == 0 and tab.texts(css("dd"))[2] != "0"
  expect becomes_true(40s, () => tab.texts(css("dd"))[2] == "0")
  expect tab.count(css(".announcer")) == 0 and shows_square(tab, 2)
  expect tab.stored(:local, "records") == `{"best":[[2,117]]}`

  tab.tap("Next square")
  wait(300ms)
  expect shows_square(tab, 3) and tab.has_text(role(:status), "all the way to the pole")
  expect not tab.is_visible("Put this away")
}
