// Zooming and panning.
import shading { vec2 }
import test_tabs { BoundingBox, BrowserTab, css }
import ./layout { is_well_laid_out, sights_in }
import ./pixels {
  develop, is_grease, is_lantern, is_sandy, is_white, is_yellow, lanterns_of, look, pixel_of,
  shows_ring,
}
import ./playing { drag, is_on, open_square, skip_squares }

with test_tabs

test "each zoom button is disabled just when it can go no farther" {
  set_time_limit(480s)
  tab = open_square()
  expect tab.is_disabled("Zoom out") and not tab.is_disabled("Zoom in")
  for presses in 1..=3 {
    tab.click("Zoom in")
    expect not tab.is_disabled("Zoom out") and tab.is_disabled("Zoom in") == (presses == 3)
  }

  tab.click("Show all")
  expect tab.is_disabled("Zoom out") and not tab.is_disabled("Zoom in")
}

test "the wheel zooms in on what's under the pointer" {
  set_time_limit(480s)
  tab = open_square()
  tab.scroll_by(css("canvas"), 0, -2000)
  develop(tab, () => {
    expect not is_white(look(tab, vec2(30, -84))) and is_grease(look(tab, vec2(-0.5, -80)))
  })
}

test "the ring stays under the pointer when the wheel zooms out" {
  set_time_limit(480s)
  tab = open_square()
  tab.click("Zoom in")
  tab.key_down("shift")
  drag(tab, (760, 280), (460, 280))
  tab.key_up("shift")
  for _ in 0..3 { tab.scroll_by(css("canvas"), 0, 2000) }
  develop(tab, () => { expect shows_ring(tab, 460, 280) })
}

test "the ring stays under a resting pointer, whatever else moves the view" {
  set_time_limit(480s)
  tab = open_square()
  tab.point_at(css("canvas"), 300, 220)
  tab.press_in("Zoom in", "enter")
  develop(tab, () => { expect shows_ring(tab, 300, 220, meter: 8) })
  tab.resize(690, 420)
  develop(tab, () => { expect shows_ring(tab, 300, 220, meter: 6) })
}

// Whether the pole is 4 times as wide as at first, and its grease ends at this pixel.
fn shows_close_up_of_tide_line(tab: BrowserTab, x: F64, y: F64) -> Bool {
  around = [(-20.0, -30.0), (-8.0, -30.0), (10.0, -30.0), (22.0, -30.0), (0.0, 30.0)]
  around.map(((right, down)) => is_grease(tab.color_at(css("canvas"), x + right, y + down)))
    == [false, true, true, false, false]
}

test "two fingers pinch and pan, and don't take over from Auntie" {
  set_time_limit(480s)
  (tab, canvas) = (open_square(has_touch_screen: true), css("canvas"))

  // They start on either side of where the grease ends, which is 24 meters up.
  tab.finger_down(canvas, 440, 272)
  tab.finger_down(canvas, 480, 272, finger: 2)
  tab.finger_move(canvas, 380, 272)
  tab.finger_move(canvas, 540, 272, finger: 2)
  tab.finger_move(canvas, 580, 372)
  tab.finger_move(canvas, 740, 372, finger: 2)
  develop(tab, () => {
    // The ring's radius is now 112 pixels, and it's around the finger that moved last.
    expect is_white(tab.color_at(canvas, 628, 372)) and is_white(tab.color_at(canvas, 852, 372))
  })

  // The finger that stays down goes on panning.
  tab.finger_up(finger: 2)
  tab.finger_move(canvas, 480, 372)
  tab.finger_up()
  develop(tab, () => { expect shows_close_up_of_tide_line(tab, 560, 372) })
  expect is_on(tab, "Let Auntie steer")
}

test "after zooming and panning, a sweep lays its lane under the pointer" {
  set_time_limit(480s)
  (tab, canvas) = (open_square(), css("canvas"))
  tab.press("p")
  for _ in 0..2 { tab.click("Zoom in") }

  // The grease ended 8 pixels above the middle of the window, and is now 32 above it.
  tab.key_down("shift")
  drag(tab, (400, 450), (600, 282))
  tab.key_up("shift")
  develop(tab, () => { expect shows_close_up_of_tide_line(tab, 660, 80) })
  expect is_on(tab, "Let Auntie steer")

  // A meter is now 16 pixels, so this starts 30 meters from the pole's foot and ends 11 past it.
  drag(tab, (180, 464), (836, 464))
  tab.hover("Show all")
  develop(tab, () => {
    expect is_white(tab.color_at(canvas, 585, 464)) and is_yellow(tab.color_at(canvas, 745, 464))
  })

  tab.click("Show all")
  develop(tab, () => {
    expect is_white(look(tab, vec2(-4.7, 0))) and is_yellow(look(tab, vec2(5.3, 0)))
    expect not is_yellow(look(tab, vec2(12.8, 0)))
  })
}

test "on a phone, \"Show all\" shows every corner and gateway, with the number and the marks" {
  set_time_limit(480s)
  tab = open_square(has_touch_screen: true)
  (width, height) = each((390, 780), (320, 480))
  tab.resize(width, height)
  skip_squares(tab, 8)
  tab.press("a")
  tab.press("x")
  tab.tap("Zoom in")
  tab.tap("Show all")
  expect tab.is_visible("No. 9, Cloister Court") and tab.texts(css(".marks b")) == ["0:45", "1:30"]
  expect tab.is_visible("0:45") and is_well_laid_out(tab, F64(width), F64(height))

  ((left, top), (right, bottom)) = (pixel_of(tab, vec2(-110, -39)), pixel_of(tab, vec2(110, 39)))
  paving = BoundingBox { x: left, y: top, width: right - left, height: bottom - top }
  covers = tab.bounding_boxes(css(".panel")) + sights_in(F64(width), F64(height))
  expect not covers.any(cover => cover.overlaps(paving))
  develop(tab, () => {
    for corner in [vec2(-110, -39), vec2(110, -39), vec2(-110, 39), vec2(110, 39)] {
      expect is_sandy(look(tab, corner))
    }

    for lantern in lanterns_of(9) { expect is_lantern(look(tab, lantern)) }
  })
}
