// What the page's tests share for working the game and reading its panels.
import shading { Vec2, vec2 }
import test_tabs { BrowserTab, css, open_blank_tab, role, wait }
import ./pixels { pixel_of }

// At this size a meter is 4 pixels. Drawing is slow on a software GPU, so it's off except in
// `develop`.
pub fn open_square(has_touch_screen: Bool = false) -> BrowserTab {
  tab = open_blank_tab()
  tab.add_gpu()
  if has_touch_screen { tab.add_touch_screen() }
  tab.resize(920, 560)
  tab.set_frame_rate(10)
  tab.visit("/")
  tab.set_gpu_drawing(false)
  wait(200ms)
  tab
}

pub fn reload(tab: BrowserTab) {
  tab.reload()
  tab.set_gpu_drawing(false)
  wait(200ms)
}

// Drags from one pixel of the window to another.
pub fn drag(tab: BrowserTab, from: (F64, F64), to: (F64, F64)) {
  tab.point_at(css("canvas"), from.0, from.1)
  tab.pointer_down()
  tab.point_at(css("canvas"), to.0, to.1)
  tab.pointer_up()
}

pub fn point_at(tab: BrowserTab, point: Vec2) {
  (x, y) = pixel_of(tab, point)
  tab.point_at(css("canvas"), x, y)
}

// Drags along the line that runs from side to side through the foot of the pole.
pub fn sweep(tab: BrowserTab, from_x: F32, to_x: F32) {
  drag(tab, pixel_of(tab, vec2(from_x, 0)), pixel_of(tab, vec2(to_x, 0)))
}

pub fn hold(tab: BrowserTab, chord: Str, repeats: Int) {
  keys = chord.split('+').list()
  for key in keys { tab.key_down(key) }
  for _ in 0..repeats { tab.key_repeat(keys[keys.size - 1]) }
  for key in reverse keys { tab.key_up(key) }
}

pub fn is_on(tab: BrowserTab, tool: Str) -> Bool {
  match tab.attribute(tool, "aria-pressed") {
    some("true") => true
    some("false") => false
    else => panic("That tool isn't a switch.")
  }
}

pub fn take_over(tab: BrowserTab) {
  tab.press("a")
  tab.press("x")
  wait(200ms)
}

pub fn skip_squares(tab: BrowserTab, count: Int) {
  for _ in 0..count { tab.press("shift+n") }
  wait(300ms)
}

pub fn shows_square(tab: BrowserTab, number: Int) -> Bool {
  tab.has_text(css("hgroup"), "No. {number},")
}

pub const number_field = "Any square's number"

pub fn type_square(tab: BrowserTab, typed: Str) {
  tab.type(number_field, typed)
  tab.press_in(number_field, "enter")
  wait(300ms)
}

pub const no_kettles = "Auntie steered: no kettles"

// The announcer only says this when there's a way in and an exit, and neither is broken.
pub fn has_both_lanes(tab: BrowserTab) -> Bool { tab.has_text(role(:status), "keep sweeping") }

// One line through the pole, over and over, is enough in an open square.
pub fn win_by_hand(tab: BrowserTab) {
  for second in 0..360 {
    if tab.is_visible("On to the next square") { return }
    if second % 20 == 0 { sweep(tab, 110, -110) }
    wait(1s)
  }
}
