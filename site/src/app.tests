import test_tabs { BrowserTab, TestColor, css, open_blank_tab, open_tab, wait }

with test_tabs

// At this size a meter is 4 pixels, and the foot of the pole is at (460, 368).
fn open_square() -> BrowserTab {
  tab = open_blank_tab()
  tab.add_gpu()
  tab.resize(920, 560)
  tab.set_frame_rate(10)
  tab.visit("/")
  wait(300ms)
  tab
}

// The color at a point of the picture, in meters from the foot of the pole.
fn look(tab: BrowserTab, x: F64, y: F64) -> TestColor {
  tab.color_at(css("canvas"), 460 + x * 4, 368 + y * 4)
}

fn is_grease(color: TestColor) -> Bool { max(color.r, max(color.g, color.b)) < 70 }

fn is_smeared(color: TestColor) -> Bool { color.r < 130 and color.g < 120 }

fn is_white(color: TestColor) -> Bool { min(color.r, min(color.g, color.b)) > 230 }

fn is_vivid(color: TestColor) -> Bool {
  max(color.r, max(color.g, color.b)) - min(color.r, min(color.g, color.b)) > 120
}

// How many of 12 points have a color, along the 8 meters to the right of (x, y).
fn count_in_row(tab: BrowserTab, x: F64, y: F64, matches: fn(TestColor) -> Bool) -> Int {
  List.filled_by(12, k => look(tab, x + F64(k) * 0.75, y)).count(matches)
}

test "without a GPU, the page says what it needs" {
  expect open_tab("/").is_visible("This page needs WebGPU.")
}

test "the first picture has a bright crowd around a greased pole, under a high sun" {
  set_time_limit(120s)
  tab = open_square()
  expect count_in_row(tab, -35, 0, is_vivid) >= 3
  expect count_in_row(tab, -11, 2, is_vivid) == 0
  expect is_grease(look(tab, -0.5, -60)) and not is_grease(look(tab, -0.5, -8))
  expect is_white(look(tab, 30, -84))
  stall = Plan(1).fixtures.first_where(fixture => fixture.kind == :stall) else panic("no stall")
  expect is_white(look(tab, F64(stall.at.x) + 0.9, F64(stall.at.y) * 0.6 - 3))
  kettle = look(tab, 15.6, -71.3)
  expect kettle.r > 240 and 140 < kettle.g < 170 and kettle.b < 70
  sky = look(tab, -30, -90)
  expect sky.b > sky.r + 100
}

fn sweep(tab: BrowserTab, from_x: F64, to_x: F64) {
  tab.point_at(css("canvas"), 460 + from_x * 4, 368)
  tab.pointer_down()
  tab.point_at(css("canvas"), 460 + to_x * 4, 368)
  tab.pointer_up()
}

fn skip(tab: BrowserTab, time: Duration) {
  tab.set_gpu_drawing(false)
  wait(time)
  tab.set_gpu_drawing(true)
  wait(200ms)
}

fn is_yellow(color: TestColor) -> Bool { color.r > 200 and color.g > 160 and color.b < 90 }

test "a sweep past the pole draws white arrows in and yellow ones out" {
  set_time_limit(120s)
  tab = open_square()
  expect not is_white(look(tab, -4.7, 0))
  sweep(tab, -80, 60)
  wait(200ms)
  expect is_white(look(tab, -4.7, 0)) and is_yellow(look(tab, 5.3, 0))
  expect is_white(look(tab, 67, 0))
}

test "the wheel zooms in on what's under the pointer" {
  set_time_limit(120s)
  tab = open_square()
  tab.scroll_by(css("canvas"), 0, -2000)
  wait(200ms)
  expect not is_white(look(tab, 30, -84)) and is_grease(look(tab, -0.5, -80))
}

test "a tower rises, and its slide wipes the pole and greases the climbers" {
  set_time_limit(240s)
  tab = open_square()
  expect is_grease(look(tab, -0.5, -25))
  sweep(tab, 80, -60)
  skip(tab, 9s)
  expect count_in_row(tab, -4, -6, is_vivid) >= 5
  skip(tab, 6s)
  expect not is_grease(look(tab, -0.5, -25))
  expect count_in_row(tab, -22, -1, is_smeared) >= 3
}
