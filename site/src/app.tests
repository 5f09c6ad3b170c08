import test_tabs { BrowserTab, TestColor, css, open_blank_tab, open_tab, wait }

with test_tabs

fn open_square() -> BrowserTab {
  tab = open_blank_tab()
  tab.add_gpu()
  tab.resize(1150, 700)
  tab.set_frame_rate(10)
  tab.visit("/")
  wait(300ms)
  tab
}

fn is_vivid(color: TestColor) -> Bool {
  max(color.r, max(color.g, color.b)) - min(color.r, min(color.g, color.b)) > 120
}

// How many of a row of pixels have a color, starting from (x, y) and stepping right by 3.
fn count_in_row(tab: BrowserTab, x: F64, y: F64, matches: fn(TestColor) -> Bool) -> Int {
  List.filled_by(12, k => tab.color_at(css("canvas"), x + F64(k) * 3, y)).count(matches)
}

test "without a GPU, the page says what it needs" {
  expect open_tab("/").is_visible("This page needs WebGPU.")
}

test "the crowd wears bright shirts, and leaves a clearing" {
  tab = open_square()
  expect count_in_row(tab, 400, 460, is_vivid) >= 3
  expect count_in_row(tab, 520, 470, is_vivid) == 0
}
