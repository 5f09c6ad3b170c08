// Whether the panels fit, and keep clear of one another, in windows of every size.
import shading { Vec2, vec2 }
import test_tabs { BoundingBox, BrowserTab, css, wait }
import ../picture/spyglass { Lens }
import ../viewport { Viewport }
import ./playing { has_both_lanes, no_kettles, open_square, take_over, type_square }

with test_tabs

fn box_around(center: Vec2, half_size: Vec2) -> BoundingBox {
  (corner, size) = ((center - half_size).to_f64(), (half_size * 2).to_f64())
  BoundingBox { x: corner.x, y: corner.y, width: size.x, height: size.y }
}

// The parts of the canvas that have the prizes and the spyglass.
pub fn sights_in(width: F64, height: F64) -> List<BoundingBox> {
  var viewport = Viewport()
  viewport.resize(width, height)
  (camera, lens) = (viewport.camera(), Lens(vec2(F32(width), F32(height))))
  meter = F32(width) / camera.size.x
  [
    box_around((vec2(0, -78) - camera.top_left) * meter, vec2(20, 12) * meter),
    box_around(lens.center, vec2(lens.radius, lens.radius)),
  ]
}

pub fn is_well_laid_out(tab: BrowserTab, width: F64, height: F64) -> Bool {
  panels = tab.bounding_boxes(css(".panel"))
    + ["Zoom in", "Zoom out", "Show all"].map(label => tab.bounding_box(label))
  for k, panel in panels {
    fits = 0 <= panel.x <= width - panel.width and 0 <= panel.y <= height - panel.height
    others = sights_in(width, height) + panels[..k]
    if not fits or others.any(other => panel.overlaps(other)) { return false }
  }

  not tab.overflows_horizontally(css(".scoreboard"))
}

const handhelds: List<(Int, Int)> = [
  (844, 390), (844, 340), (852, 393), (896, 414), (915, 412), (834, 1112), (568, 320), (320, 480),
  (390, 780),
]

// These have the widths and heights on both sides of each change in the style sheet.
fn all_windows() -> List<(Int, Int)> {
  var windows = copy handhelds
  widths = [
    320, 360, 390, 480, 530, 531, 568, 640, 667, 740, 741, 820, 821, 830, 900, 901, 920, 1000, 1001,
    1250, 1251, 1260, 1920,
  ]
  for width in widths {
    for height in [320, 360, 480, 501, 560, 660, 800] {
      // No phone is smaller than 320 by 480 upright, or 568 by 320 on its side.
      if width >= 568 or height >= 480 { windows.push((width, height)) }
    }
  }

  windows
}

// The windows in which the announcer is too tall, or something is covered.
pub fn cramped_windows(tab: BrowserTab) -> List<(Int, Int)> {
  // Every window has this pixel, so the pointer is never left outside.
  tab.point_at(css("canvas"), 1, 1)
  var cramped = List<(Int, Int)>()
  for (width, height) in all_windows() {
    tab.resize(width, height)
    is_short = tab.bounding_box(css(".announcer")).height <= F64(height) / 3
    if not (is_short and is_well_laid_out(tab, F64(width), F64(height))) {
      cramped.push((width, height))
    }
  }

  tab.resize(920, 560)
  cramped
}

test "in any window, each panel fits and covers no other, nor the prizes or the spyglass" {
  set_time_limit(480s)
  tab = open_square(has_touch_screen: each(false, true))

  // The scoreboard is at its fullest with the longest name, once Auntie has cost the day its
  // kettles.
  tab.press("s")
  type_square(tab, "4294967294")
  wait(11s)
  expect tab.is_visible(no_kettles)
  expect cramped_windows(tab) == []
}

test "a phone's buttons can all be tapped, and its scoreboard is clear of the pole" {
  set_time_limit(480s)
  tab = open_square(has_touch_screen: true)
  tab.resize(375, 560)
  expect not tab.bounding_box("Sound").overlaps(tab.bounding_box("Zoom in"))
  tab.resize(640, 360)
  expect tab.bounding_box(css(".scoreboard")).width < 300
}

test "on a phone, every tool is in the window, and Auntie can be asked by touch" {
  set_time_limit(480s)
  tab = open_square(has_touch_screen: true)
  (width, height) = each((390, 780), (320, 480))
  tab.resize(width, height)
  tools = tab.bounding_boxes(css(".tools button"))
  expect tools.size == 9
  for k, tool in tools {
    expect 0 <= tool.x <= F64(width) - tool.width and 0 <= tool.y <= F64(height) - tool.height
    expect tool.width >= 32 and (k == 0 or tool.x >= tools[k - 1].x + tools[k - 1].width - 0.1)
  }

  take_over(tab)
  expect not has_both_lanes(tab)
  tab.tap("Ask Auntie")
  wait(200ms)
  expect has_both_lanes(tab) and is_well_laid_out(tab, F64(width), F64(height))
}

test "the help opens at its beginning, even in a short window" {
  set_time_limit(480s)
  tab = open_square()
  tab.resize(640, 360)
  tab.click("How to play")
  expect tab.bounding_box(css("h2")).y > tab.bounding_box(css("dialog")).y
}
