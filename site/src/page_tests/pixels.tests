// What the page's tests share for looking at the picture.
// Draws a frame, and has `examine` look at it.
import shading { Vec2, vec2 }
import test_tabs { BrowserTab, TestColor, css, wait }
import ../rules/plan { Plan }

pub fn develop(tab: BrowserTab, examine: fn()) {
  tab.set_gpu_drawing(true)
  wait(100ms)
  examine()
  tab.set_gpu_drawing(false)
}

// The color at a point of the picture, in meters from the foot of the pole.
pub fn look(tab: BrowserTab, x: F64, y: F64) -> TestColor {
  tab.color_at(css("canvas"), 460 + x * 4, 368 + y * 4)
}

// How many of 12 points have a color, along the 8 meters to the right of (x, y).
pub fn count_in_row(tab: BrowserTab, x: F64, y: F64, matches: fn(TestColor) -> Bool) -> Int {
  List.filled_by(12, k => look(tab, x + F64(k) * 0.75, y)).count(matches)
}

pub fn is_vivid(color: TestColor) -> Bool {
  max(color.r, max(color.g, color.b)) - min(color.r, min(color.g, color.b)) > 120
}

pub fn is_grease(color: TestColor) -> Bool { max(color.r, max(color.g, color.b)) < 70 }
pub fn is_smeared(color: TestColor) -> Bool { color.r < 130 and color.g < 120 }
pub fn is_white(color: TestColor) -> Bool { min(color.r, min(color.g, color.b)) > 230 }
pub fn is_yellow(color: TestColor) -> Bool { color.r > 200 and color.g > 160 and color.b < 90 }

pub fn is_sandy(color: TestColor) -> Bool {
  color.r > 200 and color.g > 150 and 100 < color.b < 180
}

pub fn is_lantern(color: TestColor) -> Bool {
  color.r < 30 and 160 < color.g < 190 and color.b < 100
}

pub fn is_red(color: TestColor) -> Bool { color.r > 225 and color.g < 35 and color.b < 35 }

// Whether the ring is drawn around a pixel, when a meter is this many pixels.
pub fn shows_ring(tab: BrowserTab, x: F64, y: F64, meter: F64 = 4) -> Bool {
  [(-7.0, 0.0), (7.0, 0.0), (0.0, -4.2), (0.0, 4.2)].all(
    ((right, down)) => is_white(tab.color_at(css("canvas"), x + right * meter, y + down * meter))
  )
}

// An arrow swells and shrinks, so its tip is on one of two pixels.
pub fn shows_arrow(tab: BrowserTab, x: F64, y: F64, matches: fn(TestColor) -> Bool) -> Bool {
  matches(look(tab, x + 0.1, y)) or matches(look(tab, x + 0.3, y))
}

// The point of the picture that's on top of a wall, at a place on the ground.
pub fn atop(at: Vec2) -> Vec2 { vec2(at.x, at.y * 0.6 - 2) }

// Where the lanterns are in the picture.
pub fn lanterns_of(seed: u32) -> List<Vec2> {
  Plan(seed).walls.gateways.flat_map(gateway => {
    setback = (gateway.to - gateway.from).normalize_or_zero() * 1.5
    [atop(gateway.from - setback), atop(gateway.to + setback)]
  })
}
