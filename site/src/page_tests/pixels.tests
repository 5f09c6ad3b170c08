// What the page's tests share for looking at the picture. A `point` of the picture is in meters
// from the foot of the pole, and a `place` is on the ground, which the picture foreshortens.
import shading { Vec2, vec2 }
import test_tabs { BrowserTab, TestColor, css, wait }
import ../rules/plan { Plan }

// The point of the picture that's at some height over a place.
pub fn over(place: Vec2, height: F32 = 0) -> Vec2 { vec2(place.x, place.y * 0.6 - height) }

// The pixel that a point is at, while the whole picture shows. That's 230 meters by 140, and its
// middle is 22 meters above the foot of the pole.
pub fn pixel_of(tab: BrowserTab, point: Vec2) -> (F64, F64) {
  canvas = tab.bounding_box(css("canvas"))
  meter = min(canvas.width / 230, canvas.height / 140)
  (canvas.width / 2 + F64(point.x) * meter, canvas.height / 2 + (F64(point.y) + 22) * meter)
}

// Draws a frame, and has `examine` look at it.
pub fn develop(tab: BrowserTab, examine: fn()) {
  tab.set_gpu_drawing(true)
  wait(100ms)
  examine()
  tab.set_gpu_drawing(false)
}

pub fn look(tab: BrowserTab, point: Vec2) -> TestColor {
  (x, y) = pixel_of(tab, point)
  tab.color_at(css("canvas"), x, y)
}

// How many of 12 points have a color, along the 8 meters to the right of `start`.
pub fn count_in_row(tab: BrowserTab, start: Vec2, matches: fn(TestColor) -> Bool) -> Int {
  List.filled_by(12, k => look(tab, start + vec2(F32(k) * 0.75, 0))).count(matches)
}

pub fn is_vivid(color: TestColor) -> Bool {
  max(color.r, max(color.g, color.b)) - min(color.r, min(color.g, color.b)) > 120
}

pub fn is_grease(color: TestColor) -> Bool { max(color.r, max(color.g, color.b)) < 70 }
pub fn is_smeared(color: TestColor) -> Bool { color.r < 130 and color.g < 120 }
pub fn is_white(color: TestColor) -> Bool { min(color.r, min(color.g, color.b)) > 230 }
pub fn is_yellow(color: TestColor) -> Bool { color.r > 200 and color.g > 160 and color.b < 90 }

pub fn is_sandy(color: TestColor) -> Bool {
  color.r > 200 and color.g > 150 and 100 < color.b < 180
}

pub fn is_lantern(color: TestColor) -> Bool {
  color.r < 30 and 160 < color.g < 190 and color.b < 100
}

pub fn is_red(color: TestColor) -> Bool { color.r > 225 and color.g < 35 and color.b < 35 }

pub fn is_mat(color: TestColor) -> Bool { color.r < 95 and 100 < color.g < 145 and color.b < 110 }

pub fn is_hem(color: TestColor) -> Bool {
  130 < color.r < 165 and color.g > 215 and 145 < color.b < 185
}

// Whether the ring is drawn around a pixel, when a meter is this many pixels.
pub fn shows_ring(tab: BrowserTab, x: F64, y: F64, meter: F64 = 4) -> Bool {
  [(-7.0, 0.0), (7.0, 0.0), (0.0, -4.2), (0.0, 4.2)].all(
    ((right, down)) => is_white(tab.color_at(css("canvas"), x + right * meter, y + down * meter))
  )
}

// Whether an arrow of some color is drawn at a point. It swells and shrinks, so its tip is on one
// of two pixels.
pub fn shows_arrow(
  tab: BrowserTab,
  point: Vec2,
  matches: fn(TestColor) -> Bool,
  heading: Vec2 = vec2(1, 0),
) -> Bool {
  forward = over(heading).normalize_or_zero()
  matches(look(tab, point + forward * 0.1)) or matches(look(tab, point + forward * 0.3))
}

pub const wall_height: F32 = 2

// Where the lanterns are in the picture.
pub fn lanterns_of(seed: u32) -> List<Vec2> {
  Plan(seed).walls.gateways.flat_map(gateway => {
    setback = (gateway.to - gateway.from).normalize_or_zero() * 1.5
    [over(gateway.from - setback, wall_height), over(gateway.to + setback, wall_height)]
  })
}
