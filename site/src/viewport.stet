// Which part of the picture is in the window.
import shading { Camera2d, Vec2, vec2 }
import extra/gestures { Motion }
import extra/zoomable/zoom { Extent, Zoom, point_at }

// Everything that matters is in this rectangle, from the flag to the front of the square.
const whole = Camera2d { top_left: vec2(-115, -92), size: vec2(230, 140) }

// The window's size is in CSS pixels.
pub type Viewport { width: F64 = 1, height: F64 = 1, pub readonly zoom: Zoom = Zoom() }

pub fn Viewport.new() -> Viewport { Viewport {} }

pub fn Viewport.resize(edit self, width: F64, height: F64) {
  (@width, @height) = (max(width, 1), max(height, 1))
}

// The pixels to a meter at which the whole picture just fits.
fn Viewport.fit(self) -> F64 { min(@width / F64(whole.size.x), @height / F64(whole.size.y)) }

fn Viewport.extents(self) -> (Extent, Extent) {
  size = whole.size.to_f64() * @fit()
  (Extent(@width, size.x), Extent(@height, size.y))
}

// A tall window starts from farther away, so it can zoom in farther.
pub fn Viewport.closest_zoom(self) -> F64 {
  8 * max(@height / F64(whole.size.y) * 0.62 / @fit(), 1)
}

pub fn Viewport.follow(edit self, motion: Motion) {
  (across, down) = @extents()
  @zoom.follow(motion, across, down, @closest_zoom())
}

pub fn Viewport.zoom_by(edit self, scale: F64) {
  @follow(Motion { x: @width / 2, y: @height / 2, scale })
}

pub fn Viewport.size(self) -> Vec2 { vec2(F32(@width), F32(@height)) }

// Returns the nearest pixel that's inside a margin, and pans to bring what was at `pixel` there.
pub fn Viewport.bring_inside(edit self, pixel: Vec2, margin: F32) -> Vec2 {
  inside = pixel.min(@size() - margin).max(vec2(margin, margin))
  (to, shift) = (inside.to_f64(), (inside - pixel).to_f64())
  @follow(Motion { x: to.x, y: to.y, dx: shift.x, dy: shift.y })
  inside
}

// The point of the picture that's at a pixel of the window.
pub fn Viewport.point_under(self, x: F64, y: F64) -> Vec2 {
  (across, down) = @extents()
  share = vec2(
    F32(point_at(x, @zoom.x, @zoom.scale, across)),
    F32(point_at(y, @zoom.y, @zoom.scale, down)),
  )
  whole.top_left + share * whole.size
}

pub fn Viewport.camera(self) -> Camera2d {
  top_left = @point_under(0, 0)
  Camera2d { top_left, size: @point_under(@width, @height) - top_left }
}
