// Each shape is the distance from a point to its outline, which is negative inside it. So `min`
// joins two shapes, and `max` keeps what they share.
import shading { Vec2, abs, fract, saturate, vec2 }

pub fn disc(point: Vec2, center: Vec2, radius: F32) -> F32 { (point - center).length() - radius }

// This is only exact near the outline, which is where it matters.
pub fn oval(point: Vec2, center: Vec2, radii: Vec2) -> F32 {
  scaled = (point - center) / radii + 0.0001
  (scaled.length() - 1) * max(scaled.length(), 0.0001) / max((scaled / radii).length(), 0.00001)
}

pub fn box(point: Vec2, center: Vec2, half_size: Vec2) -> F32 {
  outside = (point - center).abs() - half_size
  outside.max(Vec2.zero()).length() + min(max(outside.x, outside.y), 0)
}

// A line with round ends.
pub fn stroke(point: Vec2, from: Vec2, to: Vec2, radius: F32) -> F32 {
  span = to - from
  disc(
    point,
    from + span * saturate((point - from).dot(span) / max(span.length_squared(), 0.0001)),
    radius,
  )
}

// A line that follows another shape's outline.
pub fn outline(shape: F32, radius: F32) -> F32 { abs(shape) - radius }

// Endless stripes, of which one is centered on 0.
pub fn stripes(along: F32, spacing: F32, width: F32) -> F32 {
  abs(repeat(along, spacing)) - width / 2
}

// The offset from the nearest multiple of `spacing`, which makes a row out of one shape.
pub fn repeat(along: F32, spacing: F32) -> F32 { (fract(along / spacing + 0.5) - 0.5) * spacing }

// In a long list of triangles, each six vertices make a square from (-1, -1) to (1, 1). For twenty
// thousand small squares, that's quicker to draw than an instance for each.
pub fn corner_of(vertex: Size) -> Vec2 {
  vec2(if vertex % 2 == 0 { -1 } else { 1 }, if vertex % 6 is 0 | 1 | 3 { -1 } else { 1 })
}
