// The lanes' arrows, which float just over people's heads, and the ring that shows who's sweeping.
import gpu
import graphics { RenderPass }
import shading { Quad, Rgb, Vec2, sin, smoothstep, srgb, transparent, vec2, white }
import ../rules/lanes { Arrow, lifetime, reach }
import ./shapes { outline, oval, stroke }
import ./stage { Stage, grease_color, project }

const exit_color: Rgb = srgb(0xffd21f)
const break_color: Rgb = srgb(0xf01414)
const edge_color: Rgb = grease_color

pub fn draw(edit pass: RenderPass, stage: Stage, arrows: gpu.Buffer<Arrow>) {
  pass.draw_quads(
    arrows,
    :premultiplied,
    arrow => Quad.square(project(arrow.at), 2.2),
    (pixel, arrow) => {
      if arrow.is_broken { return transparent }
      forward = project(arrow.heading).normalize_or_zero()
      offset = pixel.position_2d() - project(arrow.at)
      point = vec2(offset.dot(forward), offset.cross(forward).abs())

      // A ripple runs along the lane, and each arrow shrinks away at the end of its life.
      along = arrow.at.length() * (if arrow.heading.dot(arrow.at) > 0 { 1 } else { -1 })
      size = (0.85 + sin(along * 0.4 - stage.seconds * 5) * 0.15)
        * smoothstep(lifetime + 1, lifetime - 8, arrow.age)
      chevron = stroke(point, vec2(0.4, 0) * size, vec2(-0.4, 1.1) * size, 0.24 * size)
      var brush = stage.brush()
      brush.paint(chevron - 0.32 * size, edge_color)
      brush.paint(chevron, if arrow.is_exit { exit_color } else { white })
      brush.ink
    },
  )
}

// A red cross marks each place where a sweep met a wall. It's larger on a phone, to stay in sight.
pub fn draw_breaks(edit pass: RenderPass, stage: Stage, arrows: gpu.Buffer<Arrow>) {
  scale = max(1, stage.pixel * 2.5)
  pass.draw_quads(
    arrows,
    :premultiplied,
    arrow => Quad.square(project(arrow.at), if arrow.is_broken { 3.4 * scale } else { 0 }),
    (pixel, arrow) => {
      size = scale * smoothstep(lifetime + 1, lifetime - 8, arrow.age)
      point = (pixel.position_2d() - project(arrow.at)).abs()
      cross = stroke(point, Vec2.zero(), vec2(1.7, 1.7) * size, 0.55 * size)
      var brush = stage.brush()
      brush.paint(cross - 0.7 * size, edge_color)
      brush.paint(cross - 0.4 * size, white)
      brush.paint(cross, break_color)
      brush.ink
    },
  )
}

// The ring is as wide as the lane that a sweep would make.
pub fn draw_hand(edit pass: RenderPass, stage: Stage, at: Vec2) {
  pass.draw_quads(
    gpu.Buffer.of([project(at)]),
    :premultiplied,
    center => Quad.square(center, reach + 1),
    (pixel, center) => {
      ring = outline(oval(pixel.position_2d(), center, project(vec2(reach, reach))), 0.22)
      var brush = stage.brush()
      brush.paint(ring - 0.18, edge_color, 0.8)
      brush.paint(ring, white)
      brush.ink
    },
  )
}
