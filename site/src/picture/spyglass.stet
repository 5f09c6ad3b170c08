// A round close-up in the corner of the sky.
import gpu
import graphics { RenderPass, Texture }
import shading { Camera2d, Quad, Rgb, Vec2, srgb, vec2 }
import ./stage { Brush, grease_color }

// How many meters of the picture fit across it.
pub const field_of_view: F32 = 15

const rim: Rgb = srgb(0xfff8e8)

// This is in CSS pixels.
const scoreboard_bottom: F32 = 106

// Where it is on the canvas, in pixels.
pub data Lens { center: Vec2, radius: F32, canvas_size: Vec2 }

// In an upright window the scoreboard takes up the top, so the lens goes below that. It stays
// above the square too, whose back is a little above the middle of the window.
pub fn Lens.new(canvas_size: Vec2, pixel_ratio: F32 = 1) -> Lens {
  var radius = min(canvas_size.y * 0.15, canvas_size.x * 0.17), top: F32 = 0
  if canvas_size.x <= canvas_size.y {
    top = scoreboard_bottom * pixel_ratio
    radius = min(radius, max(canvas_size.y / 2 - canvas_size.x * 0.08 - top, top / 2) / 2.2)
  }

  Lens { center: vec2(canvas_size.x - radius * 1.12, top + radius * 1.12), radius, canvas_size }
}

pub fn Lens.draw(self, edit pass: RenderPass, close_up: Texture) {
  pass.camera = Camera2d { top_left: Vec2.zero(), size: @canvas_size }
  pass.draw_quads(
    gpu.Buffer.of([self]),
    :premultiplied,
    lens => Quad.square(lens.center, lens.radius * 1.1),
    (pixel, lens) => {
      point = (pixel.position_2d() - lens.center) / lens.radius
      var brush = Brush { pixel: 1 / lens.radius }
      brush.paint((point - vec2(0, 0.025)).length() - 1.04, grease_color, 0.4)
      brush.paint(point.length() - 1.04, rim)
      brush.paint(point.length() - 0.99, close_up.sample(point / 2 + 0.5).rgb())
      brush.ink
    },
  )
}
