// The pole, with the grease that's left on it, the wheel that the prizes hang from, and a flag.
import gpu
import graphics { RenderPass }
import shading { Quad, Rgb, Rgba, Vec2, mix, noise, sin, srgb, vec2 }
import ../rules/square { level_height, top_level }
import ../trophies { hook, wheel_height, wheel_radii }
import ./shapes { box, disc, outline, oval, stripes, stroke }
import ./stage { Brush, Stage, grease_color }

const tip_height: F32 = 88

const wood: Rgb = srgb(0xffe7b0)
const red_paint: Rgb = srgb(0xe83434)
const bamboo: Rgb = srgb(0xd99a2b)
const gleam: Rgb = srgb(0x9a8cf0)

// `coat` has the grease on each level, in armfuls.
pub fn draw(edit pass: RenderPass, stage: Stage, coat: gpu.Buffer<F32>) {
  outline_quad = Quad.rectangle(vec2(0, -tip_height / 2), vec2(40, tip_height + 4), 0)
  pass.draw_quads(
    gpu.Buffer.of([outline_quad]),
    :premultiplied,
    quad => quad,
    (pixel, _) => {
      point = pixel.position_2d()

      // The grease hangs down in drips, so each pixel looks a little way up for its level.
      height = -point.y + noise(vec2(point.x * 5, 3)) * 0.9
      level = (height / level_height).to_int_clamped(0, top_level)
      color_at(stage, point, coat.items().get(level) else 0)
    },
  )
}

fn color_at(stage: Stage, point: Vec2, thickness: F32) -> Rgba {
  var brush = stage.brush()
  if point.y < 4 - wheel_height { paint_top(edit brush, point, stage.seconds) }
  radius = mix(0.8, 0.45, -point.y / wheel_height)
  shaft = box(point, vec2(0, -wheel_height / 2), vec2(radius, wheel_height / 2))
  roundness = 0.8 + point.x / radius * 0.25
  brush.paint(shaft - 0.1, bamboo * 0.3)
  brush.paint(shaft, wood * roundness)
  brush.paint(max(shaft, stripes(point.y + point.x, 3, 1.2)), red_paint * roundness)
  if thickness > 0 {
    lumps = noise(vec2(point.x * 0.8, point.y * 0.7))
    brush.paint(shaft - 0.12 - thickness * (0.15 + lumps * 0.6), grease_color)
    brush.paint((point.x - 0.3).abs() - (lumps - 0.45) * 0.4, gleam)
  }

  stage.lit(brush)
}

fn paint_top(edit brush: Brush, point: Vec2, seconds: F32) {
  (hub, tip) = (vec2(0, -wheel_height), vec2(0, -tip_height))
  for spoke in 0..6 {
    rim = hook(F32(spoke) / 6, seconds)
    brush.paint(stroke(point, hub.mix(tip, 0.55), rim, 0.06), wood)
    brush.paint(stroke(point, hub, rim, 0.12), bamboo * 0.6)
  }

  wheel = outline(oval(point, hub, wheel_radii), 0.28)
  brush.paint(wheel, wood)
  brush.paint(max(wheel, stripes(point.x, 2.4, 1.2)), red_paint)

  cloth = point - tip - vec2(0, 2 + sin(point.x * 0.8 - seconds * 4) * point.x * 0.07)
  pennant = max(cloth.y.abs() - 1.6 + cloth.x * 0.16, -cloth.x)
  brush.paint(pennant, red_paint * (0.9 + sin(point.x * 0.8 - seconds * 4 + 1) * 0.15))
  brush.paint(min(stroke(point, hub, tip, 0.2), disc(point, tip, 0.5)), bamboo)
}
