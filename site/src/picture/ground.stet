// The paving, the grease that's been trodden into it, and the pole's shadow.
import graphics { Grid }
import math { tau }
import shading { Rgb, Vec2, mix, noise, smoothstep, srgb, vec2 }
import ../rules/square { clearing_radius, corner }
import ./shapes { box, outline, stripes, stroke }
import ./stage { Brush, Stage, slick }

const grass: Rgb = srgb(0x6fae5c)
const sandstone: Rgb = srgb(0xf0dab0)
const brick: Rgb = srgb(0xdd9a6c)
const chalk: Rgb = srgb(0xfff4dc)
const shadow: Rgb = srgb(0x60384a)
const sheen: Rgb = srgb(0x6f66b8)

// `grime` has a cell for each tile, which is 1 where the tile has just become greasy.
pub fn color_at(stage: Stage, grime: Grid<F32>, at: Vec2) -> Rgb {
  var brush = stage.brush()
  brush.wash(grass * (0.8 + noise(at * 0.2) * 0.3))
  paving = box(at, Vec2.zero(), corner) - 3
  brush.paint(paving - 1, brick)
  brush.paint(paving, sandstone * (0.93 + noise((at / 3).map(F32.round) * 7) * 0.1))
  brush.paint(
    max(paving, min(stripes(at.x + 1.5, 3, 0.1), stripes(at.y + 1.5, 3, 0.16))),
    brick,
    0.25,
  )
  if at.length() < clearing_radius + 1 { paint_mosaic(edit brush, at) }

  shadow_tip = vec2(-25, 20) * (1 + stage.lateness * 2)
  brush.paint(stroke(at, Vec2.zero(), shadow_tip, 0.8), shadow, 0.3)
  paint_grease(edit brush, at, grime.sample(at / corner / 2 + 0.5, mix))
  stage.lit(brush).rgb()
}

// A sunburst marks the clearing around the pole.
fn paint_mosaic(edit brush: Brush, at: Vec2) {
  radius = at.length()
  rays = stripes(at.y.atan2(at.x + 0.0001), tau / 16, tau / 16 * (1 - radius / 14)) * radius
  brush.paint(radius - clearing_radius, chalk)
  brush.paint(max(rays, radius - 14), brick, 0.55)
  brush.paint(min(outline(radius - clearing_radius, 0.5), outline(radius - 15, 0.15)), brick)
}

fn paint_grease(edit brush: Brush, at: Vec2, grime: F32) {
  if grime <= 0 { return }
  depth = grime * (0.6 + noise(at * 1.3) * 0.8)
  brush.wash(
    slick(depth * 0.2),
    smoothstep(0.05, 0.09, depth) * 0.3 + smoothstep(0.4, 0.5, depth) * 0.67,
  )
  brush.wash(sheen, smoothstep(1, 2, depth) * smoothstep(0.6, 0.8, noise(at * vec2(0.5, 1.6))))
}
