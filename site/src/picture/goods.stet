// Paints the prizes, which are far larger than life. Each is measured from its middle, with y up.
import gpu
import graphics { RenderPass }
import shading { Quad, Rgb, Rgba, Vec2, direction, sin, smoothstep, srgb, vec2, white }
import ../trophies { Trophy }
import ./shapes { box, disc, outline, oval, repeat, stripes, stroke }
import ./stage { Brush, Stage }

const enamels: [Rgb; 3] = [srgb(0xf02a2a), srgb(0x10b078), srgb(0xff5fb0)]
const charcoal: Rgb = srgb(0x2b2330)
const steel: Rgb = srgb(0xe4edf2)
const copper: Rgb = srgb(0xff9a30)
const burlap: Rgb = srgb(0xfff2d4)
const yellow: Rgb = srgb(0xffdf20)

pub fn draw(edit pass: RenderPass, stage: Stage, trophies: gpu.Buffer<Trophy>, lag: F32) {
  pass.draw_quads(
    trophies,
    :premultiplied,
    trophy => Quad.rectangle(trophy.at, vec2(13, 20), 0),
    (pixel, trophy) => color_at(
      stage,
      trophy,
      (pixel.position_2d() - trophy.at + trophy.motion * lag) * vec2(1, -1),
    ),
  )
}

fn color_at(stage: Stage, trophy: Trophy, offset: Vec2) -> Rgba {
  var brush = stage.brush()
  is_hanging = trophy.string > 0
  if is_hanging {
    brush.paint(stroke(offset, vec2(0, 1), vec2(0, trophy.string), 0.06), burlap)
  }

  rocking = sin(stage.seconds * (if is_hanging { 1.5 } else { 6 }) + F32(trophy.number) * 2)
  point = offset.rotate(direction(rocking * 0.16))

  // Over the crowd, it needs a white edge to be seen.
  if not is_hanging {
    var edge = Brush { ..brush, swell: 0.55 }
    paint_prize(edit edge, trophy, point)
    brush.wash(white, edge.ink.a)
  }

  paint_prize(edit brush, trophy, point)
  brush.ink
}

fn paint_prize(edit brush: Brush, trophy: Trophy, point: Vec2) {
  enamel = enamels[trophy.number % 3]
  match trophy.kind {
    :bicycle => paint_bicycle(edit brush, point, enamel)
    :kettle => paint_kettle(edit brush, point)
    :rice => paint_rice(edit brush, point, enamel)
    :umbrella => paint_umbrella(edit brush, point, enamel)
    :radio => paint_radio(edit brush, point, enamel)
    :duck => paint_duck(edit brush, point)
  }
}

fn paint_edged(edit brush: Brush, shape: F32, color: Rgb) {
  brush.paint(shape - 0.13, charcoal)
  brush.paint(shape, color)
}

fn paint_bicycle(edit brush: Brush, point: Vec2, enamel: Rgb) {
  (rear, crank, front) = (vec2(-2.1, -1), vec2(-0.2, -1), vec2(2.1, -1))
  (seat, stem) = (vec2(-0.9, 1), vec2(1.5, 1.1))
  wheel = vec2(point.x.abs(), point.y) - front
  spokes = stripes(wheel.y.atan2(wheel.x + 0.0001), 0.524, 0) * wheel.length()
  brush.paint(max(spokes - 0.02, wheel.length() - 1.3), steel)
  brush.paint(outline(wheel.length() - 1.35, 0.2), charcoal)

  back = min(stroke(point, rear, crank, 0.15), stroke(point, rear, seat, 0.15))
  middle = min(stroke(point, crank, seat, 0.15), stroke(point, crank, stem, 0.15))
  fork = min(stroke(point, seat, stem, 0.15), stroke(point, front, vec2(1.3, 1.8), 0.15))
  paint_edged(edit brush, min(back, min(middle, fork)), enamel)
  brush.paint(oval(point, vec2(-1, 1.45), vec2(0.65, 0.24)), charcoal)
  paint_edged(edit brush, stroke(point, vec2(1.3, 1.9), vec2(0.6, 2), 0.1), steel)
}

fn paint_kettle(edit brush: Brush, point: Vec2) {
  brush.paint(outline(disc(point, vec2(0, 0.7), 1.2), 0.17), charcoal)
  paint_edged(
    edit brush,
    stroke(point, vec2(1.2, -0.9), vec2(2.4, 0.5), 0.3 - point.y * 0.1),
    copper,
  )
  paint_edged(edit brush, disc(point, vec2(0, 1), 0.25), steel)
  paint_edged(edit brush, max(disc(point, vec2(0, -0.9), 1.75), -1.9 - point.y), copper)
  brush.paint(stroke(point, vec2(-1.1, -0.8), vec2(-0.7, 0), 0.16), white)
}

fn paint_rice(edit brush: Brush, point: Vec2, enamel: Rgb) {
  ears = stroke(vec2(point.x.abs(), point.y), vec2(0, 1.3), vec2(0.55, 2.1), 0.35)
  sack = box(point, vec2(0, -0.4), vec2(0.6 - point.y * 0.12, 0.9)) - 0.95
  paint_edged(edit brush, min(sack, ears), burlap * (0.9 + point.x * 0.08))
  brush.paint(box(point, vec2(0, 1.5), vec2(0.6, 0.14)), enamel)
  brush.paint(disc(point, vec2(0, -0.5), 0.95), enamel)
  grains =
    oval(vec2(point.x.abs(), repeat(point.y - point.x.abs(), 0.42)), vec2(0.22, 0), vec2(0.2, 0.12))
  brush.paint(max(grains, disc(point, vec2(0, -0.5), 0.75)), burlap)
}

fn paint_umbrella(edit brush: Brush, point: Vec2, enamel: Rgb) {
  crook = max(outline(disc(point, vec2(0.45, -1.8), 0.45), 0.13), point.y + 1.7)
  brush.paint(min(crook, stroke(point, vec2(0, -1.7), vec2(0, 2.4), 0.13)), charcoal)
  scallops = disc(vec2(repeat(point.x, 1), point.y), vec2(0, -0.4), 0.6)
  canopy = max(disc(point, vec2(0, -0.6), 2.6), -min(scallops, point.y))
  paint_edged(edit brush, canopy, enamel)
  brush.paint(max(canopy, stripes(point.x, 2, 1)), white)
}

fn paint_radio(edit brush: Brush, point: Vec2, enamel: Rgb) {
  brush.paint(stroke(point, vec2(1, 0.5), vec2(2.2, 2.4), 0.09), charcoal)
  paint_edged(edit brush, box(point, vec2(0, -0.3), vec2(1.8, 0.95)) - 0.4, enamel)
  speaker = disc(point, vec2(-0.9, -0.3), 0.85)
  paint_edged(edit brush, min(speaker, disc(point, vec2(1.1, -0.8), 0.3)), steel)
  brush.paint(max(speaker, stripes(point.y, 0.35, 0.1)), charcoal)
  brush.paint(box(point, vec2(1.1, 0.3), vec2(0.7, 0.25)), yellow)
}

fn paint_duck(edit brush: Brush, point: Vec2) {
  paint_edged(edit brush, oval(point, vec2(2, 0.8), vec2(0.7, 0.28)), copper)
  body = min(
    oval(point, vec2(0, -0.9), vec2(1.9, 1.2)),
    stroke(point, vec2(-1.2, -0.8), vec2(-2, 0.1), 0.35),
  )
  paint_edged(edit brush, min(body, disc(point, vec2(0.7, 1), 1)), yellow)
  brush.paint(oval(point, vec2(-0.2, -0.9), vec2(0.95, 0.5)), copper, 0.5)
  brush.paint(disc(point, vec2(1, 1.25), 0.17), charcoal)
}
