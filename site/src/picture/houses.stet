// Paints a house, which is dressed with bunting, and lights its windows toward evening.
import shading { Rgb, Vec2, fract, rgb, sin, smoothstep, srgb, vec2, white }
import ./shapes { box, repeat, stripes }
import ./stage { Brush, Stage }

const plaster: [Rgb; 6] = [
  srgb(0xfff3dc), srgb(0xffd9a0), srgb(0xf9c0b4), srgb(0xbfe6dc), srgb(0xfff0a8), srgb(0xc8dcf5),
]

const light_tile: Rgb = srgb(0xe58450)
const dark_tile: Rgb = srgb(0xb04a38)
const shutter: Rgb = srgb(0x3d7080)
const flag_red: Rgb = srgb(0xe83434)
const lamplight: Rgb = rgb(1.8, 1.6, 0.3)

pub fn paint(edit brush: Brush, stage: Stage, point: Vec2, quirk: F32) {
  if point.y < -1 { return }
  half_width = 4.2 + fract(quirk * 7) * 1.1
  eaves: F32 = if fract(quirk * 13) < 0.55 { 6.6 } else { 3.9 }
  wall = box(point, vec2(0, eaves / 2), vec2(half_width, eaves / 2))
  brush.paint(
    wall,
    plaster[(quirk * 6).to_int_clamped(0, 5)] * (1 - smoothstep(eaves - 1.4, eaves, point.y) * 0.4),
  )

  bay = vec2(repeat(point.x, 2.6), repeat(point.y - 1.9, 2.8))
  windows = max(
    box(bay, Vec2.zero(), vec2(0.35, 0.5)) - 0.2,
    box(point, vec2(0, eaves / 2), vec2(3.5, eaves / 2 - 0.5)),
  )
  brush.paint(windows - 0.15, white)
  brush.paint(
    windows,
    shutter.mix(lamplight, smoothstep(0, 0.02, stage.lateness - 0.74 - fract(quirk * 29) * 0.2)),
  )
  brush.paint(box(point, vec2(0, 1.4), vec2(0.75, 1.4)), dark_tile * 0.6)
  paint_roof(
    edit brush,
    point - vec2(0, eaves),
    half_width,
    light_tile.mix(dark_tile, fract(quirk * 17)),
  )
  paint_bunting(edit brush, point - vec2(0, 3.3), half_width, stage.seconds)
}

fn paint_roof(edit brush: Brush, point: Vec2, half_width: F32, color: Rgb) {
  roof = max((point.x.abs() - half_width - 0.8 + point.y * 0.7) * 0.8, (point.y - 1.7).abs() - 1.7)
  brush.paint(roof, color * (0.8 + point.y * 0.1))
  brush.paint(max(roof, stripes(point.y + sin(point.x * 4).abs() * 0.18, 0.8, 0.12)), color * 0.55)
}

fn paint_bunting(edit brush: Brush, point: Vec2, half_width: F32, seconds: F32) {
  below_string = point.x * point.x * 0.025 - point.y
  across = point.x + sin(seconds * 3 + point.x) * below_string * 0.15
  flags = max(
    repeat(across, 0.8).abs() - 0.38 + below_string * 0.45,
    max(-below_string, point.x.abs() - half_width),
  )
  brush.paint(flags, if stripes(across, 1.6, 0.8) < 0 { flag_red } else { white })
}
