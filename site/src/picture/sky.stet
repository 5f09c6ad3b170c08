// The sky is the game's clock: the day ends when the sun has gone behind the roofs.
import shading { Rgb, Vec2, exp, mix, noise, random, saturate, sin, smoothstep, srgb, vec2 }
import ./shapes { disc, repeat }
import ./stage { Brush, Stage }

pub const horizon_y: F32 = -52

// These are the colors of the afternoon, the golden hour and dusk.
const overhead: [Rgb; 3] = [srgb(0x3fa9ec), srgb(0x6f9ade), srgb(0x37327a)]
const low_down: [Rgb; 3] = [srgb(0xd6f4f6), srgb(0xffdca0), srgb(0xff7f5c)]
const sunlight: [Rgb; 3] = [srgb(0xfffbe0), srgb(0xffefae), srgb(0xffc46a)]
const cloud: [Rgb; 3] = [srgb(0xffffff), srgb(0xffe9d4), srgb(0xf08a96)]
const far_hills: [Rgb; 3] = [srgb(0x6ea6cf), srgb(0x9c8cbb), srgb(0x65407f)]
const near_hills: [Rgb; 3] = [srgb(0x5cb296), srgb(0x7c9c74), srgb(0x3f3a62)]

fn now(stage: Stage, colors: [Rgb; 3]) -> Rgb {
  colors[0]
    .mix(colors[1], smoothstep(0.25, 0.72, stage.lateness))
    .mix(colors[2], smoothstep(0.72, 1, stage.lateness))
}

pub fn color_at(stage: Stage, point: Vec2) -> Rgb {
  haze = now(stage, low_down)
  sun = vec2(mix(30, 58, stage.lateness), mix(-84, horizon_y - 4, stage.lateness))
  var brush = stage.brush()
  brush.wash(now(stage, overhead).mix(haze, exp(min(point.y - horizon_y, 0) * 0.075)))
  brush.wash(now(stage, sunlight), exp((point - sun).length() * -0.13))
  brush.paint(disc(point, sun, 3.8 + stage.lateness * 1.4), now(stage, sunlight) * 1.3)
  for k in 0..4 {
    brush.paint(cloud_shape(point, k, stage.seconds), now(stage, cloud), 0.8)
  }

  paint_hills(edit brush, stage, point, haze)
  brush.ink.rgb()
}

// A few puffs with a flat underside, repeated along the sky.
fn cloud_shape(point: Vec2, k: Size, seconds: F32) -> F32 {
  size = 0.6 + F32(k) * 0.2
  drifted = point.x - seconds * size * 0.3 - random(k) * 300
  at = vec2(repeat(drifted, 110 + F32(k) * 37), point.y + 64 + F32(k) * 5.5) / size
  left = min(disc(at, vec2(-7, 0), 2.2), disc(at, vec2(-3, -0.8), 3.4))
  right = min(disc(at, vec2(2, -1), 4.4), disc(at, vec2(7, 0), 2.8))
  max(min(left, right), at.y) * size
}

fn paint_hills(edit brush: Brush, stage: Stage, point: Vec2, haze: Rgb) {
  height = horizon_y - point.y
  volcanoes = max(
    min(24 * exp((point.x + 38).abs() / -24), 20),
    min(16 * exp((point.x - 98).abs() / -22), 14),
  )
  gullies = noise(vec2((point.x + 38) / max(30 - height, 1) * 9, height * 0.1))
  brush.paint(
    height - volcanoes - noise(point * 0.4) * 0.6,
    (now(stage, far_hills) * (0.9 + gullies * 0.2)).mix(haze, saturate(0.55 - height * 0.035)),
  )
  ridge = 4.5 + sin(point.x * 0.05 + 1.7) * 2.2 + sin(point.x * 0.13) * 1
  brush.paint(height - ridge, now(stage, near_hills).mix(haze, 0.12))
}
