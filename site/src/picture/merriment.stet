// Laughter, confetti and fireworks. None has any state, since the time says where each piece is.
import gpu
import graphics { RenderPass }
import math { tau }
import shading { Vec2, direction, exp, floor, fract, random, sin, smoothstep, vec2, white }
import ../figures { numbers_per_figure, shirt_count, unpack }
import ./people { shirts }
import ./shapes { corner_of, stroke }
import ./stage { Stage, grease_color }

// Only one laugh in this many is written out, or they'd hide the people.
const laughs_per_word = 44

const confetti_count = 1200
const rocket_count = 7
const sparks_per_rocket = 48

pub fn draw_laughter(edit pass: RenderPass, stage: Stage, figures: gpu.Buffer<F32>) {
  // The words shrink in a close-up, to stay about the same size on the screen.
  (camera, scale) = (pass.camera, (pass.camera.size.y * 0.005 + 0.3).clamp(0.3, 1))
  pass.draw(
    :triangles,
    6 * figures.size / numbers_per_figure,
    1,
    :premultiplied,
    (vertex, _) => {
      figure = unpack(figures.items(), vertex / 6)
      if figure.pose != :laughing or figure.who % laughs_per_word != 0 { return none }
      point = corner_of(vertex) * vec2(2.4, 1.7)
      size = smoothstep(0, 0.2, figure.seconds) * smoothstep(2, 1.6, figure.seconds) * scale
      center = figure.feet - vec2(0, 2 + figure.seconds * 2 * scale)
      wiggle = direction(sin(figure.seconds * 9 + F32(figure.who % 100)) * 0.25)
      (camera.project(center + point.rotate(wiggle) * size), point)
    },
    (_, point, _) => {
      var brush = stage.brush()
      brush.paint((ha(point) - 0.3) * scale, grease_color)
      brush.paint(ha(point) * scale, white)
      brush.ink
    },
  )
}

// The word "HA". Each letter is the same on both sides, so only half of it is spelled out.
fn ha(point: Vec2) -> F32 {
  letter = vec2((point.x.abs() - 1).abs(), point.y)
  top = vec2(if point.x < 0 { 0.6 } else { 0 }, -1)
  bar: F32 = if point.x < 0 { 0 } else { 0.45 }
  min(stroke(letter, vec2(0.6, 1), top, 0.24), stroke(letter, vec2(0, bar), vec2(0.4, bar), 0.2))
}

// The confetti bursts from the top of the pole, and flutters down over the whole square.
pub fn draw_confetti(edit pass: RenderPass, party_seconds: F32) {
  camera = pass.camera
  pass.draw(
    :triangles,
    6 * confetti_count,
    1,
    :alpha,
    (vertex, _) => {
      k = vertex / 6
      age = party_seconds - random(k * 3) * 9
      if age < 0 or age > 18 { return none }
      flung = direction(random(k * 3 + 1) * tau) * vec2(115, 22) * random(k * 3 + 2).sqrt()
      center = vec2(sin(age * 2 + F32(k)), age * 5.5 - 82) + flung * (1 - exp(age * -0.6))
      scrap = corner_of(vertex) * vec2(0.5, sin(age * 7) * 0.3) * smoothstep(18, 15, age)
      (camera.project(center + scrap.rotate(direction(age + F32(k)))), shirts[k % shirt_count])
    },
    (_, color, _) => color.opaque(),
  )
}

pub fn draw_fireworks(edit pass: RenderPass, party_seconds: F32) {
  camera = pass.camera
  pass.draw(
    :triangles,
    6 * sparks_per_rocket,
    rocket_count,
    :add,
    (vertex, rocket) => {
      bursts = party_seconds / 2.8 - F32(rocket) * 0.43 - 2
      if bursts < 0 { return none }
      (age, luck) = (fract(bursts), floor(bursts).to_int_clamped(0, 99_999) * 16 + rocket * 2)
      origin = vec2(random(luck) * 170 - 85, -82 + random(luck + 1) * 16)
      outward = direction(F32(vertex / 6) * tau / sparks_per_rocket)
      distance = (6 + F32(vertex / 6 % 3) * 3.5) * (1 - exp(age * -6))
      corner = corner_of(vertex)
      place = origin
        + (vec2(distance, 0) + corner * vec2(1.5, 0.3)).rotate(outward)
        + vec2(0, age * age * 4)
      (
        camera.project(place),
        (corner, (shirts[rocket % shirt_count] + 0.15) * (1 - age).powi(2) * 4),
      )
    },
    (_, (corner, light), _) => light.with_alpha(smoothstep(1, 0.2, corner.length())),
  )
}
