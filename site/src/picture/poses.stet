// How a figure holds itself. Points are in meters from its waist, with y running up.
import math { pi }
import shading { Vec2, cos, mix, random, saturate, sin, smoothstep, vec2 }
import ../figures { Figure }

// `tilt` turns the whole body clockwise, `waist` is its height above the figure's place, and
// `mouth` goes from a smile at 0 to wide open at 1.
pub data Posture {
  left_hand: Vec2,
  right_hand: Vec2,
  left_foot: Vec2 = vec2(-0.15, -0.8),
  right_foot: Vec2 = vec2(0.15, -0.8),
  tilt: F32 = 0,
  waist: F32 = 0.9,
  mouth: F32 = 0,
}

pub fn posture_of(figure: Figure, seconds: F32) -> Posture {
  // Everyone keeps their own time, so that the crowd doesn't move in step.
  quirk = random(figure.who)
  beat = seconds * (0.85 + quirk * 0.3) + quirk * 40
  side: F32 = if figure.who % 2 == 0 { 1 } else { -1 }
  match figure.pose {
    :upright => walking(figure.motion, beat)
    :cheering => cheering(seconds * 6 - figure.feet.length() * 0.25 + quirk)
    :climbing => climbing(saturate(-figure.motion.y * 4), beat)
    :falling => flailing(beat, side * figure.seconds * (0.5 + quirk * 4), 0.9)
    :skidding => flailing(beat, side * pi / 2 + sin(beat * 5) * 0.4, 0.4)
    :laughing => laughing(smoothstep(0.7, 1.4, figure.seconds), side, beat)
  }
}

// Someone who isn't going anywhere waves to a friend now and then.
fn walking(motion: Vec2, beat: F32) -> Posture {
  hurry = smoothstep(0.02, 0.14, motion.length())
  stride = sin(beat * 15) * hurry
  wave = smoothstep(0.8, 0.9, sin(beat * 0.45))
  Posture {
    left_hand: vec2(-0.46 - hurry * 0.12, -0.08 + hurry * 0.4 + stride * 0.35),
    right_hand: vec2(0.46 + hurry * 0.12, -0.08 + hurry * 0.4 - stride * 0.35)
      .mix(vec2(0.55 + sin(beat * 9) * 0.16, 1), wave),
    left_foot: vec2(-0.15 + stride * motion.x, -0.8 + max(-stride, 0) * 0.3),
    right_foot: vec2(0.15 - stride * motion.x, -0.8 + max(stride, 0) * 0.3),
    tilt: motion.x * hurry + sin(beat * 2) * 0.04,
    mouth: hurry * 0.4,
  }
}

fn cheering(beat: F32) -> Posture {
  sway = sin(beat)
  Posture {
    left_hand: vec2(-0.5 + sway * 0.2, 1.02),
    right_hand: vec2(0.5 + sway * 0.2, 1.02),
    tilt: sway * 0.16,
    mouth: 1,
  }
}

// A climber goes hand over hand, and then braces with their feet apart.
fn climbing(effort: F32, beat: F32) -> Posture {
  reach = sin(beat * 18) * (0.02 + effort * 0.2)
  Posture {
    left_hand: vec2(-0.55, 0.85 + reach),
    right_hand: vec2(0.55, 0.85 - reach),
    left_foot: vec2(-0.3, -0.76 - reach),
    right_foot: vec2(0.3, -0.76 + reach),
    tilt: sin(beat * 3) * 0.08,
    mouth: 0.3,
  }
}

fn flailing(beat: F32, tilt: F32, waist: F32) -> Posture {
  Posture {
    left_hand: vec2(-0.72, 0.65 + sin(beat * 17) * 0.35),
    right_hand: vec2(0.72, 0.65 + cos(beat * 15) * 0.35),
    left_foot: vec2(-0.42 + sin(beat * 13) * 0.2, -0.68),
    right_foot: vec2(0.42 + cos(beat * 14) * 0.2, -0.68),
    tilt,
    waist,
    mouth: 1,
  }
}

// They kick on their back, get up as `risen` goes to 1, and rock with a hand on their belly.
fn laughing(risen: F32, side: F32, beat: F32) -> Posture {
  kick = sin(beat * 16) * (1 - risen) * 0.25
  Posture {
    left_hand: vec2(-0.1, 0.05),
    right_hand: vec2(0.6, 0.85 + sin(beat * 16) * 0.15),
    left_foot: vec2(-0.22 + kick, -0.8),
    right_foot: vec2(0.22 - kick, -0.8),
    tilt: side * (1 - risen) * pi / 2 + sin(beat * 11) * 0.2,
    waist: mix(0.4, 0.9, risen),
    mouth: 0.8 + sin(beat * 22) * 0.2,
  }
}
