// Where the prizes are in the picture: dangling from the wheel, or gliding over their holders'
// hands.
import math { tau }
import shading { Vec2, direction, vec2 }
import ./picture/stage { project }
import ./rules/day { Day }
import ./rules/prizes { PrizeKind }

pub const wheel_height: F32 = 78
pub const wheel_radii: Vec2 = vec2(18, 2.4)

// `motion` is how far it moved in the latest tick, and `string` is 0 once it has been untied.
pub data Trophy { kind: PrizeKind, number: u32, at: Vec2, motion: Vec2 = Vec2.zero(), string: F32 }

// A point on the rim of the wheel, which turns slowly in the wind.
pub fn hook(turns: F32, seconds: F32) -> Vec2 {
  direction(turns * tau + seconds * 0.12) * wheel_radii - vec2(0, wheel_height)
}

pub fn hang(day: Day) -> List<Trophy> { List.filled_by(day.prizes.size, k => hanging(day, k)) }

fn hanging(day: Day, k: Size) -> Trophy {
  string: F32 = if k % 2 == 0 { 9.5 } else { 4.5 }
  at = hook(F32(k) / F32(day.prizes.size), day.seconds()) + vec2(0, string)
  Trophy { kind: day.prizes[k].kind, number: u32(k), at, string }
}

pub fn follow(edit trophies: [Trophy], day: Day) {
  for k, edit trophy in trophies {
    if day.prizes[k].holder is some(who) {
      overhead = project(day.people[who].at, day.people[who].height + 4.4)
      (trophy.motion, trophy.string) = ((overhead - trophy.at) * 0.25, 0)
    } else {
      trophy.motion = hanging(day, k).at - trophy.at
    }

    trophy.at += trophy.motion
  }
}
