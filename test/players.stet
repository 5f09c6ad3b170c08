// The ways of playing that whole_days.stet tries.
import math { tau }
import random { Rng }
import shading { Vec2, direction, vec2 }
import /site/src/rules/auntie { Auntie }
import /site/src/rules/day { Day }
import /site/src/rules/plan { anywhere }
import /site/src/rules/square { corner, ticks_per_second }

// The careless player brings people in from the left, and never leads anybody out. The wild one
// scribbles, and may win or lose. The straight one repeats a line through the pole, and the aimless
// one sweeps toward the middle without looking at the streets. The asking one only asks for hints.
pub type Player = auntie | careless | wild | straight(way: Vec2) | aimless | asking

pub fn Player.title(self) -> Text {
  match self {
    :auntie => "Auntie"
    :careless => "careless"
    :wild => "wild"
    :straight(way) => "straight toward ({way.x}, {way.y})"
    :aimless => "aimless"
    :asking => "asking"
  }
}

// A player, and what they remember from tick to tick.
pub type Steering { player: Player, marshal: Auntie = Auntie(), rng: Rng }

pub fn Steering.new(player: Player, seed: u32) -> Steering {
  Steering { player, rng: random.new(seed) }
}

pub fn Steering.steer(edit self, edit day: Day) {
  // Only the wild player goes on once the day is over.
  if day.phase != :playing and @player != :wild { return }
  match @player {
    :auntie => @marshal.steer(edit day)
    :careless => steer_carelessly(edit day)
    :wild => steer_wildly(edit day, edit @rng)
    :straight(way) => steer_straight(edit day, way)
    :aimless => steer_aimlessly(edit day, edit @rng)
    :asking => steer_by_asking(edit day)
  }
}

fn steer_carelessly(edit day: Day) {
  if day.tick % 450 != 0 { return }
  day.lanes.sweep([vec2(-100, F32(day.tick / 450 % 5 * 25 - 50)), vec2(-3, 0)])
}

// Half of the sweeps end at the pole, and the rest drive people into the walls and the fixtures.
fn steer_wildly(edit day: Day, edit rng: Rng) {
  if rng.below(40) != 0 { return }
  if rng.below(20) == 0 { day.lanes.clear() }
  day.lanes.sweep([
    anywhere(edit rng) * 1.2,
    anywhere(edit rng) * (if rng.below(2) == 0 { 0 } else { 1.2 }),
  ])
}

fn steer_straight(edit day: Day, way: Vec2) {
  if day.tick % (20 * ticks_per_second) != 0 { return }
  day.lanes.sweep([corner * way * -1, corner * way])
}

fn steer_aimlessly(edit day: Day, edit rng: Rng) {
  if day.tick % (2 * ticks_per_second) != 0 { return }
  (turns, area) = rng.float32_pair()
  day.lanes.sweep([anywhere(edit rng), direction(turns * tau) * (area.sqrt() * 30)])
}

fn steer_by_asking(edit day: Day) {
  if day.tick % (16 * ticks_per_second) != 0 { return }
  day.lanes.lay_over(auntie.give_hint(day).arrows())
}
