// One neighbor's body, and what it can touch.
import shading { Vec2 }
import ./square { Level, level_height }

pub const body_width: F32 = 0.66
pub const body_height: F32 = 1.9
pub const arm_length: F32 = 1.3

pub type Stance = standing | climbing | sliding | laughing

// `at` is a place on the ground, and `height` is how far their feet are above it. Someone who's
// keen heads for the pole without being told. `squeeze` adds up how far others are inside their
// elbow room.
pub data Neighbor {
  at: Vec2,
  velocity: Vec2 = Vec2.zero(),
  height: F32 = 0,
  stance: Stance = :standing,
  seconds_in_stance: F32 = 0,
  is_keen: Bool = false,
  squeeze: F32 = 0,
}

pub fn Neighbor.touches(self, other: Neighbor) -> Bool {
  are_in_line(@at, other.at) and (@height - other.height).abs() < body_height
}

// Whether bodies at these two places would overlap, seen from above.
pub fn are_in_line(one: Vec2, other: Vec2) -> Bool {
  (one - other).length_squared() < body_width * body_width
}

// The level of the pole that they have their arms around, if they're near enough to it.
pub fn Neighbor.level_in_reach(self) -> Level? {
  if @at.length_squared() > arm_length * arm_length { return none }
  (@height / level_height).to_int_clamped(0, square.top_level)
}

pub spec fn Neighbor.is_at_the_top(self) -> Bool { @height >= F32(square.top_level) * level_height }

pub spec fn Neighbor.stands_on(self, tile: Int) -> Bool {
  not (@height > 0) and square.tile_at(@at) == tile
}

pub fn Neighbor.can_be_pushed(self) -> Bool { @height == 0 and @stance != :climbing }

pub spec fn is_anybody_at_the_top(people: [Neighbor]) -> Bool {
  any who in 0..people.size { people[who].is_at_the_top() }
}

pub spec fn nobody_reaches_the_top(people: [Neighbor], before: [Neighbor]) -> Bool {
  people.size == before.size
    and every who, person in people { before[who].is_at_the_top() or not person.is_at_the_top() }
}

// Only those who are climbing or sliding are off the ground, and nobody is below it.
pub spec fn are_grounded(people: [Neighbor]) -> Bool {
  every person in people {
    if person.stance is :climbing | :sliding { person.height >= 0 } else { person.height == 0 }
  }
}

// Whoever has gone up has somebody lower down, by no more than a level.
pub spec fn rise_only_over_others(people: [Neighbor], before: [Neighbor]) -> Bool {
  people.size == before.size and every who, person in people {
    if person.height > before[who].height {
      any other in 0..people.size { is_a_step_above(person.height, people[other].height) }
    }
  }
}

pub spec fn is_a_step_above(height: F32, lower: F32) -> Bool {
  lower < height <= lower + level_height
}

// Everybody's height and stance are as they were.
pub spec fn have_same_poses(people: [Neighbor], before: [Neighbor]) -> Bool {
  people.size == before.size and every who, person in people {
    identical(person.height, before[who].height) and person.stance == before[who].stance
  }
}

pub spec fn climbers_stay_put(people: [Neighbor], before: [Neighbor]) -> Bool {
  people.size == before.size and every who, person in people {
    before[who].stance != :climbing or identical(person.at, before[who].at)
  }
}

pub fn Neighbor.take_stance(edit self, stance: Stance) {
  (@stance, @seconds_in_stance) = (stance, 0)
}
