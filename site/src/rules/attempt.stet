// One try at the pole, from the first person to reach it until the tower falls or gets to the top.
// The Tower decides who's at what level, and this moves their bodies to match.
import math { pi }
import shading { Vec2, direction, mix, sin, vec2 }
import ./grease { Grease, soaked_from }
import ./ladder { Climber, Ladder }
import ./neighbor { Neighbor, are_grounded, are_in_line, is_a_step_above, rise_only_over_others }
import ./square { level_height, tick_seconds, top_level }
import ./tower { Tower, people_in }

// A tower slides if it has touched fresh grease, and flops if its own footing gives way first.
pub type Outcome = slide | flop | summit

// These are in meters for each tick.
const climbing_step: F32 = 0.375
const sideways_step: F32 = 0.45

// Each ladder stands this far around from the last, so that any number of them are evenly spread.
const golden_angle: F32 = 2.39996

// Even a tower with perfect footing slides once it has wiped this many levels.
const most_levels_wiped = 4

// A tower made of nobody but soaked people falls when it's this tall.
const greasy_tower_levels: F32 = 10

// The tower falls when `strain` from its footing and `slip` from the pole add up to 1. `girth` is
// the number of levels that its base is spread for, and `shove` is the way that people were running
// when they joined.
pub type Attempt {
  pub readonly tower: Tower = Tower(),
  pub readonly strain: F32 = 0,
  pub readonly shove: Vec2 = Vec2.zero(),
  slip: F32 = 0,
  girth: F32 = 0,
  seconds: F32 = 0,
}

pub fn Attempt.new() -> Attempt { Attempt {} }

// The people who are climbing are just those who have a place in the tower.
pub spec fn Attempt.has_the_climbers(self, people: [Neighbor]) -> Bool {
  every who: Int {
    @tower.has(who) == (0 <= who < people.size and people[who].stance == :climbing)
  }
}

// Each body is as high as its ladder says. So one that's off the ground is above the body that
// holds it up, by no more than a level.
pub spec fn Attempt.holds_up(self, people: [Neighbor]) -> Bool {
  every ladder in @tower.ladders {
    every climber in ladder.climbers { is_held_up(climber, ladder, people) }
  }
}

spec fn is_held_up(climber: Climber, ladder: Ladder, people: [Neighbor]) -> Bool {
  if climber.who >= people.size
      or climber.level > top_level
      or climber.level >= ladder.climbers.size {
    return false
  }

  height = people[climber.who].height
  if climber.level == 0 { return height == 0 }
  holder = ladder.climbers[climber.level - 1]
  holder.who < people.size
    and people[holder.who].height == height_of(holder)
    and height_of(holder) <= height <= height_of(climber)
}

// However the tower sways, each body that's off the ground is over the one that holds it up.
pub spec fn Attempt.is_in_line(self, people: [Neighbor]) -> Bool {
  every ladder in @tower.ladders {
    every climber in ladder.climbers { is_over_holder(climber, ladder, people) }
  }
}

spec fn is_over_holder(climber: Climber, ladder: Ladder, people: [Neighbor]) -> Bool {
  if climber.level == 0 { return true }
  if climber.who >= people.size or climber.level > ladder.climbers.size { return false }
  holder = ladder.climbers[climber.level - 1]
  holder.who < people.size and are_in_line(people[climber.who].at, people[holder.who].at)
}

pub fn Attempt.wobble(self) -> F32 { min(@strain + @slip, 1) }

pub fn Attempt.step(edit self, edit people: [Neighbor], edit grease: Grease) -> Outcome? {
  proved require @has_the_climbers(people), @holds_up(people), are_grounded(people)
  claim @has_the_climbers(people), @holds_up(people), are_grounded(people)
  claim @is_in_line(people)
  claim rise_only_over_others(people, old people)
  claim grease.is_conserved_since(old grease)
  claim grease.is_wiped_only_by(people, old grease), grease.is_taken_only_by(people, old grease)
  claim grease.on_ground == old grease.on_ground
  claim if result == :summit { neighbor.is_anybody_at_the_top(people) }
  claim result == :summit or neighbor.nobody_reaches_the_top(people, old people)
  claim only_start_to_climb(people, old people)

  // Nobody gets past a level until it's been wiped clean.
  ceiling = grease.lowest_on_pole() else top_level
  @seconds += tick_seconds
  @girth = mix(@girth, F32(min(@tower.top() + 2, ceiling)), 0.1)
  @admit(edit people, people_in(ceiling + most_levels_wiped))
  @step_up(people, ceiling)
  @move_bodies(edit people)
  @hold_on(edit people)
  @wipe(people, edit grease, ceiling)
  @strain = @greasiness(grease) * F32(@tower.top()) / greasy_tower_levels

  if @summiteer(people) is not none { return :summit }
  if @wobble() < 1 { return none }
  if @slip > 0 { :slide } else { :flop }
}

// Only somebody who was standing has a new stance, which is to climb.
spec fn only_start_to_climb(people: [Neighbor], before: [Neighbor]) -> Bool {
  people.size == before.size and every who, person in people {
    was = before[who].stance
    person.stance == was or (was == :standing and person.stance == :climbing)
  }
}

fn Attempt.admit(edit self, edit people: [Neighbor], places: Int) {
  proved require @has_the_climbers(people), @holds_up(people), are_grounded(people)
  claim @has_the_climbers(people), @holds_up(people), are_grounded(people)
  claim every who, person in people { identical(person.height, (old people)[who].height) }
  claim only_start_to_climb(people, old people)

  edge = heap_radius(@girth) + 1.5
  for who, edit person in people {
    if @tower.size >= places { return }
    if person.is_keen and person.stance == :standing and person.at.length() < edge {
      person.take_stance(:climbing)
      @shove -= person.at.normalize_or_zero()
      @tower.join(who)
    }
  }
}

fn Attempt.step_up(edit self, people: [Neighbor], ceiling: Size) {
  proved require @has_the_climbers(people), @holds_up(people), ceiling <= top_level
  claim @has_the_climbers(people), @holds_up(people)

  // Whoever starts up to a new level is touching somebody else, who's on the level below it.
  claim every k, ladder in @tower.ladders {
    every position, climber in ladder.climbers {
      if climber != (old @tower.ladders)[k].climbers[position] {
        holder = ladder.climbers[climber.level - 1]
        holder.who != climber.who and people[climber.who].touches(people[holder.who])
      }
    }
  }

  @tower.climb(ceiling, (climber, holder) => has_a_grip(people, climber, holder))
}

fn height_of(climber: Climber) -> F32 { F32(climber.level) * level_height }

fn has_a_grip(people: [Neighbor], climber: Climber, holder: Climber) -> Bool {
  people[climber.who].height == height_of(climber)
    and people[holder.who].height == height_of(holder)
    and people[climber.who].touches(people[holder.who])
}

// The heap flares out like a trumpet, and this is its radius some levels below its tip.
fn heap_radius(depth: F32) -> F32 { 0.3 + depth * 0.16 + depth * depth * 0.0012 }

// Everybody keeps their stance, and only those who are climbing have gone up or down.
spec fn only_climbers_move(people: [Neighbor], before: [Neighbor]) -> Bool {
  people.size == before.size and every who, person in people {
    was = before[who]
    person.stance == was.stance and (person.stance == :climbing or person.height == was.height)
  }
}

fn Attempt.move_bodies(self, edit people: [Neighbor]) {
  proved require @has_the_climbers(people), @holds_up(people), are_grounded(people)
  claim @has_the_climbers(people), @holds_up(people), are_grounded(people)
  claim rise_only_over_others(people, old people)
  claim only_climbers_move(people, old people)

  for k, ladder in @tower.ladders {
    invariant @holds_up(people), are_grounded(people), only_climbers_move(people, old people)

    bearing = direction(F32(k) * golden_angle)
    for position, climber in ladder.climbers {
      invariant @holds_up(people), are_grounded(people), only_climbers_move(people, old people)

      prove @tower.has(climber.who)
      prove people[climber.who].stance == :climbing

      // Those who are still on their way go up the outside.
      overhang: F32 = if climber.level < position { 0.35 } else { 0 }
      radius = heap_radius(max(@girth - F32(climber.level), 0)) + overhang
      edit person = people[climber.who]
      gap = bearing * radius + @sway(climber.level) - person.at
      step = gap / max(gap.length() / sideways_step, 1)
      person.at += step
      person.velocity = step / tick_seconds
      person.height = rise_toward(height_of(climber), person.height)
    }
  }

  // The levels' heights are exact, even as F32s.
  prove every level in 0..top_level {
    F32(level) * level_height + level_height == F32(level + 1) * level_height
  } by {
    cases level
  }

  // Whoever has risen is a step above their holder.
  prove every ladder in @tower.ladders {
    every climber in ladder.climbers {
      if people[climber.who].height > (old people)[climber.who].height {
        climber.level > 0
          and is_a_step_above(
            people[climber.who].height,
            people[ladder.climbers[climber.level - 1].who].height,
          )
      }
    }
  }
}

// Anybody who has swayed off their holder leans back in. Holders come first in a ladder, so each
// has settled before those on their shoulders do.
fn Attempt.hold_on(self, edit people: [Neighbor]) {
  proved require @has_the_climbers(people)
  claim @is_in_line(people), neighbor.have_same_poses(people, old people)

  for k, ladder in @tower.ladders {
    invariant every done in @tower.ladders[..k] {
      every climber in done.climbers { is_over_holder(climber, done, people) }
    }

    for position, climber in ladder.climbers {
      invariant every done in @tower.ladders[..k] {
        every other in done.climbers { is_over_holder(other, done, people) }
      }

      invariant every other in ladder.climbers[..position] { is_over_holder(other, ladder, people) }

      if climber.level == 0 { continue }
      shoulders = people[ladder.climbers[climber.level - 1].who].at
      people[climber.who].at = lean_over(shoulders, people[climber.who].at)
    }
  }
}

fn lean_over(shoulders: Vec2, from: Vec2) -> Vec2 {
  claim are_in_line(result, shoulders)

  var at = from
  while not are_in_line(at, shoulders) { at = at.mix(shoulders, 0.02) }
  at
}

fn rise_toward(goal: F32, height: F32) -> F32 {
  claim if 0 <= height <= goal { height <= result <= goal }

  min(height + climbing_step, goal)
}

// The tower is held at its foot and its tip, and snakes about in between.
fn Attempt.sway(self, level: Size) -> Vec2 {
  belly = sin(min(F32(level) / (@girth + 1), 1) * pi) * @girth * 0.055
  vec2(sin(@seconds * 6 - F32(level) * 0.2) * belly * (0.06 + @wobble() * @wobble()), 0)
}

// Each level that's wiped shakes the tower, and from the first touch it can only hold on so long.
fn Attempt.wipe(edit self, people: [Neighbor], edit grease: Grease, ceiling: Size) {
  claim grease.is_conserved_since(old grease)
  claim grease.is_wiped_only_by(people, old grease), grease.is_taken_only_by(people, old grease)
  claim grease.on_ground == old grease.on_ground

  var drops = 0
  for ladder in @tower.ladders {
    for climber in ladder.climbers {
      if climber.level == ceiling { drops += grease.wipe(people, climber.who) }
    }
  }

  if drops > 0 or @slip > 0 { @slip += 0.14 * tick_seconds }
  if drops > 0 and grease.on_pole[ceiling] == 0 { @slip += 1 / F32(most_levels_wiped) }
}

// This is 0 if the whole tower is spotless, and 1 if everybody in it is soaked.
fn Attempt.greasiness(self, grease: Grease) -> F32 {
  soaked = @tower.ladders.sum(
    ladder => ladder.climbers.sum(climber => min(grease.on_people[climber.who], soaked_from))
  )
  F32(soaked) / F32(max(@tower.size, 1) * soaked_from)
}

// Somebody who has got all the way up to the prizes.
pub fn Attempt.summiteer(self, people: [Neighbor]) -> Size? {
  claim if result is some(who) { who < people.size and people[who].is_at_the_top() }
  claim if result is none {
    every who, person in people { not (@tower.has(who) and person.is_at_the_top()) }
  }

  for ladder in @tower.ladders {
    for climber in ladder.climbers {
      if people[climber.who].height >= F32(top_level) * level_height { return climber.who }
    }
  }

  none
}
