// The heap of people around the pole. It's made of ladders that lean on one another, each of them
// one person taller than the last, so it has to be wide to be tall.
import ./ladder { Climber, Ladder }

pub type Tower { pub readonly ladders: List<Ladder> = [], pub readonly size: Size = 0 }
  // Only the newest ladder has places to fill.
  claim every k in 0..@ladders.size - 1 { @ladders[k].climbers.size == k + 1 }
  claim if @ladders.last() is some(newest) {
    newest.climbers.size <= @ladders.size
      and @size == people_in(@ladders.size - 1) + newest.climbers.size
  } else {
    @size == 0
  }
  // Nobody holds two places.
  claim every k, ladder in @ladders {
    every m, other_ladder in @ladders {
      every i, one in ladder.climbers {
        every j, other in other_ladder.climbers { one.who != other.who or (k == m and i == j) }
      }
    }
  }

pub spec fn Tower.has(self, who: Int) -> Bool {
  any ladder in @ladders {
    any climber in ladder.climbers { climber.who == who }
  }
}

// How many people it takes to build a tower with this many levels.
pub fn people_in(levels: Size) -> Int { levels * (levels + 1) / 2 }

pub fn Tower.new() -> Tower { Tower {} }

// Gives someone the next free place. They start on the ground.
pub fn Tower.join(edit self, who: Size) {
  proved require not @has(who)
  claim @size == old @size + 1
  claim every anybody: Int { @has(anybody) == ((old self).has(anybody) or anybody == who) }

  count = @ladders.size
  if count > 0 and @ladders[count - 1].climbers.size < count {
    @ladders[count - 1].join(who)
  } else {
    @ladders.push(Ladder(who))
  }

  @size += 1
}

// Everyone below the ceiling tries for the next level. `is_ready` is asked about each climber, and
// the one whose shoulders they'd step on.
pub fn Tower.climb(edit self, ceiling: Size, is_ready: fn(Climber, Climber) -> Bool) {
  claim every who: Int { @has(who) == (old self).has(who) }
  claim @ladders.size == old @ladders.size
  claim every k, ladder in @ladders {
    is_one_step_on(ladder.climbers, (old @ladders)[k].climbers, ceiling, is_ready)
  }

  for edit ladder in @ladders { climb_ladder(edit ladder, ceiling, is_ready) }
}

// Each climber has stayed put, or was ready and has gone up one level, onto somebody who's in
// place.
spec fn is_one_step_on(
  climbers: [Climber],
  before: [Climber],
  ceiling: Size,
  is_ready: fn(Climber, Climber) -> Bool,
) -> Bool {
  climbers.size == before.size and every position, climber in climbers {
    was = before[position]
    climber == was
      or (climber.who == was.who
        and climber.level == was.level + 1
        and climber.level <= ceiling
        and was.level < position
        and before[was.level].level == was.level
        and is_ready(was, before[was.level]))
  }
}

fn climb_ladder(edit ladder: Ladder, ceiling: Size, is_ready: fn(Climber, Climber) -> Bool) {
  claim ladder.climbers.size == old ladder.climbers.size
  claim is_one_step_on(ladder.climbers, old ladder.climbers, ceiling, is_ready)

  // The last go first, so that nobody steps on shoulders that arrived in the same instant.
  for position in reverse 0..ladder.climbers.size {
    climber = ladder.climbers[position]
    if climber.level < ceiling and is_ready(climber, ladder.climbers[climber.level]) {
      ladder.climb(position)
    }
  }
}

// The level of the highest climber.
pub fn Tower.top(self) -> Size {
  var top: Size = 0
  for ladder in @ladders {
    for climber in ladder.climbers { top = max(top, climber.level) }
  }

  top
}
