// How the walls stop people. Whatever has moved somebody in a tick, they're held back afterward to
// a place that they could have got to from where they started it.
import shading { Vec2, vec2 }
import ./neighbor { Neighbor, climbers_stay_put, have_same_poses }
import ./walls { Walls }

// Whoever started outside the walls is still outside them, and hasn't crossed one.
pub spec fn cross_no_wall(people: [Neighbor], starts: [Vec2], walls: Walls) -> Bool {
  starts.size == people.size and every who, person in people {
    walls.stand_on(starts[who])
      or (walls.let_through(starts[who], person.at) and not walls.stand_on(person.at))
  }
}

pub fn hold_back(edit people: [Neighbor], starts: [Vec2], walls: Walls) {
  require starts.size == people.size
  claim cross_no_wall(people, starts, walls)
  claim have_same_poses(people, old people), climbers_stay_put(people, old people)

  // It stops nobody who has met no wall.
  claim every who, was in old people {
    identical(people[who], was) or not walls.let_through(starts[who], was.at)
  }

  if walls.are_absent() { return }
  for who, edit person in people {
    if walls.are_clear_of(starts[who], person.at) { continue }
    if person.stance == :climbing { panic("A plan has to keep its walls away from the tower.") }
    person.at = along_the_wall(starts[who], person.at, walls)

    // That's the end of a slide, apart from any way that there still is to drop.
    if person.stance == :sliding { person.velocity = Vec2.zero() }
  }
}

// Where an elbow puts somebody. Nobody can touch them inside a wall, so if they were left there
// until they're held back, any number could share a corner.
pub fn nudge(from: Vec2, push: Vec2, walls: Walls) -> Vec2 {
  to = from + push
  if walls.are_absent() or not walls.stand_on(to) { to } else { along_the_wall(from, to, walls) }
}

// Makes the move in small steps, and leaves out whichever part of each would run into the wall.
fn along_the_wall(from: Vec2, to: Vec2, walls: Walls) -> Vec2 {
  claim walls.stand_on(from) or (walls.let_through(from, result) and not walls.stand_on(result))

  var at = from
  step = (to - from) / 8
  for _ in 0..8 {
    for part in [vec2(step.x, 0), vec2(0, step.y)] {
      if walls.are_clear_of(from, at + part) { at += part }
    }
  }

  at
}
