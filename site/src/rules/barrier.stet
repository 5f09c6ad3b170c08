// How the walls stop people. Whatever has moved somebody in a tick, they're held back afterward to
// a place that they could have got to from where they started it.
import shading { Vec2, vec2 }
import ./neighbor { Neighbor }
import ./walls { Walls }

pub fn hold_back(edit people: [Neighbor], starts: [Vec2], walls: Walls) {
  if walls.are_absent() { return }
  for who, edit person in people {
    if walls.are_clear_of(starts[who], person.at) { continue }
    if person.stance == :climbing { panic("A plan has to keep its walls away from the tower.") }
    person.at = along_the_wall(starts[who], person.at, walls)

    // That's the end of a slide, apart from any way that there still is to drop.
    if person.stance == :sliding { person.velocity = Vec2.zero() }
  }
}

// Makes the move in small steps, and leaves out whichever part of each would run into the wall.
fn along_the_wall(from: Vec2, to: Vec2, walls: Walls) -> Vec2 {
  var at = from
  step = (to - from) / 8
  for _ in 0..8 {
    for part in [vec2(step.x, 0), vec2(0, step.y)] {
      if walls.are_clear_of(from, at + part) { at += part }
    }
  }

  at
}
