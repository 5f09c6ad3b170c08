import shading { vec2 }
import /site/src/rules/neighbor { Stance }

fn person(x: F32, height: F32, stance: Stance = :climbing) -> Neighbor {
  Neighbor { at: vec2(x, 0), height, stance }
}

// Somebody moves, near a climber who's on the ground at the pole.
fn is_allowed(from: Neighbor, to: Neighbor) -> Bool {
  foul(Frame { people: [person(0, 0), from] }, Frame { people: [person(0, 0), to] }) is none
}

test is_allowed {
  person(0.5, 0), person(0.5, 0.4)                   => true
  person(0.5, 1), person(0.5, 1.5, stance: :sliding) => true
  person(0.5, 1.5), person(0.5, 1.9)                 => false
  person(0.5, 1.5), person(0.9, 1.5)                 => false
  person(0.5, 1.5), person(0.7, 1.5)                 => false
  person(0.5, 1), person(0.7, 1.4)                   => false
  person(5, 0), person(5, 0.4, stance: :sliding)     => false
}

test "somebody who's sliding has to keep coming down" {
  (height, is_fair) = each((F32(8.9), true), (F32(9), false), (F32(-1), false))
  expect is_allowed(person(5, 9, stance: :sliding), person(5, height, stance: :sliding)) == is_fair
}

// Somebody runs up to a climber, and joins the tower just as it lets go.
fn may_rise_at_sunset(ends_at: F32) -> Bool {
  before = Frame { people: [person(0, 0), person(0.9, 0, stance: :standing)] }
  after = [person(0, 0, stance: :sliding), person(ends_at, 0.375, stance: :sliding)]
  foul(before, Frame { people: after }) is none
}

test may_rise_at_sunset {
  0.61 => true
  0.7  => false
}
