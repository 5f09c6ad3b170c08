import shading { vec2 }

// The first of three people is at the top, the second is just below, and the third is on the
// ground.
fn is_allowed(from: Size?, to: Size?, drops_on_pole: Size) -> Bool {
  people = [70.5, 69.0, 0.0].map(height => Neighbor { at: vec2(1, 0), height: F32(height) })
  before = Frame { people, holders: [from], on_pole: [drops_on_pole] }
  foul(before, Frame { ..before, holders: [to] }) is none
}

test is_allowed {
  none, 0, 0 => true
  0, 1, 0    => true
  none, 0, 1 => false
  none, 2, 0 => false
  1, 2, 0    => false
  1, none, 0 => false
}
