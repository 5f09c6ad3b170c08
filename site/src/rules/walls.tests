import random

// A wall from back to front, 30 meters to the right of the pole, with a gateway from y = 10 to 20.
pub fn one_wall() -> Walls {
  stretches: List<Span> = [
    Span { from: vec2(30, -65), to: vec2(30, 10) },
    Span { from: vec2(30, 20), to: vec2(30, 65) },
  ]
  Walls(stretches, [Span { from: vec2(30, 10), to: vec2(30, 20) }], vec2(30, 65))
}

expect [28.9, 29.1, 30.9, 31.1].map(x => one_wall().stand_on(vec2(F32(x), 0)))
  == [false, true, true, false]

expect [10.9, 11.1, 18.9, 19.1].map(y => one_wall().stand_on(vec2(30, F32(y))))
  == [true, false, false, true]

test "a wall hides what's behind it, but not what can be seen through its gateway" {
  walls = one_wall()
  expect walls.hide(vec2(0, 0), vec2(60, 0)) and walls.hide(vec2(60, 20), vec2(0, 0))
  expect not walls.hide(vec2(0, 0), vec2(60, 30)) and not walls.hide(vec2(28, -50), vec2(28, 50))
}

test "two places that the walls are clear of have none between them" (seed: u32) {
  var rng = random.new(seed)
  walls = one_wall()
  for _ in 0..200 {
    (x, y) = rng.float32_pair()
    (right, down) = rng.float32_pair()
    one = vec2(25 + x * 10, 5 + y * 20)
    other = one + vec2(right, down) * 10 - 5
    if not walls.are_clear_of(one, other) { continue }
    expect not walls.hide(one, other)
    for k in 0..=20 { expect not walls.stand_on(one.mix(other, F32(k) / 20)) }
  }

  expect walls.are_clear_of(vec2(25, 12), vec2(35, 18))
}
