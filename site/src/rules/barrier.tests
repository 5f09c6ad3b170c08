import ./neighbor { Stance }
import ./walls { one_wall }

fn after_moving(from: Vec2, to: Vec2, stance: Stance = :standing, height: F32 = 0) -> Neighbor {
  var people = [Neighbor { at: to, velocity: (to - from) * 30, stance, height }]
  hold_back(edit people, [from], one_wall())
  people[0]
}

test "a walker goes along a wall, and through a gateway" {
  expect after_moving(vec2(28.875, 0), vec2(29.125, 0.25)).at == vec2(28.96875, 0.25)
  expect after_moving(vec2(30, 11.125), vec2(30.25, 10.875)).at == vec2(30.25, 11)
  expect after_moving(vec2(28.9, 15), vec2(29.1, 15.2)).at == vec2(29.1, 15.2)
}

test "nobody cuts the corner of a gateway" {
  expect after_moving(vec2(28.875, 10.875), vec2(29.375, 11.125)).at == vec2(28.9375, 11.125)
}

test "a slide that would clear the wall in one tick stops against it, however high it is" {
  stopped = after_moving(vec2(27.5, 0), vec2(31.5, 0), stance: :sliding, height: each(0.0, 20.0))
  expect stopped.at == vec2(28.5, 0) and stopped.velocity == Vec2.zero()
}

test "an elbow moves somebody along a wall, and never into it" {
  expect nudge(vec2(28.875, 0), vec2(0.25, 0.25), one_wall()) == vec2(28.96875, 0.25)
  expect nudge(vec2(28.875, 0), vec2(-0.25, 0.25), one_wall()) == vec2(28.625, 0.25)
}
