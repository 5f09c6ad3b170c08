import ./neighbor { Stance }
import ./walls { one_wall }

fn after_moving(from: Vec2, to: Vec2, stance: Stance = :standing, height: F32 = 0) -> Neighbor {
  var people = [Neighbor { at: to, velocity: (to - from) * 30, stance, height }]
  hold_back(edit people, [from], one_wall())
  people[0]
}

test "a walker goes along a wall, and through a gateway" {
  expect after_moving(vec2(28.9, 0), vec2(29.1, 0.2)).at == vec2(28.9, 0.2)
  expect after_moving(vec2(30, 11.1), vec2(30.2, 10.9)).at == vec2(30.2, 11.1)
  expect after_moving(vec2(28.9, 15), vec2(29.1, 15.2)).at == vec2(29.1, 15.2)
}

test "nobody cuts the corner of a gateway" {
  expect after_moving(vec2(28.9, 10.8), vec2(29.2, 11.1)).at == vec2(28.9, 11.1)
}

test "a slide that would clear the wall in one tick stops at it, however high it is" {
  stopped = after_moving(vec2(28.9, 0), vec2(31.2, 0), stance: :sliding, height: each(0.0, 20.0))
  expect stopped.at == vec2(28.9, 0) and stopped.velocity == Vec2.zero()
}
