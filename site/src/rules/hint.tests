import shading { vec2 }
import /test/referee/hints { is_whole_pair }
import ./plan { Plan, walled }

// No. 6's yard has a gateway at x = 30, from y = 10 to 25.
const in_by_the_gateway: List<Vec2> = [vec2(50, 17), vec2(25, 17), vec2(5, 3)]
const out_to_the_left: List<Vec2> = [vec2(-8, 0), vec2(-25, 0)]

test "a sound plan is swept as it is" {
  hint = Hint(Sweeps { way_in: in_by_the_gateway, way_out: out_to_the_left }, Plan(6).walls)
  expect hint.way_in[0].at == vec2(47.5, 17) and hint.way_out[0].at == vec2(-10.5, 0)
  expect is_whole_pair(hint.arrows(), Plan(6).walls.stretches)
}

test "a plan that would be the wrong color, broken or cut gives way to one by the streets alone" {
  walls = Plan(6).walls
  planned = each(
    Sweeps { way_in: [vec2(33, 19), vec2(45, 25)] + in_by_the_gateway, way_out: out_to_the_left },
    Sweeps { way_in: [vec2(50, 0), vec2(5, 0)], way_out: out_to_the_left },
    Sweeps { way_in: in_by_the_gateway, way_out: out_to_the_left.reversed() },
    Sweeps { way_in: in_by_the_gateway, way_out: [vec2(-8, 0), vec2(-50, 0)] },
    Sweeps { way_in: in_by_the_gateway, way_out: [vec2(8, 0), vec2(20, 22)] },
    Sweeps { way_in: in_by_the_gateway },
  )

  expect Hint(planned, walls) == Hint(scout.plan_for_empty_streets(walls), walls)
}

test "the streets alone give a whole pair of lanes, which go out of the yard" (seed: u32) {
  set_time_limit(120s)
  walls = Plan(walled(seed)).walls
  arrows = Hint(Sweeps {}, walls).arrows()
  expect is_whole_pair(arrows, walls.stretches)
  expect not walls.is_in_yard(arrows[0].at) and not walls.is_in_yard(arrows[arrows.size - 1].at)
}
