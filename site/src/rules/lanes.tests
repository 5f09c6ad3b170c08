import shading { vec2 }

fn swept(strokes: [(Vec2, Vec2)]) -> Lanes {
  var lanes = Lanes()
  for (from, to) in strokes {
    lanes.sweep_to(from)
    lanes.sweep_to(to)
    lanes.end_sweep()
  }

  lanes.step()
  lanes
}

const inward = (vec2(-60, 0), vec2(-10, 0))
const outward = (vec2(10, 0), vec2(60, 0))

test "a lane leads the way that it was swept, and draws people in from its sides" {
  lanes = swept([inward])
  expect lanes.flow_at(vec2(-30, 0))?.way == vec2(1, 0)
  expect lanes.flow_at(vec2(-30, 6)) is some(flow) and flow.way.x > 0.6 and flow.way.y < -0.6
  expect lanes.flow_at(vec2(-30, 8)) is none
}

test "two sweeps aren't joined up, and only the outward one has exits" {
  lanes = swept([inward, outward])
  expect lanes.flow_at(vec2(1, 0)) is none
  expect lanes.exits().size == 20 and lanes.exits().all(exit => exit.x > 10)
}

test "one sweep past the pole leads in and then out, but a distant one is never an exit" {
  expect swept([(inward.0, outward.1)]).arrows.all(arrow => arrow.is_exit == (arrow.at.x > 0))
  expect swept([(vec2(50, 0), vec2(90, 0))]).exits().is_empty()
}

test "sweeping back over a lane turns it around" {
  expect swept([inward, (inward.1, inward.0)]).flow_at(vec2(-30, 0))?.way == vec2(-1, 0)
}

test "a lane fades after half a minute" {
  var lanes = swept([inward])
  for _ in 0..29 * 30 { lanes.step() }
  expect lanes.flow_at(vec2(-30, 0)) is not none
  for _ in 0..2 * 30 { lanes.step() }
  expect lanes.flow_at(vec2(-30, 0)) is none
}

test "a wild scribble stays inside the square, and keeps only its newest arrows" {
  lanes = swept(List.filled_by(9, k => (vec2(-900, F32(k) * 10), vec2(900, F32(k) * 10))))
  expect lanes.arrows.size == 400
  expect lanes.arrows.all(arrow => arrow.at.x.abs() <= 110 and 20 <= arrow.at.y <= 65)
}
