import shading { vec2 }
import ./plan { Plan, walled }
import ./streets
import ./walls { one_wall }

// The lanes that some sweeps leave, a tick later.
pub fn swept(sweeps: [List<Vec2>], take walls: Walls = Walls.open()) -> Lanes {
  var lanes = Lanes(walls)
  for places in sweeps { lanes.sweep(places) }
  lanes.step()
  lanes
}

const inward: List<Vec2> = [vec2(-60, 0), vec2(-10, 0)]
const outward: List<Vec2> = [vec2(10, 0), vec2(60, 0)]

test "a lane leads the way that it was swept, and draws people in from its sides" {
  lanes = swept([inward])
  expect lanes.flow_at(vec2(-30, 0))?.way == vec2(1, 0)
  expect lanes.flow_at(vec2(-30, 6)) is some(flow) and flow.way.x > 0.6 and flow.way.y < -0.6
  expect lanes.flow_at(vec2(-30, 8)) is none
}

test "two sweeps aren't joined up, and only the outward one has exits" {
  lanes = swept([inward, outward])
  expect lanes.flow_at(vec2(1, 0)) is none
  expect lanes.exits().size == 20 and lanes.exits().all(exit => exit.x > 10)
}

test "one sweep past the pole leads in and then out, but a distant one is never an exit" {
  expect swept([[inward[0], outward[1]]]).arrows.all(arrow => arrow.is_exit == (arrow.at.x > 0))
  expect swept([[vec2(50, 0), vec2(90, 0)]]).exits().is_empty()
}

test "sweeping back over a lane turns it around" {
  expect swept([inward, inward.reversed()]).flow_at(vec2(-30, 0))?.way == vec2(-1, 0)
}

test "a lane fades after half a minute" {
  var lanes = swept([inward])
  for _ in 0..29 * 30 { lanes.step() }
  expect lanes.flow_at(vec2(-30, 0)) is not none
  for _ in 0..2 * 30 { lanes.step() }
  expect lanes.flow_at(vec2(-30, 0)) is none
}

test "a wild scribble stays inside the square, and keeps only its newest arrows" {
  lanes = swept(List.filled_by(9, k => [vec2(-900, F32(k) * 10), vec2(900, F32(k) * 10)]))
  expect lanes.arrows.size == 400
  expect lanes.arrows.all(arrow => arrow.at.x.abs() <= 110 and 20 <= arrow.at.y <= 65)
}

test "a lane that's laid over another is followed, and only rubs out what's under it" {
  var lanes = swept([inward])
  lanes.lay_over(swept([[vec2(-30, -40), vec2(-30, 5)]]).arrows)
  expect lanes.arrows[..19] == swept([inward]).arrows.filter(arrow => arrow.at.x != -30)
  lanes.step()
  expect lanes.flow_at(vec2(-50, 0))?.way == vec2(1, 0)
  expect lanes.flow_at(vec2(-30, -30))?.way == vec2(0, 1)
}

test "a lane that's laid beside the most arrows takes none away, until the next sweep" {
  var lanes =
    swept(List.filled_by(5, k => [vec2(-110, F32(k + 1) * 10), vec2(110, F32(k + 1) * 10)]))
  (scribble, laid) = (copy lanes.arrows, swept([inward]).arrows)
  lanes.lay_over(laid)
  expect scribble.size == 400 and lanes.arrows == scribble + laid
  lanes.sweep([vec2(0, -50), vec2(0, -47)])
  expect lanes.arrows[..399] == scribble[21..].list() + laid and lanes.arrows.size == 400
}

test "once a lane is laid, the rest of a sweep is a new one from the same place" {
  var lanes = Lanes()
  for x in [10, 60] { lanes.sweep_to(vec2(F32(x), 0)) }
  lanes.lay_over(swept([inward]).arrows)
  lanes.sweep_to(vec2(70, 0))

  // That's too far out for an exit to start.
  expect lanes.arrows[40..].map(arrow => (arrow.at.x, arrow.is_exit))
    == [(62.5, false), (65, false), (67.5, false), (70, false)]
}

// `one_wall` is at x = 30, and has a gateway at y = 15.
test "a sweep is broken once where it crosses a wall, however its arrows fall" {
  start = vec2(60 + F32(each(0..10)) / 4, F32(each(0, -40)))
  breaks = swept([[start, vec2(5, 0)]], one_wall()).arrows.filter(arrow => arrow.is_broken)
  expect breaks.size == 1 and (breaks[0].at.x - 30).abs() < 1.7
}

test "a sweep through a gateway isn't broken" {
  expect not swept([[vec2(60, 15), vec2(5, 15)]], one_wall()).arrows.any(arrow => arrow.is_broken)
}

test "a lane that runs along a wall, or up to it, has no pull on the other side" {
  lanes = swept([each([vec2(32, -40), vec2(32, 0)], [vec2(60, -20), vec2(30, -20)])], one_wall())
  expect lanes.flow_at(vec2(31.5, -20)) is not none
  for y in -50..10 { expect lanes.flow_at(vec2(28.9, F32(y))) is none }
}

// This turns straight toward the pole and straight away from it, all within 45 meters.
const winding: List<Vec2> = [
  vec2(5, 3), vec2(35, 17), vec2(42, 0), vec2(34, 0), vec2(34, -25), vec2(80, -25),
]

test "however the streets wind, a way out stays yellow and a way in stays white" {
  expect swept([winding], one_wall()).arrows.all(arrow => arrow.is_exit)
  expect swept([winding.reversed()], one_wall()).arrows.all(arrow => not arrow.is_exit)
}

test "a way out can be swept in two goes, and sweeping back along it makes a way in" {
  expect swept([winding[..3], winding[2..]], one_wall()).exits().size > 40
  expect swept([winding[..3], winding[2..]], one_wall()).arrows.all(arrow => arrow.is_exit)
  lanes = swept([winding, winding.reversed()], one_wall())
  expect lanes.flow_at(vec2(60, -25))?.is_exit == false
}

test "outside the yard, an exit only starts in sight of the pole" {
  expect swept([[vec2(32, 16), vec2(64, 32)]], one_wall()).arrows.all(arrow => arrow.is_exit)
  expect swept([[vec2(32, -16), vec2(64, -32)]], one_wall()).exits().is_empty()
}

test "a way in stays white when it slants through a gateway, away from the pole" {
  // No. 6's yard has a gateway at x = 30, from y = 10 to 25.
  start = vec2(33, F32(each(0..10)) / 4)
  lanes = swept([[start, vec2(31.5, 11), vec2(29.2, 23.5), vec2(5, 3)]], Plan(6).walls)
  expect lanes.arrows.all(arrow => not arrow.is_exit and not arrow.is_broken)
}

test "from anywhere in any walled square, the streets lead in white and out yellow" (seed: u32) {
  set_time_limit(120s)
  walls = Plan(walled(seed)).walls
  routes = streets.Routes(streets.junction_at(Vec2.zero()), walls, _ => 1)
  for junction in routes.reached.filter(it => it % 23 == Int(seed) % 23) {
    way_in = routes.back_from(junction)
    for is_exit in [false, true] {
      var lanes = Lanes(walls)
      lanes.sweep(if is_exit { way_in.reversed() } else { way_in })
      expect lanes.arrows.all(arrow => arrow.is_exit == is_exit and not arrow.is_broken)
    }
  }
}
