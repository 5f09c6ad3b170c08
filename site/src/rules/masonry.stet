// The four plans of walls. Each has a yard around the pole, with no gateway straight across from
// it. They're built a half at a time, and the second half is the first turned around, with its
// gateways drawn afresh.
import random { Rng }
import shading { Vec2, vec2 }
import ./walls { Span, Walls, grid_spacing }

// `facing` turns or mirrors whatever is built. A tight plan has narrower gateways, and fewer.
pub type Mason {
  rng: Rng,
  is_tight: Bool,
  facing: Vec2,
  stretches: List<Span> = [],
  gateways: List<Span> = [],
}

pub fn Mason.new(seed: u32, is_tight: Bool) -> Mason {
  var rng = random.new(seed)
  facing = vec2(1, if rng.chance(0.5) { 1 } else { -1 })
  Mason { rng, is_tight, facing }
}

// A street runs all the way around the yard, inside a second wall.
pub fn Mason.cloisters(take self) -> Walls {
  side = @pick(60, 70)
  @build(vec2(30, 25), (edit mason) => {
    mason.down(30, -25, 25, [10])
    mason.across(25, -30, 30, [])
    mason.down(side, -45, 45, [mason.pick(-25, -15)])
    mason.across(45, -side, side, mason.if_roomy(mason.pick(25, 40)))
  })
}

// Each side of the yard goes on to the edge of the square, which makes four wards.
pub fn Mason.windmill(take self) -> Walls {
  @build(vec2(30, 30), (edit mason) => {
    mason.down(30, -30, 65, [-10, mason.pick(40, 45)])
    mason.across(30, -110, 30, [mason.pick(-85, -60)])
    mason.down(mason.pick(55, 60), -30, 30, mason.if_roomy(10))
  })
}

// Walls from the back of the square to the front, whose gateways are never in a row.
pub fn Mason.zigzag(take self) -> Walls {
  @build(vec2(30, 30), (edit mason) => {
    mason.across(30, -30, 30, [])
    mason.down(30, -65, 65, [10, mason.pick(40, 45)])
    mason.down(55, -65, 65, [mason.pick(-30, -15)] + mason.if_roomy(45))
    mason.down(80, -65, 65, [mason.pick(10, 25)] + mason.if_roomy(-45))
  })
}

// Long streets from side to side. The yard opens onto the two that pass it.
pub fn Mason.terraces(take self) -> Walls {
  @build(vec2(30, 25), (edit mason) => {
    mason.down(30, -25, 25, [])
    mason.across(25, -110, 110, [mason.pick(-70, -50), 10, mason.pick(50, 70)])
    mason.across(45, -110, 110, [mason.pick(-35, -20)] + mason.if_roomy(mason.pick(45, 60)))
  })
}

fn Mason.build(take self, yard: Vec2, build_half: fn(edit Mason)) -> Walls {
  build_half(edit self)
  @facing *= -1
  build_half(edit self)
  Walls(@stretches, @gateways, yard)
}

// Any line of the grid from `low` to `high`.
fn Mason.pick(edit self, low: Int, high: Int) -> Int {
  low + @rng.below((high - low) / grid_spacing + 1) * grid_spacing
}

// A gateway that a tight plan does without.
fn Mason.if_roomy(self, gateway: Int) -> List<Int> {
  if @is_tight { [] } else { [gateway] }
}

fn Mason.across(edit self, y: Int, from: Int, to: Int, gateways: [Int]) {
  @lay(vec2(0, F32(y)), vec2(1, 0), from, to, gateways)
}

fn Mason.down(edit self, x: Int, from: Int, to: Int, gateways: [Int]) {
  @lay(vec2(F32(x), 0), vec2(0, 1), from, to, gateways)
}

// Each gateway is given by the end that's nearer to the middle of the square.
fn Mason.lay(edit self, origin: Vec2, along: Vec2, from: Int, to: Int, gateways: [Int]) {
  width = (if @is_tight { 2 } else { 3 }) * grid_spacing
  starts = gateways.map(near_end => if near_end < 0 { near_end - width } else { near_end })
  stops = [from] + starts.sorted().flat_map(start => [start, start + width]) + [to]
  points = stops.map(stop => (origin + along * F32(stop)) * @facing)
  for k in 1..points.size {
    span = Span { from: points[k - 1], to: points[k] }
    if k % 2 == 1 { @stretches.push(span) } else { @gateways.push(span) }
  }
}
