expect [1, 2, 3, 4].map(seed => Plan(u32(seed)).layout) == [:market, :fountains, :palms, :banyans]
expect Plan(1).fixtures != Plan(5).fixtures

expect [5, 6, 7, 8, 9, 1000, 4_294_967_295].map(seed => layout_of(u32(seed)))
  == [:cloisters, :windmill, :zigzag, :terraces, :cloisters, :terraces, :zigzag]

test "the first four squares are open, and every later one is walled" (seed: u32) {
  (walls, is_open) = (Plan(seed).walls, seed < 5)
  expect is_walled(seed) != is_open and walls.are_absent() == is_open
  expect walls.stretches.is_empty() == is_open and walls.gateways.is_empty() == is_open
}

expect is_walled(5) and not is_walled(4)

// Turns any number that a test draws into a walled square's.
pub fn walled(seed: u32) -> u32 { max(seed, first_walled) }

test "from No. 9 on, the gateways are narrower and fewer" {
  roomy = each(5..9)
  (wide, tight) = (Plan(u32(roomy)).walls, Plan(u32(roomy + each(4, 1000))).walls)
  expect wide.gateways.all(gateway => (gateway.to - gateway.from).length() == 15)
  expect tight.gateways.all(gateway => (gateway.to - gateway.from).length() == 10)
  expect tight.gateways.size < wide.gateways.size
}

test "squares with the same plan have their walls in different places" {
  first = each(9..13)
  plans = List.filled_by(10, k => Plan(u32(first + k * 4)).walls.stretches)
  expect plans.count(stretches => stretches == plans[0]) <= 2
}

// The tiles that can be walked to from the pole, without touching a fixture or a wall.
fn walkable_tiles(plan: Plan) -> List<Bool> {
  var is_reached = List.filled(tile_count, false), edge: List<Vec2> = [vec2(0.5, 0.5)]
  while edge.pop() is some(from) {
    for step in [vec2(1, 0), vec2(-1, 0), vec2(0, 1), vec2(0, -1)] {
      to = from + step
      if is_reached[tile_at(to)] or not plan.is_open(to) { continue }
      is_reached[tile_at(to)] = true
      edge.push(to)
    }
  }

  is_reached
}

fn is_all_walkable(plan: Plan) -> Bool {
  walkable_tiles(plan) == List.filled_by(tile_count, tile => plan.is_open(square.center_of(tile)))
}

test "there's a way to walk to the pole from every open tile of any square" (seed: u32) {
  set_time_limit(120s)
  expect is_all_walkable(Plan(seed))
}

test "there's a way to the pole from all of the first forty squares" {
  set_time_limit(120s)
  expect is_all_walkable(Plan(u32(each(1..=40))))
}

test "the walls keep well clear of the widest tower" (seed: u32) {
  expect Plan(seed).walls.stretches.all(wall => wall.distance_to(Vec2.zero()) > 24)
}

test "every plan has fixtures, and leaves the pole's clearing free" (seed: u32) {
  plan = Plan(seed)
  expect plan.fixtures.size >= 5
  expect plan.fixtures.all(fixture => fixture.at.length() - fixture.kind.radius > 25)
}

test "there would be room to spare even if every proposed fixture were built" (seed: u32) {
  var rng = random.new(seed)
  radii = sketch(Layout.all[each(0..8)], edit rng).map(fixture => fixture.kind.radius)

  // This gives up a whole square of tiles to each fixture, and to the clearing.
  taken = (radii + [square.clearing_radius]).sum(radius => (radius * 2 + 2).to_int_clamped().pow(2))
  expect tile_count - taken >= 24_000

  // The walls don't use up that margin.
  walls = Plan(seed).walls
  expect List.filled_by(tile_count, tile => walls.fill(tile)).count(it => it) < 3000
}

test "nobody can stand in a fixture or outside the square" (seed: u32) {
  plan = Plan(seed)
  var rng = random.new(seed)
  places =
    plan.fixtures.map(fixture => fixture.at) + List.filled_by(300, _ => anywhere(edit rng) * 1.1)
  for place in places {
    open = plan.nearest_open(place)
    expect open.x.abs() <= 110 and open.y.abs() <= 65
    expect plan.fixtures.all(fixture => (open - fixture.at).length() > fixture.kind.radius - 0.001)
  }
}

expect Plan(1).nearest_open(vec2(3, 4)) == vec2(3, 4)

test "each wall ends at a gateway, another wall or the edge, but for the windmill's two baffles" (
  seed: u32,
) {
  plan = Plan(seed)
  spans = plan.walls.stretches + plan.walls.gateways
  loose_ends = spans
    .flat_map(span => [span.from, span.to])
    .count(
      end => (end / square.corner).max_abs_component() < 1
        and spans.count(span => span.distance_to(end) == 0) < 2
    )
  expect loose_ends == (if plan.layout == :windmill { 2 } else { 0 })
}
