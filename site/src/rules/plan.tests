expect [1, 2, 3, 4].map(seed => Plan(u32(seed)).layout) == [:market, :fountains, :palms, :banyans]
expect Plan(1).fixtures != Plan(5).fixtures

test "every plan has fixtures, and leaves the pole's clearing free" (seed: u32) {
  plan = Plan(seed)
  expect plan.fixtures.size >= 5
  expect plan.fixtures.all(fixture => fixture.at.length() - fixture.kind.radius > 25)
}

test "there would be room to spare even if every proposed fixture were built" (seed: u32) {
  var rng = random.new(seed)
  radii = sketch(Layout.all[each(0..4)], edit rng).map(fixture => fixture.kind.radius)

  // This gives up a whole square of tiles to each fixture, and to the clearing.
  taken = (radii + [square.clearing_radius]).sum(radius => (radius * 2 + 2).to_int_clamped().pow(2))
  expect tile_count - taken >= 24_000
}

test "nobody can stand in a fixture or outside the walls" (seed: u32) {
  plan = Plan(seed)
  var rng = random.new(seed)
  places =
    plan.fixtures.map(fixture => fixture.at) + List.filled_by(300, _ => anywhere(edit rng) * 1.1)
  for place in places {
    open = plan.nearest_open(place)
    expect open.x.abs() <= 110 and open.y.abs() <= 65
    expect plan.fixtures.all(fixture => (open - fixture.at).length() > fixture.kind.radius - 0.001)
  }
}

expect Plan(1).nearest_open(vec2(3, 4)) == vec2(3, 4)
