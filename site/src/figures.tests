test "a figure comes out as it was packed" {
  figure = Figure {
    who: 19_999,
    shirt: 7,
    pose: Pose.all[each(0..6)],
    feet: vec2(1, 2),
    motion: vec2(3, 4),
    ground_y: 5,
    seconds: 6,
    grime: 0.5,
  }

  expect unpack(figure.pack(), 0) == figure
}

test "everybody is lined up once, from back to front, where they stand" {
  today = Day(1)
  lineup = Cast(today).line_up(today)
  everybody = List.filled_by(20_000, k => unpack(lineup.numbers, k))
  expect Set.of(everybody.map(figure => figure.who)).size == 20_000
  for k, figure in everybody {
    expect figure.feet == today.people[figure.who].at * vec2(1, 0.6)
    expect k == 0 or figure.ground_y > everybody[k - 1].ground_y - 0.02
  }
}

test "each stance has its pose, and a slide turns into a skid on the ground" {
  today = Day(1)
  person = Neighbor { at: vec2(5, 5) }
  people = [
    person,
    Neighbor { ..person, stance: :climbing },
    Neighbor { ..person, stance: :sliding, height: 3 },
    Neighbor { ..person, stance: :sliding },
    Neighbor { ..person, stance: :laughing },
  ]
  expect people.map(one => pose_of(one, today))
    == [:upright, :climbing, :falling, :skidding, :laughing]
}
