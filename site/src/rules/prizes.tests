import shading { vec2 }
import ./walls { one_wall }

test "every pole has three bicycles, three kettles and three sacks of rice" (seed: u32) {
  for kind in [PrizeKind.bicycle, :kettle, :rice] {
    expect hang(seed).count(prize => prize.kind == kind) == 3
  }
}

test "a prize goes along a row of people, and has to be carried across a gap" {
  var people = [20, 21.5, 23, 30].map(x => Neighbor { at: vec2(F32(x), 0) })
  var prizes = [Prize { kind: :kettle, holder: 0 }], holders = List<Size?>()
  for turn in 0..4 {
    pass_along(edit prizes, edit people, turn * ticks_between_passes, Walls.open())
    holders.push(prizes[0].holder)
  }

  expect holders == [1, 2, 2, 2]
  expect people[2].velocity.x > 0
}

test "a prize isn't handed across the corner of a wall" {
  people = [vec2(28.9, 10), vec2(30, 11.1)].map(at => Neighbor { at })
  expect next_holder(people, 0, vec2(60, 15), Walls.open()) == 1
  expect next_holder(people, 0, vec2(60, 15), one_wall()) == 0
}

test "a prize goes out by the gateway" {
  walls = one_wall()
  var people = List
    .filled_by(square.tile_count, tile => Neighbor { at: square.center_of(tile) })
    .filter(person => person.at.y.abs() < 25 and person.at.x > 0 and not walls.stand_on(person.at))
  var prizes = [Prize { kind: :kettle, holder: 0 }], at = copy people[0].at
  for turn in 0..60 {
    pass_along(edit prizes, edit people, turn * ticks_between_passes, walls)
    from = replace(edit at, people[prizes[0].holder else panic("It was dropped.")].at)
    expect not walls.hide(from, at)
  }

  expect at.x > 50
}
