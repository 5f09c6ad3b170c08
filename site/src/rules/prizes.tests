import shading { vec2 }

test "every pole has three bicycles, three kettles and three sacks of rice" (seed: u32) {
  for kind in [PrizeKind.bicycle, :kettle, :rice] {
    expect hang(seed).count(prize => prize.kind == kind) == 3
  }
}

test "a prize goes along a row of people, and has to be carried across a gap" {
  var people = [20, 21.5, 23, 30].map(x => Neighbor { at: vec2(F32(x), 0) })
  var prizes = [Prize { kind: :kettle, holder: 0 }], holders = List<Size?>()
  for turn in 0..4 {
    pass_along(edit prizes, edit people, turn * ticks_between_passes)
    holders.push(prizes[0].holder)
  }

  expect holders == [1, 2, 2, 2]
  expect people[2].velocity.x > 0
}
