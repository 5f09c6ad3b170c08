import shading { vec2 }

test "finds the same close pairs as trying every pair" (spots: List<(u8, u8)>) {
  origin = each(vec2(-110, -65), vec2(-2, -2), vec2(106, 61), vec2(-110, 61))
  people = spots.map(((x, y)) => Neighbor { at: origin + vec2(F32(x), F32(y)) / 64 })
  var expected = List<(Int, Int)>(), found = List<(Int, Int)>()
  for one in 0..people.size {
    for other in one + 1..people.size {
      if (people[one].at - people[other].at).length() < 1 { expected.push((one, other)) }
    }
  }

  Nearby(people).each_pair((one, other) => {
    if (people[one].at - people[other].at).length() < 1 {
      found.push((min(one, other), max(one, other)))
    }
  })

  expect found.sorted() == expected
}
