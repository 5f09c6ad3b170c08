fn person(x: F32, height: F32 = 0) -> Neighbor { Neighbor { at: vec2(x, 0), height } }

// The first of two people is greasy, and so is the pole.
fn pair(greasy: Neighbor, clean: Neighbor) -> Frame {
  Frame {
    people: [greasy, clean],
    on_pole: List.filled(48, 900),
    on_people: [900, 0],
    on_ground: List.filled(tile_count, 0),
  }
}

fn judge_brush(clean: Neighbor) -> Text? {
  before = pair(person(5), clean)
  foul(before, Frame { ..before, on_people: [899, 1] })
}

test judge_brush {
  person(5.6)            => none
  person(5, height: 1.5) => none
  person(5.7)            => "nothing touched neighbor 0"
  person(5, height: 2)   => "nothing touched neighbor 0"
}

fn judge_wipe(clean: Neighbor) -> Text? {
  before = pair(person(50), clean)
  var after = Frame { ..before, on_people: [900, 900] }
  after.on_pole[2] = 0
  foul(before, after)
}

test judge_wipe {
  person(1, height: 3)   => none
  person(1.4, height: 3) => "nobody touched level 2"
  person(1, height: 1.5) => "nobody touched level 2"
}

fn judge_drip(greasy: Neighbor) -> Text? {
  before = pair(greasy, person(50))
  var after = Frame { ..before, on_people: [899, 0] }
  after.on_ground[65 * 220 + 115] = 1
  foul(before, after)
}

test judge_drip {
  person(5.5)            => none
  person(6.1)            => "nobody trod on tile 14415"
  person(5.5, height: 1) => "nobody trod on tile 14415"
}

test "grease may cross a tile by way of a puddle, but not without one" {
  puddle = each(0, 200)
  var before = pair(person(5.1), person(5.9))
  before.on_ground[65 * 220 + 115] = puddle
  expect (foul(before, Frame { ..before, on_people: [899, 1] }) is none) == (puddle > 0)
}
