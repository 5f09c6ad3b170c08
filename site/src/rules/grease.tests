import shading { vec2 }

fn person(x: F32, height: F32 = 0) -> Neighbor { Neighbor { at: vec2(x, 0), height } }

// The first of two people has just wiped 12,000 drops off the foot of the pole.
fn after_one_wipe() -> Grease {
  var grease = Grease(List.filled(level_count, 12_000), 2)
  _ = grease.wipe([person(1)], 0)
  grease
}

test "a clean shirt wipes the level that it has reached, and a greasy one only dabs" {
  var grease = Grease(List.filled(level_count, 12_000), 1)
  expect grease.wipe([person(1, height: 3.2)], 0) == 12_000
  expect grease.wipe([person(1, height: 0)], 0) == 200
  expect grease.on_pole[..4] == [11_800, 12_000, 0, 12_000]
  expect grease.on_people == [12_200]
}

test "nobody wipes the pole from farther than an arm's length" {
  var grease = Grease(List.filled(level_count, 12_000), 1)
  expect grease.wipe([person(1.4)], 0) == 0
}

test "grease passes to someone alongside or underneath" {
  var grease = after_one_wipe()
  (one, other) = each((0, 1), (1, 0))
  grease.brush([person(5, height: each(0.0, 1.5)), person(5.5)], one, other)
  expect grease.on_people == [11_800, 200]
}

test "someone who's sliding shares much more" {
  var grease = after_one_wipe()
  grease.brush([Neighbor { ..person(5), stance: :sliding }, person(5.5)], 0, 1)
  expect grease.on_people == [9600, 2400]
}

test "grease doesn't cross a gap" {
  var grease = after_one_wipe()
  grease.brush([person(5), each(person(5.7), person(4.3), person(5, height: 2))], 0, 1)
  expect grease.on_people == [12_000, 0]
}

test "greasy feet leave a puddle, which smears the next person to tread in it" {
  var grease = after_one_wipe()
  people = [person(5.1), person(5.9)]
  for _ in 0..5 { grease.tread(people, 0) }

  // Each tread moves 1/120 of the difference, which starts at 12,000.
  expect grease.on_ground[tile_at(vec2(5.5, 0.5))] == 100 + 98 + 96 + 95 + 93
  grease.tread(people, 1)
  expect grease.on_people[1] == 4
}

test "a shirt that's only just greasy leaves a handprint, and one that isn't leaves nothing" {
  (drops, passed) = each((99, 0), (229, 8))
  var grease = Grease(List.filled(level_count, drops), 2)
  _ = grease.wipe([person(1)], 0)
  for _ in 0..100 { grease.brush([person(5), person(5.5)], 0, 1) }
  expect grease.on_people == [drops - passed, passed]
}
