import ./huddle { Huddle }
import ./lanes { swept }

fn after_walking(take huddle: Huddle, sweeps: [List<Vec2>], seconds: Int) -> Huddle {
  for places in sweeps { huddle.lanes.sweep(places) }
  for _ in 0..seconds * square.ticks_per_second { huddle.step() }
  huddle
}

test "twenty thousand gather, clear of the pole and the fixtures" {
  seed = u32(each(1..9))
  plan = Plan(seed)
  people = gather(plan, seed)
  expect people.size == 20_000
  expect people.all(
    person => person.at.length() >= 17 and plan.nearest_open(person.at) == person.at
  )
}

test "any square has room for everybody, each on a tile of their own" (seed: u32) {
  set_time_limit(120s)
  people = gather(Plan(seed), seed)
  expect Set.of(people.map(person => square.tile_at(person.at))).size == 20_000
}

test "a lane that stops short still gets people to the pole, and leaves the others alone" {
  people = [Neighbor { at: vec2(-40, 3) }, Neighbor { at: vec2(-40, 10) }]
  walked = after_walking(Huddle(people), [[vec2(-50, 0), vec2(-22, 0)]], 7).people
  expect walked[0].at.length() < 2
  expect walked[1].at == vec2(-40, 10)
}

test "a greasy failure goes back for another try, unless there's a way out" {
  failure = Huddle([Neighbor { at: vec2(12, 12), is_keen: true }], greasy: 1)
  unled = after_walking(failure, [], 7).people
  expect unled[0].at.length() < 2
  led = after_walking(failure, [[vec2(10, 0), vec2(60, 0)]], 7).people
  expect led[0].at.x > 45 and not led[0].is_keen
}

test "a greasy runner smears those in the way, and nobody else" {
  runner = Neighbor { at: vec2(-20, 0), is_keen: true }
  people = [runner, Neighbor { at: vec2(-15, 0.1) }, Neighbor { at: vec2(-15, 2) }]
  grease = after_walking(Huddle(people, greasy: 1), [], 2).grease
  expect grease.is_greasy(1) and grease.on_people[2] == 0
}

test "two people on the same spot step apart" {
  walked = after_walking(Huddle(List.filled(2, Neighbor { at: vec2(20, 0) })), [], 1).people
  expect (walked[0].at - walked[1].at).length() > 0.9
}

test "onlookers drift into a gap in the crowd, and out of the clearing" {
  people = gather(Plan(1), 1)
  var drift = Drift(people)
  drift.update(people.filter(person => not (40 < person.at.x < 60)), 0)
  expect drift.velocity_at(vec2(38, 0)).x > 1 and drift.velocity_at(vec2(62, 0)).x < -1
  expect drift.velocity_at(vec2(0, 9)).y > 2
}

test "people who can't get to the pole queue for it, and aren't crushed together" {
  people =
    List.filled_by(400, k => Neighbor { at: vec2(F32(k % 20), F32(k / 20)) - 9.5, is_keen: true })
  walked = after_walking(Huddle(people), [], 8).people
  expect walked.count(person => person.at.length() < 4) < 200
}

test "a clean shirt steps out of an exit, and doesn't follow it" {
  huddle = Huddle([Neighbor { at: vec2(30, 1) }])
  walked = after_walking(huddle, [[vec2(10, 0), vec2(60, 0)]], 4).people
  expect walked[0].at.x == 30 and walked[0].at.y > 4
}

test "a bystander who's bowled over skids, laughs for a while and gets up" {
  skidder = Neighbor { at: vec2(0, 20), velocity: vec2(30, 0), stance: :sliding }
  var huddle = Huddle([skidder, Neighbor { at: vec2(3, 20.2), seconds_in_stance: 60 }])
  var stances: List<neighbor.Stance> = [:standing], laughing_ticks = 0
  for _ in 0..6 * square.ticks_per_second {
    huddle.step()
    stance = huddle.people[1].stance
    if stances.last() != stance { stances.push(stance) }
    if stance == :laughing { laughing_ticks += 1 }
  }

  expect stances == [:standing, :sliding, :laughing, :standing]
  expect laughing_ticks >= 2 * square.ticks_per_second and huddle.people[1].at.x > 8
}

test "two people on either side of a gateway's corner don't smear or bowl each other over" {
  plan = Plan(5)
  jamb = plan.walls.gateways[0].from
  corner = jamb + vec2(-1, (plan.walls.gateways[0].to - jamb).normalize_or_zero().y)
  (outward, distance) = (corner - jamb, F32(each(0, 3)))
  var people = [vec2(0.05, -0.3), vec2(-0.3, 0.05)].map(offset => Neighbor {
    at: corner + (offset + distance) * outward,
  })

  (people[0].stance, people[0].velocity) = (:sliding, vec2(20, 0))
  var grease = Grease(List.filled(square.level_count, 30_000), 2)
  _ = grease.wipe([Neighbor { at: vec2(1, 0) }], 0)
  jostle(edit people, edit grease, plan, people.map(person => person.at))
  expect (grease.on_people[1] > 0) == (distance > 0)
  expect (people[1].stance == :sliding) == (distance > 0)
}

// No. 5's yard has a wall along its front, from y = 24 to 26, with no gateway.
test "the greasy don't make for an exit behind a wall, but go back to the pole" {
  failure = Neighbor { at: vec2(20, 22), is_keen: true }
  lanes = swept([[vec2(-20, 5), vec2(-20, 30), vec2(20, 30)]], Plan(5).walls)
  exits = lanes.exits().filter(exit => exit.y > 26)
  expect exit_in_sight(failure.at, exits, Walls.open()) is not none
  var person = copy failure
  expect choose_way(edit person, true, Lanes(), exits, Plan(5).walls)
    == (failure.at * -1).normalize()
}

test "somebody who's keen gives up once a wall hides the pole" {
  huddle = Huddle([Neighbor { at: vec2(5, 30), is_keen: true }], seed: 5)
  walked = after_walking(huddle, [], 1).people
  expect walked[0].at == vec2(5, 30) and not walked[0].is_keen
}

test "a crush against a wall stirs nobody on its other side" {
  plan = Plan(5)
  people = gather(plan, 5)
  var calm = Drift(people, plan.walls), crushed = Drift(people, plan.walls)
  calm.update(people, 0)
  crushed.update(people + List.filled(200, Neighbor { at: vec2(2, 27) }), 0)
  expect crushed.velocity_at(vec2(2, 32)) != calm.velocity_at(vec2(2, 32))
  for x in -10..10 {
    expect crushed.velocity_at(vec2(F32(x), 23.9)) == calm.velocity_at(vec2(F32(x), 23.9))
  }
}

test "a lane drives a greasy crowd at a wall for a minute, and the other side stays spotless" {
  set_time_limit(240s)

  // The wall is from y = 24 to 26. The first 300 are soaked, and the next 30 line its inner side.
  soaked = List.filled_by(300, k => Neighbor { at: vec2(F32(k % 20) / 2 - 5, 27 + F32(k / 20)) })
  spotless = List.filled_by(30, k => Neighbor { at: vec2(F32(k - 15), 23.99) })
  var huddle = Huddle(soaked + spotless, seed: 5, greasy: 300, drops: grease.armful)
  for tick in 0..60 * square.ticks_per_second {
    if tick % (20 * square.ticks_per_second) == 0 {
      huddle.lanes.sweep([vec2(0, 43), vec2(0, 24.5)])
    }

    huddle.step()
    expect huddle.people[..300].all(person => person.at.y > 25.9)
  }

  expect huddle.people[..300].count(person => person.at.y < 27) > 10
  expect huddle.people[300..].all(person => person.at.y == 23.99)
  expect huddle.grease.on_people[300..].sum() == 0 and huddle.grease.on_ground.sum() > 0
  expect huddle.grease.on_ground[..square.tile_at(vec2(-110, 26))].sum() == 0
  expect huddle.lanes.arrows.any(arrow => arrow.is_broken)
}
