import shading { Vec2, vec2 }

// These let other modules' tests skip to the part of a day that they're about.
pub fn moved_to(day: Day, tick: Int) -> Day { Day { ..day, tick } }

pub fn won_at(day: Day, tick: Int) -> Day { Day { ..day, tick, phase: :won, ended_at: tick } }

pub fn gathered_at(day: Day, at: Vec2) -> Day {
  Day { ..day, people: List.filled(day.people.size, Neighbor { at }) }
}

// Somebody's feet are on or above somebody else who's near enough to hold them.
fn is_held_up(people: [Neighbor], who: Size) -> Bool {
  people.any(
    other => 0 < people[who].height - other.height < 2
      and (people[who].at - other.at).length() < 1.3
  )
}

test "one sweep builds a tower on real shoulders, whose slide takes grease off the pole" {
  set_time_limit(120s)
  var day = Day(1), rises = 0
  morning = copy day.grease
  day.lanes.sweep([vec2(-70, 0), vec2(-5, 0)])
  for _ in 0..16 * ticks_per_second {
    before = copy day.people
    day.step()
    for who, person in day.people {
      if person.height > before[who].height {
        expect is_held_up(day.people, who)
        rises += 1
      }
    }
  }

  expect rises > 1000
  expect day.falls.map(fall => fall.style) == [:fan]
  grease = day.grease
  expect grease.on_pole[supply.bare_levels] == 0 and grease.on_ground.sum() > 0
  expect grease.on_people.count(drops => drops >= 100) > 50
  expect grease.on_pole.sum() + grease.on_people.sum() + grease.on_ground.sum()
    == morning.on_pole.sum()
  for who, person in day.people {
    if person.at.length() > 50 { expect grease.on_people[who] == 0 }
  }
}

test "at sunset the day is lost, and the tower comes down" {
  set_time_limit(120s)
  var day = Day { ..Day(1), tick: sunset_tick - 4 * ticks_per_second }
  day.lanes.sweep([vec2(-70, 0), vec2(-5, 0)])
  while day.tick < sunset_tick - 1 { day.step() }
  expect day.phase == :playing and day.people.any(person => person.height > 0)
  for _ in 0..3 * ticks_per_second { day.step() }
  expect day.phase == :lost and day.people.all(person => person.height == 0)
}

test "a clean pole is climbed, and its prizes come down and go out over the crowd" {
  set_time_limit(240s)
  var day = Day { ..Day(1), grease: Grease(List.filled(square.level_count, 0), 20_000) }
  for side in [vec2(-70, 0), vec2(70, 0)] { day.lanes.sweep([side, side / 10]) }
  for _ in 0..45 * ticks_per_second {
    if day.phase == :playing { expect day.prizes.all(prize => prize.holder is none) }
    day.step()
  }

  expect day.phase == :won and day.people.all(person => person.height == 0)
  expect day.prizes.all(prize => prize.holder is some(who) and day.people[who].at.length() > 17)
}

fn is_in_the_yard(day: Day, person: Neighbor) -> Bool {
  (person.at / day.plan.walls.yard).max_abs_component() < 1
}

test "the tallest tower slides into the nearest wall, and gets up laughing on the pole's side" {
  set_time_limit(240s)
  var coat = List.filled(square.level_count, Size(0))
  coat[square.top_level - 1] = 84_000
  var day = Day { ..Day(5), grease: Grease(coat, 20_000) }

  // The whole tower is waiting behind the pole, so that it falls toward the front.
  for k in 0..1176 {
    day.people[k] = Neighbor { at: vec2(F32(k % 42) / 2 - 10, F32(k / 42) / -2 - 2), is_keen: true }
  }

  // It gets to the top, and slides once the prizes are down.
  while day.tick < 60 * ticks_per_second and day.people[0].stance != :sliding { day.step() }
  expect day.people.count(person => person.stance == :sliding) == 1176
  was_inside = day.people.map(person => is_in_the_yard(day, person))
  var met_the_wall = Set<Int>(), laughed = Set<Int>()
  for _ in 0..9 * ticks_per_second {
    day.step()
    for who, person in day.people {
      is_by_the_wall = person.at.x.abs() < 20 and 23.5 < person.at.y < 35
      if is_by_the_wall { expect (person.at.y < 24.001) == was_inside[who] }
      if is_by_the_wall and person.stance == :sliding {
        expect was_inside[who]
        met_the_wall.add(who)
      }

      if person.stance == :laughing and met_the_wall.has(who) { laughed.add(who) }
    }
  }

  expect met_the_wall.size > 100 and laughed.size == met_the_wall.size
  expect day.people.all(person => person.stance is :standing | :climbing)
  expect day.grease.on_pole.sum() + day.grease.on_people.sum() + day.grease.on_ground.sum()
    == 84_000
}
