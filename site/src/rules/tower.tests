import ./square { Level }

fn tower_of(people: Int) -> Tower {
  var tower = Tower()
  for who in 0..people { tower.join(who) }
  tower
}

fn settled_top(people: Int, ceiling: Size = 99) -> Size {
  var tower = tower_of(people)
  for _ in 0..60 { tower.climb(ceiling, (_, _) => true) }
  tower.top()
}

expect settled_top(0) == 0
expect settled_top(1) == 0
expect settled_top(3) == 1
expect settled_top(1176) == 47
expect settled_top(1176, ceiling: 9) == 9

test "people_in is just enough people to reach a level" (level: Level) {
  expect settled_top(people_in(level + 1)) == level
  expect settled_top(people_in(level + 2) - 1) == level
}

test "nobody gets past a climber who stays on the ground" {
  // The third ladder is made of neighbors 3, 4 and 5.
  var tower = tower_of(6)
  for _ in 0..10 { tower.climb(99, (climber, _) => climber.who != 4) }
  expect tower.ladders[2].climbers.map(climber => climber.level) == [0, 0, 1]
}
