fn column() -> List<Neighbor> {
  List.filled_by(48, k => Neighbor { at: Vec2.zero(), height: F32(k) * 1.5, stance: :climbing })
}

test "however a tower falls, everybody laughs and is back on their feet in ten seconds" {
  var people = column(), laughed = Set<Int>()
  collapse(edit people, Style.all[each(0..5)], each(Vec2.zero(), vec2(-3, 4)))
  for _ in 0..10 * square.ticks_per_second {
    step(edit people)
    for who, person in people {
      if person.stance == :laughing { laughed.add(who) }
    }
  }

  expect laughed.size == 48
  expect people.all(person => person.stance == :standing and person.height == 0)
}

test "a fan spreads out the way that the tower was shoved, and the highest go farthest" {
  var people = column()
  collapse(edit people, :fan, vec2(-7, 0))
  for _ in 0..10 * square.ticks_per_second { step(edit people) }
  expect people.all(person => person.at.x < 0)
  expect people.any(person => person.at.y > 15) and people.any(person => person.at.y < -15)
  expect people[47].at.length() > 2 * people[0].at.length()
}

test "a fast skid bowls a bystander over, and a slow one doesn't" {
  (speed, stance) = each((F32(20), neighbor.Stance.sliding), (F32(5), neighbor.Stance.standing))
  skidder = Neighbor { at: vec2(20, 0), velocity: vec2(speed, 0), stance: :sliding }
  var people = [skidder, Neighbor { at: vec2(20.5, 0) }]
  bowl_over(edit people, 0, 1)
  expect people[1].stance == stance
}
