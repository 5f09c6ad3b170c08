data Trial { attempt: Attempt, people: List<Neighbor>, grease: Grease }

// Keen people stand around a pole that's greased from `bare_levels` up.
fn Trial.new(count: Size, bare_levels: Int, are_greasy: Bool = false) -> Trial {
  people = List.filled_by(count, k => Neighbor { at: direction(F32(k)), is_keen: true })
  var coat: List<Size> = List.filled_by(48, level => if level < bare_levels { 0 } else { 50_000 })
  if are_greasy { coat[0] = count * grease.armful }
  var grease = Grease(coat, count)
  for who in 0..count { _ = grease.wipe(people, who) }
  Trial { attempt: Attempt(), people, grease }
}

fn Trial.run(edit self) -> Outcome? {
  for _ in 0..20 * square.ticks_per_second {
    if @attempt.step(edit @people, edit @grease) is some(outcome) { return outcome }
  }

  none
}

test "a clean tower wipes four levels before it slides" {
  var trial = Trial(600, 20)
  expect trial.run() == :slide
  expect trial.grease.lowest_on_pole() == 24
}

test "a greasy tower flops before it gets to the grease" {
  var trial = Trial(600, 20, are_greasy: true)
  expect trial.run() == :flop
  expect trial.attempt.tower.top() == 10 and trial.grease.lowest_on_pole() == 20
}

test "a tower that's short of people stands and waits" {
  var trial = Trial(55, 20)
  expect trial.run() is none
  expect trial.people.count(person => person.height == 0) == 10
  expect trial.people.count(person => person.height == 13.5) == 1
}

test "it takes 1,176 people to get to the top of a clean pole" {
  var enough = Trial(1176, 48), one_short = Trial(1175, 48)
  expect enough.run() == :summit
  expect one_short.run() is none
}

test "a tall tower that's about to slide still has everybody touching somebody below" {
  set_time_limit(120s)
  var trial = Trial(1176, 43)

  // They arrive one at a time, so the tower has a while to sway.
  for edit person in trial.people { person.is_keen = false }
  for tick in 0..1300 {
    if tick < 1176 { trial.people[tick].is_keen = true }
    outcome = trial.attempt.step(edit trial.people, edit trial.grease)
    if trial.attempt.wobble() < 0.7 { continue }
    expect trial.people.all(
      person => person.height == 0
        or trial.people.any(other => other.height < person.height and other.touches(person))
    )
    if outcome is not none { return }
  }
}
