import shading { vec2 }
import /site/src/rules/crowd
import /site/src/rules/day { Day, moved_to, sunset_tick }
import /site/src/rules/neighbor { Stance }
import /site/src/rules/tumble

fn person(x: F32, height: F32, stance: Stance = :climbing) -> Neighbor {
  Neighbor { at: vec2(x, 0), height, stance }
}

// Somebody moves, near a climber who's on the ground at the pole.
fn is_allowed(from: Neighbor, to: Neighbor) -> Bool {
  foul(Frame { people: [person(0, 0), from] }, Frame { people: [person(0, 0), to] }) is none
}

test is_allowed {
  person(0.5, 0), person(0.5, 0.4)                   => true
  person(0.5, 1), person(0.5, 1.5, stance: :sliding) => true
  person(0.5, 1.5), person(0.5, 1.9)                 => false
  person(0.5, 1.5), person(0.9, 1.5)                 => false
  person(0.5, 1.5), person(0.7, 1.5)                 => false
  person(0.5, 1), person(0.7, 1.4)                   => false
  person(5, 0), person(5, 0.4, stance: :sliding)     => false
}

test "somebody who's sliding has to keep coming down" {
  (height, is_fair) = each((F32(8.9), true), (F32(9), false), (F32(-1), false))
  expect is_allowed(person(5, 9, stance: :sliding), person(5, height, stance: :sliding)) == is_fair
}

// Somebody runs up to a climber, and joins the tower just as it lets go.
fn may_rise_at_sunset(ends_at: F32) -> Bool {
  before = Frame { people: [person(0, 0), person(0.9, 0, stance: :standing)] }
  after = [person(0, 0, stance: :sliding), person(ends_at, 0.375, stance: :sliding)]
  foul(before, Frame { people: after }) is none
}

test may_rise_at_sunset {
  0.61 => true
  0.7  => false
}

// At sunset the tower lets go after the elbowing, and in a fall it lets go before.
fn after_letting_go(day: Day, is_sunset: Bool) -> Frame {
  var next = if is_sunset { moved_to(day, sunset_tick - 1) } else { day }
  next.step()
  var (people, grease) = (next.people, next.grease)
  if not is_sunset {
    tumble.collapse(edit people, :pancake, vec2(1, 0))
    crowd.jostle(edit people, edit grease, day.plan, next.people.map(person => person.at))
  }

  Frame { people }
}

test "on whichever tick a growing tower lets go, just those with nobody underneath are reported" {
  set_time_limit(240s)
  is_sunset = each(true, false)
  var day = Day(2), newcomers = 0
  day.lanes.sweep([vec2(-70, 0), vec2(-5, 0)])
  for _ in 0..150 {
    (before, after) = (Frame(day), after_letting_go(day, is_sunset))
    expect foul(before, after) is none
    risers = List
      .filled_by(20_000, who => who)
      .filter(who => after.people[who].height > 0 and before.people[who].height == 0)
    newcomers += risers.count(who => before.people[who].stance == :standing)
    for who in risers {
      var faked = copy after
      faked.people[who].at.y += 15
      expect foul(before, faked) == "neighbor {who} has nobody underneath"
    }

    day.step()
  }

  expect newcomers > 0
}
