// A few people in a square, for tests that would be too slow with twenty thousand.
import shading { vec2 }
import ./crowd
import ./drift { Drift }
import ./grease { Grease }
import ./lanes { Lanes }
import ./neighbor { Neighbor }
import ./plan { Plan }
import ./square { level_count }
import ./tumble

pub data Huddle { people: List<Neighbor>, grease: Grease, lanes: Lanes, plan: Plan, drift: Drift }

// The first `greasy` of the people have each wiped `drops` off the pole.
pub fn Huddle.new(
  people: [Neighbor],
  seed: u32 = 1,
  greasy: Size = 0,
  drops: Size = 30_000,
) -> Huddle {
  var coat = List.filled(level_count, Size(0))
  coat[0] = greasy * drops
  var grease = Grease(coat, people.size)
  at_the_pole = List.filled(greasy, Neighbor { at: vec2(1, 0) })
  for who in 0..greasy { _ = grease.wipe(at_the_pole, who) }
  plan = Plan(seed)
  Huddle { people, grease, lanes: Lanes(plan.walls), drift: Drift(people, plan.walls), plan }
}

// This is all of `Day.step` that happens on the ground, in the same order, and it leaves out two
// things on purpose. There's no climbing, and so no end to the day. And the drift is never updated,
// so outside the clearing, people only move if something moves them.
pub fn Huddle.step(edit self) {
  starts = @people.map(person => person.at)
  @lanes.step()
  crowd.walk(edit @people, @grease, @lanes, @drift, @plan.walls)
  tumble.step(edit @people)
  crowd.jostle(edit @people, edit @grease, @plan, starts)
}
