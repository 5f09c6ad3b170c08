// Plays whole days at full size, which is too slow for an ordinary test, with a referee watching
// every tick. DAYS says how many squares Auntie has to win.
import parallel
import random { Rng }
import shading { vec2 }
import /site/src/rules/auntie { Auntie }
import /site/src/rules/day { Day, Phase }
import /site/src/rules/plan { anywhere }
import /site/src/rules/square { ticks_per_second }
import ./referee/frame { Frame }
import ./referee/handovers
import ./referee/laughter
import ./referee/shoulders
import ./referee/smears

// The careless player brings people in from the left, and never leads anybody out. The wild one
// scribbles, and may win or lose.
type Player = auntie | careless | wild
data Trial { seed: u32, player: Player, expected: Phase? }

fn steer_carelessly(edit day: Day) {
  if day.tick % 450 != 0 { return }
  day.lanes.sweep_to(vec2(-100, F32(day.tick / 450 % 5 * 25 - 50)))
  day.lanes.sweep_to(vec2(-3, 0))
  day.lanes.end_sweep()
}

// Half of the sweeps end at the pole, and the rest drive people into the walls and the fixtures.
fn steer_wildly(edit day: Day, edit rng: Rng) {
  if rng.below(40) != 0 { return }
  if rng.below(20) == 0 { day.lanes.clear() }
  day.lanes.sweep_to(anywhere(edit rng) * 1.2)
  day.lanes.sweep_to(anywhere(edit rng) * (if rng.below(2) == 0 { 0 } else { 1.2 }))
  day.lanes.end_sweep()
}

// Steps the day on from the frame that was `seen` last, and returns any rule that this broke.
fn step_with_referee(edit day: Day, edit seen: Frame) -> Text? {
  day.step()
  before = replace(edit seen, Frame(day))
  foul = shoulders.foul(before, seen)
    else smears.foul(before, seen)
    else laughter.foul(before, seen)
    else handovers.foul(before, seen)
  "at tick {day.tick}, {try foul}"
}

// Keeps the drops that each climber had on joining the tower.
fn note_climbers(day: Day, edit brought: Map<Size, Size>) {
  for who, person in day.people {
    if person.stance == :climbing and not brought.has(who) {
      brought[who] = day.grease.on_people[who]
    }
  }
}

// Returns what went wrong, if anything did.
fn play(trial: Trial) -> Text? {
  var day = Day(trial.seed), marshal = Auntie(), rng = random.new(trial.seed)
  morning = day.grease.on_pole.sum()
  var on_pole = morning, seen = Frame(day), brought = Map<Size, Size>()
  while day.phase == :playing {
    match trial.player {
      :auntie => marshal.steer(edit day)
      :careless => steer_carelessly(edit day)
      :wild => steer_wildly(edit day, edit rng)
    }

    if step_with_referee(edit day, edit seen) is some(foul) { return foul }
    if day.falls.last() is some(fall) and fall.tick == day.tick {
      before = replace(edit on_pole, day.grease.on_pole.sum())
      gain = brought.map((who, drops) => day.grease.on_people[who] - drops).sum()
      brought.clear()
      if fall.style != :pancake and on_pole >= before { return "a slide wiped nothing" }
      if fall.style != :pancake and gain <= 0 { return "a slide left its climbers no filthier" }
    }

    note_climbers(day, edit brought)
  }

  if trial.expected is some(phase) and day.phase != phase { return "the day was {day.phase.name}" }
  for _ in 0..40 * ticks_per_second {
    if trial.player == :wild { steer_wildly(edit day, edit rng) }
    if step_with_referee(edit day, edit seen) is some(foul) { return foul }
  }

  check_evening(day, morning)
}

fn check_evening(day: Day, morning: Int) -> Text? {
  evening = day.grease.on_pole.sum() + day.grease.on_people.sum() + day.grease.on_ground.sum()
  if evening != morning { return "{morning} drops became {evening}" }
  if day.people.any(person => person.stance != :standing) { return "somebody never got up" }
  if day.prizes.any(prize => (prize.holder is none) == (day.phase == :won)) {
    return "a prize is in the wrong place"
  }

  if day.prizes.any(prize => prize.holder is some(who) and day.people[who].at.length() < 17) {
    return "a prize never left the clearing"
  }

  none
}

fn main() -> u8 {
  days = Env.get("DAYS")?.to_int() else 1
  var trials: List<Trial> = [Trial { seed: 1, player: :careless, expected: :lost }]
  for seed in 1..=days {
    trials.push(Trial { seed: u32(seed), player: :auntie, expected: :won })
    if seed % 5 == 2 {
      trials.push(Trial { seed: u32(seed), player: :wild, expected: none })
    }
  }

  problems = parallel.map(trials, trial => play(trial))
  for k, trial in trials {
    Console.print("square {trial.seed}, {trial.player.name}: {problems[k] else "ok"}")
  }

  if problems.all(problem => problem is none) { 0 } else { 1 }
}
