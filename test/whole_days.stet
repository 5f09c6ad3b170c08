// Plays whole days at full size, which is too slow for an ordinary test, with a referee watching
// every tick. It plays only a few, unless ALL_DAYS is set.
import math { tau }
import parallel
import random { Rng }
import shading { Vec2, direction, vec2 }
import /site/src/rules/auntie { Auntie }
import /site/src/rules/day { Day, Phase, sunset_tick }
import /site/src/rules/kettles
import /site/src/rules/plan { anywhere, is_walled }
import /site/src/rules/square { corner, ticks_per_second }
import ./referee/crossings { Survey }
import ./referee/crush
import ./referee/frame { Frame }
import ./referee/handovers
import ./referee/hints { is_whole_pair }
import ./referee/laughter
import ./referee/shoulders
import ./referee/smears

// The careless player brings people in from the left, and never leads anybody out. The wild one
// scribbles, and may win or lose. The straight one repeats a line through the pole, and the aimless
// one sweeps toward the middle without looking at the streets. The asking one only asks for hints.
type Player = auntie | careless | wild | straight(way: Vec2) | aimless | asking
data Trial { seed: u32, player: Player, expected: Phase? = none }

// `problem` is what went wrong, if anything did.
data Verdict { problem: Text?, phase: Phase, ended_at: Int? }

// When Auntie wins if she's left to herself. Nearly any change to how a day goes would move these.
table winning_tick(seed: u32) -> Int? {
  1    => 7728
  2    => 7074
  3    => 7648
  4    => 7630
  5    => 7151
  6    => 7271
  7    => 7119
  8    => 7090
  9    => 7092
  10   => 7212
  11   => 7262
  12   => 7190
  else => none
}

fn steer_carelessly(edit day: Day) {
  if day.tick % 450 != 0 { return }
  day.lanes.sweep([vec2(-100, F32(day.tick / 450 % 5 * 25 - 50)), vec2(-3, 0)])
}

// Half of the sweeps end at the pole, and the rest drive people into the walls and the fixtures.
fn steer_wildly(edit day: Day, edit rng: Rng) {
  if rng.below(40) != 0 { return }
  if rng.below(20) == 0 { day.lanes.clear() }
  day.lanes.sweep([
    anywhere(edit rng) * 1.2,
    anywhere(edit rng) * (if rng.below(2) == 0 { 0 } else { 1.2 }),
  ])
}

fn steer_straight(edit day: Day, way: Vec2) {
  if day.tick % (20 * ticks_per_second) != 0 { return }
  day.lanes.sweep([corner * way * -1, corner * way])
}

fn steer_aimlessly(edit day: Day, edit rng: Rng) {
  if day.tick % (2 * ticks_per_second) != 0 { return }
  (turns, area) = rng.float32_pair()
  day.lanes.sweep([anywhere(edit rng), direction(turns * tau) * (area.sqrt() * 30)])
}

fn steer_by_asking(edit day: Day) {
  if day.tick % (16 * ticks_per_second) != 0 { return }
  day.lanes.lay_over(auntie.give_hint(day).arrows())
}

// However messy the square is, Auntie has a whole hint to give.
fn has_whole_hint(day: Day) -> Bool {
  is_whole_pair(auntie.give_hint(day).arrows(), day.plan.walls.stretches)
}

// Steps the day on from the frame that was `seen` last, and returns any rule that this broke.
fn step_with_referee(edit day: Day, edit seen: Frame, survey: Survey) -> Text? {
  day.step()
  before = replace(edit seen, Frame(day))
  foul = shoulders.foul(before, seen)
    else smears.foul(before, seen)
    else laughter.foul(before, seen)
    else handovers.foul(before, seen)
    else survey.foul(before, seen)
    else crush.foul(seen)
  "at tick {day.tick}, {try foul}"
}

// Keeps the drops that each climber had on joining the tower.
fn note_climbers(day: Day, edit brought: Map<Size, Size>) {
  for who, person in day.people {
    if person.stance == :climbing and not brought.has(who) {
      brought[who] = day.grease.on_people[who]
    }
  }
}

fn judge(trial: Trial) -> Verdict {
  var day = Day(trial.seed)
  problem = play(trial, edit day)
  Verdict { problem, phase: day.phase, ended_at: day.ended_at }
}

// Returns what went wrong, if anything did.
fn play(trial: Trial, edit day: Day) -> Text? {
  var marshal = Auntie(), rng = random.new(trial.seed)
  (morning, survey) = (day.grease.on_pole.sum(), Survey(day.plan.walls.stretches))
  var on_pole = morning, seen = Frame(day), brought = Map<Size, Size>()
  while day.phase == :playing {
    match trial.player {
      :auntie => marshal.steer(edit day)
      :careless => steer_carelessly(edit day)
      :wild => steer_wildly(edit day, edit rng)
      :straight(way) => steer_straight(edit day, way)
      :aimless => steer_aimlessly(edit day, edit rng)
      :asking => steer_by_asking(edit day)
    }

    if day.tick % (2 * ticks_per_second) == 0 and not has_whole_hint(day) {
      return "at tick {day.tick}, a hint wouldn't be whole"
    }

    if step_with_referee(edit day, edit seen, survey) is some(foul) { return foul }
    if trial.player == :auntie and day.lanes.arrows.any(arrow => arrow.is_broken) {
      return "Auntie swept across a wall"
    }

    if day.falls.last() is some(fall) and fall.tick == day.tick {
      before = replace(edit on_pole, day.grease.on_pole.sum())
      gain = brought.map((who, drops) => day.grease.on_people[who] - drops).sum()
      brought.clear()
      if fall.style != :pancake and on_pole >= before { return "a slide wiped nothing" }
      if fall.style != :pancake and gain <= 0 { return "a slide left its climbers no filthier" }
    }

    note_climbers(day, edit brought)
  }

  if trial.expected is some(phase) and day.phase != phase { return "the day was {day.phase.name}" }
  if trial.player == :auntie and winning_tick(trial.seed) is some(tick) and day.tick != tick {
    return "Auntie used to win at tick {tick}"
  }

  // A player could make the same sweeps.
  spare = (sunset_tick - day.tick).ceil_div(ticks_per_second)
  if trial.player == :auntie and is_walled(trial.seed) and kettles.earned(trial.seed, spare) < 3 {
    return "Auntie's sweeps don't reach the higher mark"
  }

  var has_gone_out = List.filled(day.prizes.size, day.phase != :won or not is_walled(trial.seed))
  for _ in 0..40 * ticks_per_second {
    if trial.player == :wild { steer_wildly(edit day, edit rng) }
    if step_with_referee(edit day, edit seen, survey) is some(foul) { return foul }
    for k, prize in day.prizes {
      at = day.people[prize.holder else continue].at
      if (at / day.plan.walls.yard).max_abs_component() > 1.1 { has_gone_out[k] = true }
    }
  }

  if has_gone_out.has(false) { return "a prize never left the yard" }
  check_evening(day, morning)
}

fn check_evening(day: Day, morning: Int) -> Text? {
  evening = day.grease.on_pole.sum() + day.grease.on_people.sum() + day.grease.on_ground.sum()
  if evening != morning { return "{morning} drops became {evening}" }
  if day.people.any(person => person.stance != :standing) { return "somebody never got up" }
  if day.prizes.any(prize => (prize.holder is none) == (day.phase == :won)) {
    return "a prize is in the wrong place"
  }

  // In a walled square they've been seen to go out, and the streets may lead back past the pole.
  if is_walled(day.seed) { return none }
  if day.prizes.any(prize => prize.holder is some(who) and day.people[who].at.length() < 17) {
    return "a prize never left the clearing"
  }

  none
}

const few_trials: List<Trial> = [
  Trial { seed: 9, player: :wild },
  Trial { seed: 1, player: :auntie, expected: :won },
  Trial { seed: 10, player: :auntie, expected: :won },
]

fn all_trials() -> List<Trial> {
  var trials = List<Trial>()
  for seed in List.filled_by(40, k => u32(k + 1)) + [1000, u32.max_value()] {
    trials.push(Trial { seed, player: :auntie, expected: :won })
    if seed <= 2 {
      trials.push(Trial { seed, player: :careless, expected: :lost })
    }

    if seed % 5 == 2 { trials.push(Trial { seed, player: :wild }) }
    if seed is 1 | 9..=12 { trials.push(Trial { seed, player: :asking, expected: :won }) }
    if seed is not 5..=12 { continue }
    trials.push(Trial { seed, player: :aimless })
    for way in [vec2(-1, 0), vec2(1, 0), vec2(0, -1), vec2(0, 1)] {
      trials.push(Trial { seed, player: :straight(way), expected: :lost })
    }
  }

  trials
}

fn describe(player: Player) -> Text {
  match player {
    :auntie => "Auntie"
    :careless => "careless"
    :wild => "wild"
    :straight(way) => "straight toward ({way.x}, {way.y})"
    :aimless => "aimless"
    :asking => "asking"
  }
}

fn main() -> u8 {
  trials = if Env.get("ALL_DAYS") is none { few_trials } else { all_trials() }
  verdicts = parallel.map(trials, trial => judge(trial))
  var aimless_wins = 0
  for k, trial in trials {
    verdict = verdicts[k]
    ending = "{verdict.phase.name} at tick {verdict.ended_at else 0}"
    Console.print(
      "square {trial.seed}, {describe(trial.player)}, {ending}: {verdict.problem else "ok"}"
    )
    if trial.player == :aimless and verdict.phase == :won { aimless_wins += 1 }
  }

  if aimless_wins > 2 {
    Console.print("The aimless player won {aimless_wins} squares.")
  }

  if aimless_wins <= 2 and verdicts.all(verdict => verdict.problem is none) { 0 } else { 1 }
}
