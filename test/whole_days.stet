// Plays whole days at full size, which is too slow for an ordinary test, with a referee watching
// every tick. It plays only a few, unless ALL_DAYS is set.
import math { tau }
import parallel
import random { Rng }
import shading { Vec2, direction, vec2 }
import /site/src/rules/auntie { Auntie }
import /site/src/rules/day { Day, Phase, sunset_tick }
import /site/src/rules/kettles
import /site/src/rules/plan { anywhere, is_walled }
import /site/src/rules/square { corner, ticks_per_second }
import ./referee/referee { Referee }

// The careless player brings people in from the left, and never leads anybody out. The wild one
// scribbles, and may win or lose. The straight one repeats a line through the pole, and the aimless
// one sweeps toward the middle without looking at the streets. The asking one only asks for hints.
type Player = auntie | careless | wild | straight(way: Vec2) | aimless | asking
data Trial { seed: u32, player: Player, expected: Phase? = none }

// `problem` is what went wrong, if anything did.
data Verdict { problem: Text?, phase: Phase, ended_at: Int? }

// When Auntie wins if she's left to herself. Nearly any change to how a day goes would move these.
table winning_tick(seed: u32) -> Int? {
  1    => 7728
  2    => 7074
  3    => 7648
  4    => 7630
  5    => 7151
  6    => 7271
  7    => 7119
  8    => 7090
  9    => 7092
  10   => 7212
  11   => 7262
  12   => 7190
  else => none
}

fn steer_carelessly(edit day: Day) {
  if day.tick % 450 != 0 { return }
  day.lanes.sweep([vec2(-100, F32(day.tick / 450 % 5 * 25 - 50)), vec2(-3, 0)])
}

// Half of the sweeps end at the pole, and the rest drive people into the walls and the fixtures.
fn steer_wildly(edit day: Day, edit rng: Rng) {
  if rng.below(40) != 0 { return }
  if rng.below(20) == 0 { day.lanes.clear() }
  day.lanes.sweep([
    anywhere(edit rng) * 1.2,
    anywhere(edit rng) * (if rng.below(2) == 0 { 0 } else { 1.2 }),
  ])
}

fn steer_straight(edit day: Day, way: Vec2) {
  if day.tick % (20 * ticks_per_second) != 0 { return }
  day.lanes.sweep([corner * way * -1, corner * way])
}

fn steer_aimlessly(edit day: Day, edit rng: Rng) {
  if day.tick % (2 * ticks_per_second) != 0 { return }
  (turns, area) = rng.float32_pair()
  day.lanes.sweep([anywhere(edit rng), direction(turns * tau) * (area.sqrt() * 30)])
}

fn steer_by_asking(edit day: Day) {
  if day.tick % (16 * ticks_per_second) != 0 { return }
  day.lanes.lay_over(auntie.give_hint(day).arrows())
}

fn judge(trial: Trial) -> Verdict {
  var day = Day(trial.seed)
  problem = play(trial, edit day)
  Verdict { problem, phase: day.phase, ended_at: day.ended_at }
}

// Returns what went wrong, if anything did.
fn play(trial: Trial, edit day: Day) -> Text? {
  var marshal = Auntie(), rng = random.new(trial.seed), referee = Referee(day)
  while day.phase == :playing {
    match trial.player {
      :auntie => marshal.steer(edit day)
      :careless => steer_carelessly(edit day)
      :wild => steer_wildly(edit day, edit rng)
      :straight(way) => steer_straight(edit day, way)
      :aimless => steer_aimlessly(edit day, edit rng)
      :asking => steer_by_asking(edit day)
    }

    if referee.step(edit day) is some(foul) { return "at tick {day.tick}, {foul}" }
    if trial.player == :auntie and day.lanes.arrows.any(arrow => arrow.is_broken) {
      return "Auntie swept across a wall"
    }
  }

  if trial.expected is some(phase) and day.phase != phase { return "the day was {day.phase.name}" }
  if trial.player == :auntie and winning_tick(trial.seed) is some(tick) and day.tick != tick {
    return "Auntie used to win at tick {tick}"
  }

  // A player could make the same sweeps.
  spare = (sunset_tick - day.tick).ceil_div(ticks_per_second)
  if trial.player == :auntie and is_walled(trial.seed) and kettles.earned(trial.seed, spare) < 3 {
    return "Auntie's sweeps don't reach the higher mark"
  }

  for _ in 0..40 * ticks_per_second {
    if trial.player == :wild { steer_wildly(edit day, edit rng) }
    if referee.step(edit day) is some(foul) { return "at tick {day.tick}, {foul}" }
  }

  referee.sum_up(day.phase == :won)
}

const few_trials: List<Trial> = [
  Trial { seed: 9, player: :wild },
  Trial { seed: 1, player: :auntie, expected: :won },
  Trial { seed: 10, player: :auntie, expected: :won },
]

fn all_trials() -> List<Trial> {
  var trials = List<Trial>()
  for seed in List.filled_by(40, k => u32(k + 1)) + [1000, u32.max_value()] {
    trials.push(Trial { seed, player: :auntie, expected: :won })
    if seed <= 2 {
      trials.push(Trial { seed, player: :careless, expected: :lost })
    }

    if seed % 5 == 2 { trials.push(Trial { seed, player: :wild }) }
    if seed is 1 | 9..=12 { trials.push(Trial { seed, player: :asking, expected: :won }) }
    if seed is not 5..=12 { continue }
    trials.push(Trial { seed, player: :aimless })
    for way in [vec2(-1, 0), vec2(1, 0), vec2(0, -1), vec2(0, 1)] {
      trials.push(Trial { seed, player: :straight(way), expected: :lost })
    }
  }

  trials
}

fn describe(player: Player) -> Text {
  match player {
    :auntie => "Auntie"
    :careless => "careless"
    :wild => "wild"
    :straight(way) => "straight toward ({way.x}, {way.y})"
    :aimless => "aimless"
    :asking => "asking"
  }
}

fn main() -> u8 {
  trials = if Env.get("ALL_DAYS") is none { few_trials } else { all_trials() }
  verdicts = parallel.map(trials, trial => judge(trial))
  var aimless_wins = 0
  for k, trial in trials {
    verdict = verdicts[k]
    ending = "{verdict.phase.name} at tick {verdict.ended_at else 0}"
    Console.print(
      "square {trial.seed}, {describe(trial.player)}, {ending}: {verdict.problem else "ok"}"
    )
    if trial.player == :aimless and verdict.phase == :won { aimless_wins += 1 }
  }

  if aimless_wins > 2 {
    Console.print("The aimless player won {aimless_wins} squares.")
  }

  if aimless_wins <= 2 and verdicts.all(verdict => verdict.problem is none) { 0 } else { 1 }
}
