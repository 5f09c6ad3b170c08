// Plays whole days at full size, which is too slow for an ordinary test, with a referee watching
// every tick. It plays only a few, unless ALL_DAYS is set.
import parallel
import shading { vec2 }
import /site/src/rules/day { Day, Phase, sunset_tick }
import /site/src/rules/kettles
import /site/src/rules/plan { is_walled }
import /site/src/rules/square { ticks_per_second }
import ./players { Player, Steering }
import ./referee/referee { Referee }

// The referee stays for this long after a day is won or lost.
const evening_ticks = 40 * ticks_per_second

// A day to play, and what's expected of it besides keeping the referee's rules.
data Trial {
  seed: u32,
  player: Player,
  ending: Phase? = none,
  ends_at: Int? = none,
  earns: Int? = none,
  may_break_lanes: Bool = true,
}

// `problem` is what went wrong, if anything did.
data Verdict { problem: Text?, phase: Phase, ended_at: Int? }

// A player could make the same sweeps as Auntie, so her days show that a walled square's higher
// mark can be reached.
fn aunties_trial(seed: u32) -> Trial {
  Trial {
    seed,
    player: :auntie,
    ending: :won,
    ends_at: winning_tick(seed),
    earns: if is_walled(seed) { 3 } else { none },
    may_break_lanes: false,
  }
}

// When Auntie wins if she's left to herself. Nearly any change to how a day goes would move these.
table winning_tick(seed: u32) -> Int? {
  1    => 7728
  2    => 7074
  3    => 7648
  4    => 7630
  5    => 7151
  6    => 7271
  7    => 7119
  8    => 7090
  9    => 7092
  10   => 7212
  11   => 7262
  12   => 7190
  else => none
}

fn judge(trial: Trial) -> Verdict {
  var day = Day(trial.seed)
  problem = play(trial, edit day) else check_ending(trial, day)
  Verdict { problem, phase: day.phase, ended_at: day.ended_at }
}

// Plays the day and its evening, and stops at the first foul.
fn play(trial: Trial, edit day: Day) -> Text? {
  var steering = Steering(trial.player, trial.seed), referee = Referee(day)
  while day.tick < (day.ended_at else day.tick) + evening_ticks {
    steering.steer(edit day)
    foul = referee.step(edit day) else check_lanes(trial, day) else continue
    return "at tick {day.tick}, {foul}"
  }

  referee.sum_up(day.phase == :won)
}

fn check_lanes(trial: Trial, day: Day) -> Text? {
  if trial.may_break_lanes or not day.lanes.arrows.any(arrow => arrow.is_broken) { return none }
  "a lane was swept across a wall"
}

fn check_ending(trial: Trial, day: Day) -> Text? {
  ended_at = day.ended_at else panic("The day was played to its end.")
  spare = (sunset_tick - ended_at).ceil_div(ticks_per_second)
  if trial.ending is some(phase) and day.phase != phase { return "it should be {phase.name}" }
  if trial.ends_at is some(tick) and ended_at != tick { return "it should end at tick {tick}" }
  if trial.earns is some(count) and kettles.earned(trial.seed, spare) != count {
    return "it should be in time for {count} kettles"
  }

  none
}

const few_trials: List<Trial> = [
  Trial { seed: 9, player: :wild },
  aunties_trial(1),
  aunties_trial(10),
]

fn all_trials() -> List<Trial> {
  var trials = List<Trial>()
  for seed in List.filled_by(40, k => u32(k + 1)) + [1000, u32.max_value()] {
    trials.push(aunties_trial(seed))
    if seed <= 2 {
      trials.push(Trial { seed, player: :careless, ending: :lost })
    }

    if seed % 5 == 2 { trials.push(Trial { seed, player: :wild }) }
    if seed is 1 | 9..=12 { trials.push(Trial { seed, player: :asking, ending: :won }) }
    if seed is not 5..=12 { continue }
    trials.push(Trial { seed, player: :aimless })
    for way in [vec2(-1, 0), vec2(1, 0), vec2(0, -1), vec2(0, 1)] {
      trials.push(Trial { seed, player: :straight(way), ending: :lost })
    }
  }

  trials
}

fn main() -> u8 {
  trials = if Env.get("ALL_DAYS") is none { few_trials } else { all_trials() }
  verdicts = parallel.map(trials, trial => judge(trial))
  var aimless_wins = 0
  for k, trial in trials {
    verdict = verdicts[k]
    ending = "{verdict.phase.name} at tick {verdict.ended_at else 0}"
    Console.print(
      "square {trial.seed}, {trial.player.title()}, {ending}: {verdict.problem else "ok"}"
    )
    if trial.player == :aimless and verdict.phase == :won { aimless_wins += 1 }
  }

  if aimless_wins > 2 {
    Console.print("The aimless player won {aimless_wins} squares.")
  }

  if aimless_wins <= 2 and verdicts.all(verdict => verdict.problem is none) { 0 } else { 1 }
}
