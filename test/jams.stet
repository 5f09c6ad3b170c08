// Drives the crowd into walls and corners at full size, and then rubs out the lanes. It draws
// only a few jams besides those that are written out, unless ALL_DAYS is set.
import math { tau }
import parallel
import random
import shading { Vec2, direction, vec2 }
import /site/src/rules/day { Day }
import /site/src/rules/plan { Plan, is_walled }
import /site/src/rules/square { corner, tile_at, tile_count, ticks_per_second }
import ./referee/crush

// The sweeps are made every 20 seconds.
data Jam { seed: u32, sweeps: List<List<Vec2>>, seconds: Int }

const two_lanes = Jam {
  seed: 5,
  sweeps: [
    [vec2(-55, -35), vec2(-50, 35), vec2(50, 35), vec2(62, 42)],
    [vec2(-50, -35), vec2(50, -35), vec2(50, 30), vec2(62, 42)],
  ],
  seconds: 160,
}

const jams: List<Jam> = [
  two_lanes,
  Jam { seed: 5, sweeps: [[vec2(-60, 35), vec2(50, 35), vec2(62, 42)]], seconds: 100 },
  Jam { seed: 5, sweeps: [[vec2(-60, 35), vec2(64, 35)]], seconds: 100 },
  Jam { seed: 6, sweeps: [[vec2(-55, -26), vec2(55, 26)]], seconds: 100 },
]

// Lanes from all around close in on a corner of the square, a fixture, or the end of a wall.
fn draw_jam(seed: u32) -> Jam {
  var rng = random.new(seed)
  plan = Plan(seed)
  traps = match rng.below(3) {
    0 => [plan.fixtures[rng.below(plan.fixtures.size)].at]
    1 if is_walled(seed) => plan.walls.stretches.flat_map(wall => [wall.from, wall.to])
    else => [corner, corner * -1, corner * vec2(1, -1), corner * vec2(-1, 1)]
  }

  (trap, count) = (traps[rng.below(traps.size)], rng.between(8, 32))
  sweeps: List<List<Vec2>> =
    List.filled_by(count, k => [trap + direction(F32(k) * tau / F32(count)) * 70, trap])
  Jam { seed, sweeps, seconds: 100 }
}

// Returns the day at the height of the jam, and the most people that a square meter has held.
fn build_up(jam: Jam) -> (Day, Int) {
  var day = Day(jam.seed), most = 0
  while day.tick < jam.seconds * ticks_per_second {
    if day.tick % (20 * ticks_per_second) == 0 {
      for places in jam.sweeps { day.lanes.sweep(places) }
    }

    day.step()
    most = max(most, crush.fullest(day.people))
  }

  (day, most)
}

// A jam shows where the crowd is three times as thick as in the morning.
fn count_jammed_tiles(day: Day) -> Int {
  var heads = List.filled(tile_count, 0)
  for person in day.people {
    if person.stance == :standing { heads[tile_at(person.at)] += 1 }
  }

  heads.count(count => count >= 3)
}

// Returns whether all went well, and what was seen.
fn judge(jam: Jam) -> (Bool, Text) {
  var (day, most) = build_up(jam)
  jammed = count_jammed_tiles(day)
  day.lanes.clear()
  for _ in 0..60 * ticks_per_second { day.step() }
  left = crush.fullest(day.people)
  (
    most <= 40 and jammed >= 100 and left <= 10,
    "square {jam.seed}: {most} on a square meter, {jammed} tiles jammed, {left} a minute later",
  )
}

fn time_a_tick(edit day: Day) -> Duration {
  start = Clock.monotonic()
  day.step()
  Clock.monotonic() - start
}

// The two days take turns, and each one's quickest tick counts, so that a busy machine is fair.
fn keeps_its_pace(jam: Jam) -> Bool {
  var morning = Day(jam.seed), jammed = build_up(jam).0, at_first = 1s, at_last = 1s
  for _ in 0..ticks_per_second {
    at_first = min(at_first, time_a_tick(edit morning))
    at_last = min(at_last, time_a_tick(edit jammed))
  }

  Console.print("A tick took {at_first} at the start, and {at_last} in the jam.")
  at_last <= at_first * 4
}

fn main() -> u8 {
  count = if Env.get("ALL_DAYS") is none { 8 } else { 60 }
  drawn = List.filled_by(count, k => draw_jam(u32(k + 1)))
  verdicts = parallel.map(jams + drawn, jam => judge(jam))
  for (is_ok, seen) in verdicts {
    Console.print("{seen}: {if is_ok { "ok" } else { "wrong" }}")
  }

  if keeps_its_pace(two_lanes) and verdicts.all(verdict => verdict.0) { 0 } else { 1 }
}
