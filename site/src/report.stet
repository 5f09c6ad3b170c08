// How the day is going, in the numbers that the page shows.
import ./rules/day { Day, Fall, Phase, sunset_tick }
import ./rules/grease { greasy_from }
import ./rules/kettles
import ./rules/lanes { Arrow }
import ./rules/plan { Layout }
import ./rules/square { ticks_per_second }

pub type Footing = firm | slippery | hopeless

// Where the grease is, in percent.
pub data Shares { pole: Int, people: Int, ground: Int }

// `fresh_fall` is one from the last few seconds. The clock stops when the day is won or lost.
pub data Report {
  seed: u32,
  layout: Layout,
  phase: Phase,
  seconds_left: Int,
  seconds_since_end: Int,
  clean_shirts: Size,
  grease: Shares,
  climbers: Size,
  top_level: Size,
  footing: Footing,
  falls: Size,
  fresh_fall: Fall?,
  has_way_in: Bool,
  has_exit: Bool,
  has_fresh_break: Bool,
  is_auntie_steering: Bool,
  has_auntie_helped: Bool,
}

pub fn Report.new(day: Day, is_auntie_steering: Bool, has_auntie_helped: Bool = false) -> Report {
  clock = day.ended_at else day.tick
  is_fall_fresh = day.falls.last() is some(fall) and day.tick < fall.tick + 6 * ticks_per_second
  Report {
    seed: day.seed,
    layout: day.plan.layout,
    phase: day.phase,
    seconds_left: (sunset_tick - clock).ceil_div(ticks_per_second),
    seconds_since_end: (day.tick - clock) / ticks_per_second,
    clean_shirts: day.grease.on_people.count(drops => drops < greasy_from),
    grease: shares_of(day.grease.on_pole.sum(), day.grease.on_ground.sum(), day.grease.total),
    climbers: day.attempt.tower.size,
    top_level: day.attempt.tower.top(),
    footing: footing_under(day.attempt.strain),
    falls: day.falls.size,
    fresh_fall: if is_fall_fresh { day.falls.last() } else { none },
    has_way_in: day.lanes.arrows.any(arrow => leads_to_the_pole(arrow, day)),
    has_exit: not day.lanes.exits().is_empty(),
    has_fresh_break: day.lanes.arrows.any(arrow => arrow.is_broken and arrow.age < 5),
    is_auntie_steering,
    has_auntie_helped,
  }
}

fn leads_to_the_pole(arrow: Arrow, day: Day) -> Bool {
  not (arrow.is_exit or arrow.is_broken)
    and arrow.at.length() < 30
    and day.plan.walls.is_in_yard(arrow.at)
}

// The pole's share is rounded up, so that it's only 0 once the pole is clean.
fn shares_of(on_pole: Int, on_ground: Int, total: Int) -> Shares {
  (pole, ground) = ((on_pole * 100).ceil_div(total), on_ground * 100 / total)
  Shares { pole, people: 100 - pole - ground, ground }
}

fn footing_under(strain: F32) -> Footing {
  if strain < 0.35 { :firm } else if strain < 0.7 { :slippery } else { :hopeless }
}

pub fn on_the_clock(seconds: Int) -> Text { "{seconds / 60}:{(seconds % 60).zero_pad(2)}" }

pub fn Report.time_left(self) -> Text { on_the_clock(@seconds_left) }

pub fn Report.can_ask_auntie(self) -> Bool { @phase == :playing and not @is_auntie_steering }

pub fn Report.is_players_win(self) -> Bool { @phase == :won and not @has_auntie_helped }

pub fn Report.kettles_earned(self) -> Int {
  claim (result > 0) == (@phase == :won and not @has_auntie_helped)

  if @is_players_win() { kettles.earned(@seed, @seconds_left) } else { 0 }
}

expect shares_of(1, 250, 1000) == Shares { pole: 1, people: 74, ground: 25 }
expect [0.1, 0.5, 0.9].map(strain => footing_under(F32(strain))) == [:firm, :slippery, :hopeless]
