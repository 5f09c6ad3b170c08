// Auntie has marshaled this festival for forty years, and does the steering when nobody else is.
// She can only do what a player can: sweep a lane, or rub the lanes out.
import shading { Vec2 }
import ./day { Day }
import ./hint { Hint }
import ./pinwheel
import ./plan { is_walled }
import ./scout
import ./square { ticks_per_second }
import ./sweeps { Sweeps }

// She begins each round by rubbing out the lanes, and planning two new ones.
const ticks_per_round = 16 * ticks_per_second

// `ticks` is how long she has been sweeping, and `hand` is where she's pointing. She has had a turn
// once any tick has passed with her in charge, even if the day was over and she only watched.
pub type Auntie {
  sweeps: Sweeps = Sweeps {},
  ticks: Int = 0,
  pub readonly hand: Vec2? = none,
  pub readonly has_had_a_turn: Bool = false,
}

pub fn Auntie.new() -> Auntie { Auntie {} }

pub fn Auntie.steer(edit self, edit day: Day) {
  claim day.differs_only_in_lanes(old day)

  (@hand, @has_had_a_turn) = (none, true)
  if day.phase != :playing { return }
  (round, beat) = (@ticks / ticks_per_round, @ticks % ticks_per_round)
  @ticks += 1
  if beat == 0 {
    day.lanes.clear()
    @sweeps = plan_sweeps(day, round)
  }

  // She lifts her hand between the two sweeps, and after them.
  @hand = @sweeps.hand_at(beat)
  if beat == @sweeps.way_in.size or @hand is none { day.lanes.end_sweep() }
  if @hand is some(hand) { day.lanes.sweep_to(hand) }
}

// The first two lanes that she'd sweep, if she took over now.
pub fn give_hint(day: Day) -> Hint { Hint(plan_sweeps(day, 0), day.plan.walls) }

fn plan_sweeps(day: Day, round: Int) -> Sweeps {
  if is_walled(day.seed) { scout.plan_sweeps(day) } else { pinwheel.plan_sweeps(day, round) }
}
