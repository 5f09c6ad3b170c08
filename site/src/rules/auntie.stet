// Auntie has marshaled this festival for forty years, and does the steering when nobody else is.
// She can only do what a player can: sweep a lane, or rub the lanes out.
import math { tau }
import shading { Vec2, direction, mix, sin }
import ./day { Day }
import ./grease { greasy_from }
import ./hint { Hint }
import ./scout { Sweeps }
import ./square { ticks_per_second }

const ticks_between_plans = 16 * ticks_per_second
const ticks_per_sweep = 30

// She thinks of the square as this many slices, which curl like the blades of a pinwheel.
const slice_count = 24
const curl_per_meter: F32 = 0.008

// In an open square, `source` is the bearing that she's fetching people from. In a walled one she
// follows the `streets`. `hand` is where she's pointing.
pub type Auntie {
  source: F32 = 0,
  bend: F32 = 0,
  streets: Sweeps = Sweeps {},
  ticks: Int = 0,
  pub readonly hand: Vec2? = none,
}

pub fn Auntie.new() -> Auntie { Auntie {} }

pub fn Auntie.has_steered(self) -> Bool { @ticks > 0 }

pub fn Auntie.steer(edit self, edit day: Day) {
  claim day.differs_only_in_lanes(old day)

  @hand = none
  beat = @ticks % ticks_between_plans
  @ticks += 1
  if day.phase != :playing { return }
  if beat == 0 { day.lanes.clear() }
  starts_a_sweep = if day.plan.walls.are_absent() {
    @point_in_the_open(day, beat)
  } else {
    @point_along_streets(day, beat)
  }

  if starts_a_sweep { day.lanes.end_sweep() }
  if @hand is some(hand) { day.lanes.sweep_to(hand) }
}

// The first two lanes that she'd sweep, if she took over now.
pub fn give_hint(day: Day) -> Hint {
  walls = day.plan.walls
  Hint(if walls.are_absent() { plan_in_the_open(day) } else { scout.plan_sweeps(day) }, walls)
}

fn plan_in_the_open(day: Day) -> Sweeps {
  var auntie = Auntie(), places = List<Vec2>()
  for beat in 0..2 * ticks_per_sweep {
    _ = auntie.point_in_the_open(day, beat)
    places.push(auntie.hand else panic("She makes two sweeps."))
  }

  Sweeps { way_in: places[..ticks_per_sweep].list(), way_out: places[ticks_per_sweep..].list() }
}

// Each of these moves her hand, and returns whether she lifted it to get there.
fn Auntie.point_along_streets(edit self, day: Day, beat: Size) -> Bool {
  if beat == 0 { @streets = scout.plan_sweeps(day) }
  turn = @streets.way_in.size
  @hand = if beat < turn { @streets.way_in[beat] } else { @streets.way_out.get(beat - turn) }
  beat == turn or @hand is none
}

fn Auntie.point_in_the_open(edit self, day: Day, beat: Size) -> Bool {
  if beat == 0 {
    @source = cleanest_bearing(day)
    @bend = sin(F32(@ticks / ticks_between_plans) * 2.4) * 0.9 - 0.5
  }

  along = F32(beat % ticks_per_sweep) / F32(ticks_per_sweep - 1)
  @hand = match beat / ticks_per_sweep {
    0 => on_slice(@source, mix(length_of(@source), 6, along))
    1 => @on_exit(along)
    else => none
  }

  along == 0
}

// Her exit starts opposite her source, and bends a different way each time to spread the mess.
fn Auntie.on_exit(self, along: F32) -> Vec2 {
  opposite = @source + tau / 2
  on_slice(opposite + @bend * along, mix(8, length_of(opposite + @bend) * 0.9, along))
}

fn on_slice(bearing: F32, distance: F32) -> Vec2 {
  direction(bearing + distance * curl_per_meter) * distance
}

// How far a slice goes before it nears the edge.
fn length_of(bearing: F32) -> F32 {
  var distance: F32 = 50
  while (on_slice(bearing, distance) / square.corner).max_abs_component() < 0.92 { distance += 2 }
  distance
}

// A lane is as wide at its far end as near the pole, so it gets less of a slice's distant people.
fn cleanest_bearing(day: Day) -> F32 {
  var scores: List<F32> = List.filled(slice_count, 0)
  for who, person in day.people {
    distance = person.at.length()
    if distance < square.clearing_radius { continue }
    worth: F32 = if day.grease.is_greasy(who) { -4 } else { 1 }
    scores[slice_at(person.at)] += worth / distance
  }

  for tile, drops in day.grease.on_ground {
    at = square.center_of(tile)
    if drops >= greasy_from {
      scores[slice_at(at)] -= 8 / max(at.length(), square.clearing_radius)
    }
  }

  best = List.filled_by(slice_count, k => k).max_by(k => {
    neighbors = scores[(k + 1) % slice_count] + scores[(k + slice_count - 1) % slice_count]
    ((scores[k] * 2 + neighbors) * 100).to_int_clamped()
  }) else panic("There's always a slice.")

  (F32(best) + 0.5) * tau / slice_count
}

fn slice_at(place: Vec2) -> Int {
  turns = (place.y.atan2(place.x) - place.length() * curl_per_meter) / tau
  (turns * slice_count).floor().to_int_clamped().floor_mod(slice_count)
}
