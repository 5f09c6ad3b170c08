// How Auntie reads an open square. She thinks of it as slices, which curl like the blades of a
// pinwheel, and fetches people from the cleanest.
import math { tau }
import shading { Vec2, direction, mix, sin }
import ./day { Day }
import ./grease { greasy_from }
import ./square
import ./sweeps { Sweeps }

const slice_count = 24
const curl_per_meter: F32 = 0.008
const places_per_sweep = 30

// Her exit starts opposite her source, and bends a different way each round to spread the mess.
pub fn plan_sweeps(day: Day, round: Int) -> Sweeps {
  source = cleanest_bearing(day)
  (opposite, bend) = (source + tau / 2, sin(F32(round) * 2.4) * 0.9 - 0.5)
  Sweeps {
    way_in: places_on(along => on_slice(source, mix(length_of(source), 6, along))),
    way_out: places_on(
      along => on_slice(opposite + bend * along, mix(8, length_of(opposite + bend) * 0.9, along))
    ),
  }
}

// Places at even steps along a curve, which starts at 0 and ends at 1.
fn places_on(curve: fn(F32) -> Vec2) -> List<Vec2> {
  List.filled_by(places_per_sweep, k => curve(F32(k) / F32(places_per_sweep - 1)))
}

fn on_slice(bearing: F32, distance: F32) -> Vec2 {
  direction(bearing + distance * curl_per_meter) * distance
}

// How far a slice goes before it nears the edge.
fn length_of(bearing: F32) -> F32 {
  var distance: F32 = 50
  while (on_slice(bearing, distance) / square.corner).max_abs_component() < 0.92 { distance += 2 }
  distance
}

// A lane is as wide at its far end as near the pole, so it gets less of a slice's distant people.
fn cleanest_bearing(day: Day) -> F32 {
  var scores: List<F32> = List.filled(slice_count, 0)
  for who, person in day.people {
    distance = person.at.length()
    if distance < square.clearing_radius { continue }
    worth: F32 = if day.grease.is_greasy(who) { -4 } else { 1 }
    scores[slice_at(person.at)] += worth / distance
  }

  for tile, drops in day.grease.on_ground {
    at = square.center_of(tile)
    if drops >= greasy_from {
      scores[slice_at(at)] -= 8 / max(at.length(), square.clearing_radius)
    }
  }

  best = List.filled_by(slice_count, k => k).max_by(k => {
    neighbors = scores[(k + 1) % slice_count] + scores[(k + slice_count - 1) % slice_count]
    ((scores[k] * 2 + neighbors) * 100).to_int_clamped()
  }) else panic("There's always a slice.")

  (F32(best) + 0.5) * tau / slice_count
}

fn slice_at(place: Vec2) -> Int {
  turns = (place.y.atan2(place.x) - place.length() * curl_per_meter) / tau
  (turns * slice_count).floor().to_int_clamped().floor_mod(slice_count)
}
