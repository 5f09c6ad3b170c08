// How Auntie reads the streets of a walled square: where to fetch clean shirts from, and where to
// leave the greasy ones.
import shading { Vec2, smoothstep }
import ./day { Day }
import ./grease { greasy_from }
import ./square
import ./streets { Routes, each_step_from, junction_at, junction_count, place_of }
import ./sweeps { Sweeps }
import ./walls { Walls }

// What a lane would meet at a junction. `mess` counts greasy tiles.
data Sight { clean: F32 = 0, greasy: F32 = 0, mess: F32 = 0, is_blocked: Bool = false }

pub fn plan_sweeps(day: Day) -> Sweeps { plan_by(survey(day), day.plan.walls) }

pub fn plan_for_empty_streets(walls: Walls) -> Sweeps {
  plan_by(List.filled(junction_count, Sight {}), walls)
}

fn plan_by(sights: [Sight], walls: Walls) -> Sweeps {
  street_in = up_to_the_yard(best_way_in(sights, walls), walls)
  toward_gateway = street_in[street_in.size - 1].normalize_or_zero()
  street_out = up_to_the_yard(best_way_out(sights, walls, street_in), walls)
  Sweeps {
    way_in: street_in + [toward_gateway * 6],
    way_out: [street_out[street_out.size - 1].normalize_or_zero() * 8] + street_out.reversed(),
  }
}

// She crosses the yard in a straight line, so a route is only needed until it's inside.
fn up_to_the_yard(route: [Vec2], walls: Walls) -> List<Vec2> {
  inside = route.find_where(place => (place / walls.yard).max_abs_component() < 1)
    else panic("Every route ends at the pole.")
  route[..inside + 1].list()
}

fn survey(day: Day) -> List<Sight> {
  var counts = List.filled(junction_count, Sight {})
  for who, person in day.people {
    edit count = counts[junction_at(person.at)]
    if day.grease.is_greasy(who) { count.greasy += 1 } else { count.clean += 1 }
  }

  for tile, drops in day.grease.on_ground {
    if drops >= greasy_from { counts[junction_at(square.center_of(tile))].mess += 1 }
  }

  // A lane is three junctions wide, so each is averaged with those around it.
  List.filled_by(junction_count, junction => {
    var sight = copy counts[junction]
    each_step_from(junction, day.plan.walls, next => {
      sight.clean += counts[next].clean
      sight.greasy += counts[next].greasy
      sight.mess += counts[next].mess
    })

    Sight {
      clean: sight.clean / 9,
      greasy: sight.greasy / 9,
      mess: sight.mess / 9,
      is_blocked: day.plan.fixtures.any(fixture => fixture.distance_to(place_of(junction)) < 2),
    }
  })
}

fn best_way_in(sights: [Sight], walls: Walls) -> List<Vec2> {
  routes = Routes(junction_at(Vec2.zero()), walls, junction => {
    sight = sights[junction]
    toll_of(sight) + 20 / (sight.clean + 10) + sight.greasy * 0.5 + sight.mess * 0.3
  })

  // People from far away take longer to come.
  best_of(routes, (junction, meters) => {
    sight = sights[junction]
    (sight.clean - sight.greasy * 4 - sight.mess) * smoothstep(260, 60, meters) - 1
  })
}

// The way out keeps away from the way in and from clean shirts, and goes on while there's room.
fn best_way_out(sights: [Sight], walls: Walls, way_in: [Vec2]) -> List<Vec2> {
  is_taken = List.filled_by(junction_count, junction => {
    place = place_of(junction)
    way_in.any(other => (other - place).length() < 16 and not walls.hide(other, place))
  })

  routes = Routes(junction_at(Vec2.zero()), walls, junction => {
    toll_of(sights[junction])
      + sights[junction].clean * 0.05
      + (if is_taken[junction] { 50 } else { 0 })
  })

  best_of(routes, (junction, meters) => {
    sight = sights[junction]
    if is_taken[junction] { return -500 }
    (if meters < 90 { 40 } else { 12 }) + sight.greasy * 0.2 - sight.clean - meters * 0.1
  })
}

fn toll_of(sight: Sight) -> F32 {
  if sight.is_blocked { 10 } else { 1 }
}

// The route whose meters are worth the most, back from its far end. `worth` is asked about each
// junction, and how far it is along its route.
fn best_of(routes: Routes, worth: fn(Size, F32) -> F32) -> List<Vec2> {
  var meters: List<F32> = List.filled(junction_count, 0)
  var totals: List<F32> = List.filled(junction_count, 0)
  for junction in routes.reached {
    previous = routes.previous[junction] else continue
    step = (place_of(junction) - place_of(previous)).length()
    meters[junction] = meters[previous] + step
    totals[junction] = totals[previous] + worth(junction, meters[junction]) * step
  }

  best = routes.reached
      .filter(junction => meters[junction] > 60)
      .max_by(junction => totals[junction].to_int_clamped())
    else panic("The streets go on for more than 60 meters.")
  routes.back_from(best)
}
