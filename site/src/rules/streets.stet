// Finds ways through the streets. They go by junctions, which are the points of the walls' grid, so
// a way keeps at least 3 meters from any wall.
import shading { Vec2, vec2 }
import ./square
import ./walls { Walls, grid_spacing }

const across = square.columns / grid_spacing + 1
const down = square.rows / grid_spacing + 1
pub const junction_count = across * down

pub fn place_of(junction: Size) -> Vec2 {
  vec2(F32(junction % across), F32(junction / across)) * grid_spacing - square.corner
}

pub fn junction_at(place: Vec2) -> Size {
  on_grid = (place + square.corner) / grid_spacing + 0.5
  on_grid.y.to_int_clamped(0, down - 1) * across + on_grid.x.to_int_clamped(0, across - 1)
}

fn is_free(place: Vec2, walls: Walls) -> Bool {
  (place / square.corner).max_abs_component() < 1 and not walls.stand_on(place)
}

// The nearest junction that's on the same side of the walls as a place.
pub fn junction_beside(place: Vec2, walls: Walls) -> Size {
  on_grid = (place + square.corner) / grid_spacing
  first = on_grid.y.to_int_clamped(0, down - 2) * across + on_grid.x.to_int_clamped(0, across - 2)
  corners: List<Size> = [first, first + 1, first + across, first + across + 1]
  corners
      .filter(corner => is_free(place_of(corner), walls))
      .min_by(corner => ((place_of(corner) - place).length() * 100).to_int_clamped())
    else panic("No street is only one block wide.")
}

// Visits the junctions that are one step from this one, with no wall in between.
pub fn each_step_from(junction: Size, walls: Walls, visit: fn(Size)) {
  here = place_of(junction)
  for y in -1..=1 {
    for x in -1..=1 {
      step = vec2(F32(x), F32(y)) * grid_spacing
      if step != Vec2.zero()
          and is_free(here + step, walls)
          and is_free(here + step * vec2(1, 0), walls)
          and is_free(here + step * vec2(0, 1), walls) {
        visit(junction + y * across + x)
      }
    }
  }
}

// The cheapest ways from one junction to all the others. `reached` has those, cheapest first, and
// `previous` has the junction that each is reached from.
pub type Routes { pub readonly reached: List<Size>, pub readonly previous: List<Size?> }

// A meter costs the toll of the junction that it leads to.
pub fn Routes.new(start: Size, walls: Walls, toll: fn(Size) -> F32) -> Routes {
  var routes = Routes { reached: [], previous: List.filled(junction_count, none) }
  var costs: List<F32?> = List.filled(junction_count, none), queue = Heap<(F32, Size)>()
  costs[start] = 0
  queue.push((0, start), is_cheaper)
  while queue.pop(is_cheaper) is some((cost, junction)) {
    if costs[junction] != cost { continue }
    routes.reached.push(junction)
    each_step_from(junction, walls, next => {
      total = cost + (place_of(next) - place_of(junction)).length() * toll(next)
      if costs[next] is some(best) and best <= total { return }
      (costs[next], routes.previous[next]) = (total, junction)
      queue.push((total, next), is_cheaper)
    })
  }

  routes
}

fn is_cheaper(one: (F32, Size), other: (F32, Size)) -> Bool { one.0 < other.0 }

// The places on the way from a junction back to the start.
pub fn Routes.back_from(self, junction: Size) -> List<Vec2> {
  var places = List<Vec2>(), next: Size? = junction
  while next is some(here) {
    places.push(place_of(here))
    next = @previous[here]
  }

  places
}

// Where to head for next, to get to a goal that a wall may be in the way of.
pub fn next_turn(from: Vec2, goal: Vec2, walls: Walls) -> Vec2 {
  if not walls.hide(from, goal) { return goal }
  way = Routes(junction_beside(goal, walls), walls, _ => 1).back_from(junction_beside(from, walls))
  way[..min(way.size, 3)].last_where(place => not walls.hide(from, place)) else way[0]
}
