import random
import ./plan { Plan, anywhere }

test "every free junction has a way to the pole that keeps clear of the walls" (seed: u32) {
  walls = Plan(seed).walls
  routes = Routes(junction_at(Vec2.zero()), walls, _ => 1)
  free = List.filled_by(junction_count, place_of).count(place => is_free(place, walls))
  expect routes.reached.size == free
  for junction in routes.reached[1..] {
    from = place_of(routes.previous[junction] else panic("Only the start has none."))
    middle = (place_of(junction) + from) / 2
    expect walls.stretches.all(wall => wall.distance_to(middle) >= 3)
  }
}

test "turn by turn, anybody gets anywhere without meeting a wall" (seed: u32) {
  set_time_limit(120s)
  plan = Plan(seed)
  var rng = random.new(seed)
  var at = anywhere(edit rng)
  goal = anywhere(edit rng)
  if plan.walls.stand_on(at) { at = Vec2.zero() }
  for _ in 0..300 {
    if (goal - at).length() < 8 { break }
    step = (next_turn(at, goal, plan.walls) - at).normalize_or_zero() * 2
    expect not plan.walls.hide(at, at + step)
    at += step
  }

  expect (goal - at).length() < 8
}

test "every block of a square has a free junction at a corner" (seed: u32) {
  walls = Plan(seed).walls
  for junction in 0..junction_count {
    place = place_of(junction)
    expect (place_of(junction_beside(place, walls)) - place).length() < 7.1
  }
}
