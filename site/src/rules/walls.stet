// The walls of a square, and what they stop. A wall fills the tiles that it stands on.
import shading { Vec2, vec2 }
import ./square { columns, tile_at, tile_count }

// Walls run along the lines of a grid with this many meters between them.
pub const grid_spacing = 5

// This is just short of a tile, so that a wall takes one on each side of its line.
pub const half_thickness: F32 = 0.9

// A straight stretch of wall, or the gateway between two, from one point of the grid to another.
pub data Span { from: Vec2, to: Vec2 }

pub fn Span.middle(self) -> Vec2 { (@from + @to) / 2 }

pub fn Span.half_size(self) -> Vec2 { (@to - @from).abs() / 2 + half_thickness }

pub fn Span.distance_to(self, place: Vec2) -> F32 {
  ((place - @middle()).abs() - @half_size()).max(Vec2.zero()).length()
}

// Whether the straight line between two places meets it.
fn Span.is_between(self, one: Vec2, other: Vec2) -> Bool {
  (half, reach) = (@half_size(), (other - one) / 2)
  offset = @middle() - one - reach
  offset.x.abs() <= half.x + reach.x.abs()
    and offset.y.abs() <= half.y + reach.y.abs()
    and reach.cross(offset).abs() <= reach.x.abs() * half.y + reach.y.abs() * half.x
}

// The pole stands in a yard, and `yard` is its corner. In an open square, that's the whole square,
// and `filled` is empty. Otherwise it has an item for each tile.
pub type Walls {
  pub readonly stretches: List<Span> = [],
  pub readonly gateways: List<Span> = [],
  pub readonly yard: Vec2 = square.corner,
  filled: List<Bool> = [],
}
  claim every wall in @stretches { fills_footprint(@filled, wall) }

spec fn fills_footprint(filled: [Bool], wall: Span) -> Bool {
  (first, last) =
    (tile_at(wall.middle() - wall.half_size()), tile_at(wall.middle() + wall.half_size()))
  every row in first / columns..=last / columns {
    every column in first % columns..=last % columns { filled.get(row * columns + column) == true }
  }
}

pub fn Walls.open() -> Walls { Walls {} }

pub fn Walls.new(stretches: List<Span>, gateways: List<Span>, yard: Vec2) -> Walls {
  var filled = List.filled(tile_count, false)
  for wall in stretches { fill_footprint(edit filled, wall) }
  Walls { stretches, gateways, yard, filled }
}

fn fill_footprint(edit filled: [Bool], wall: Span) {
  require filled.size == tile_count
  claim fills_footprint(filled, wall)
  claim every tile, was_filled in old filled { filled[tile] or not was_filled }

  (first, last) =
    (tile_at(wall.middle() - wall.half_size()), tile_at(wall.middle() + wall.half_size()))
  for row in first / columns..=last / columns {
    invariant every done in first / columns..row {
      every column in first % columns..=last % columns { filled[done * columns + column] }
    }

    for column in first % columns..=last % columns { filled[row * columns + column] = true }
  }
}

// This is a shortcut for the walls' own geometry. To ask about a square, use `plan.is_walled`.
pub fn Walls.are_absent(self) -> Bool { @filled.is_empty() }

pub fn Walls.fill(self, tile: Int) -> Bool { @filled.get(tile) == true }

pub fn Walls.stand_on(self, place: Vec2) -> Bool { @fill(tile_at(place)) }

// Whether a place is in a wall or in a gateway.
pub fn Walls.run_through(self, place: Vec2) -> Bool {
  @stand_on(place) or @gateways.any(gateway => gateway.distance_to(place) == 0)
}

pub fn Walls.is_in_yard(self, place: Vec2) -> Bool {
  @are_absent() or (place.x.abs() <= @yard.x and place.y.abs() <= @yard.y)
}

// Whether a step is within a few meters of the yard's wall, and goes farther in from it.
pub fn Walls.is_entering_yard(self, from: Vec2, to: Vec2) -> Bool {
  not @are_absent() and 0.8 < (to / @yard).max_abs_component() < (from / @yard).max_abs_component()
}

// Whether a wall is in the line of sight between two places.
pub fn Walls.hide(self, one: Vec2, other: Vec2) -> Bool {
  @stretches.any(wall => wall.is_between(one, other))
}

// The smallest rectangle of tiles that holds two places has no wall in it. So neither place is in a
// wall, and nor is any part of the line between them.
pub spec fn Walls.let_through(self, one: Vec2, other: Vec2) -> Bool {
  opaque

  (a, b) = (tile_at(one), tile_at(other))
  every row in min(a / columns, b / columns)..=max(a / columns, b / columns) {
    every column in min(a % columns, b % columns)..=max(a % columns, b % columns) {
      not @fill(row * columns + column)
    }
  }
}

// This is stricter than a line of sight, and quicker over a few meters.
pub fn Walls.are_clear_of(self, one: Vec2, other: Vec2) -> Bool {
  claim result == @let_through(one, other)
  claim if result { not @stand_on(one) and not @stand_on(other) }

  if @are_absent() { return true }
  (a, b) = (tile_at(one), tile_at(other))
  (top, bottom) = (min(a / columns, b / columns), max(a / columns, b / columns))
  (left, right) = (min(a % columns, b % columns), max(a % columns, b % columns))
  for row in top..=bottom {
    invariant every done in top..row {
      every column in left..=right { not @fill(done * columns + column) }
    }

    for column in left..=right {
      invariant every done in left..column { not @fill(row * columns + done) }

      if @fill(row * columns + column) { return false }
    }
  }

  true
}
