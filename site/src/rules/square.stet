// The measurements of the square and its pole, in meters. The pole stands at (0, 0), and y runs
// toward the viewer.
import shading { Vec2, vec2 }

pub const neighbor_count = 20_000

// The ground is paved with tiles that are one meter wide.
pub const columns = 220
pub const rows = 130
pub const tile_count = columns * rows
pub const corner: Vec2 = vec2(F32(columns) / 2, F32(rows) / 2)

// Onlookers leave this much room around the pole.
pub const clearing_radius: F32 = 17

// The pole is measured in levels. Standing on somebody's shoulders takes you up by one.
pub const level_count = 48
pub const level_height: F32 = 1.5
pub const top_level = level_count - 1

pub const ticks_per_second = 30
pub const tick_seconds: F32 = 1 / F32(ticks_per_second)

pub type Tile = Int where 0 <= it < tile_count
pub type Level = Int where 0 <= it < level_count

// The tile under a place, or the nearest one if the place is outside the square.
pub fn tile_at(place: Vec2) -> Tile {
  column = (place.x + corner.x).to_int_clamped(0, columns - 1)
  row = (place.y + corner.y).to_int_clamped(0, rows - 1)
  row * columns + column
}

pub fn center_of(tile: Tile) -> Vec2 {
  vec2(F32(tile % columns) + 0.5, F32(tile / columns) + 0.5) - corner
}

// Visits the tiles of the smallest rectangle that holds a circle.
pub fn each_tile_around(center: Vec2, radius: F32, visit: fn(Tile)) {
  (first, last) = (tile_at(center - radius), tile_at(center + radius))
  for row in first / columns..=last / columns {
    for column in first % columns..=last % columns { visit(row * columns + column) }
  }
}

expect center_of(tile_at(vec2(3.2, -7.9))) == vec2(3.5, -7.5)
expect tile_at(vec2(-500, -500)) == 0 and tile_at(vec2(500, 500)) == tile_count - 1
