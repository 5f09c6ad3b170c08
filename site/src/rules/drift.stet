// Where people wander when nobody's steering them. They mill around in slow eddies, and shuffle
// from wherever the crowd has thickened toward wherever it has thinned.
import shading { Vec2, noise, smoothstep, vec2 }
import ./neighbor { Neighbor }
import ./square { clearing_radius }

// The crowd is counted in blocks of this many meters.
const block_size = 5
const across = square.columns / block_size
const down = square.rows / block_size

const top_speed: F32 = 2.4

// `usual` is how many people each block had in the morning.
pub type Drift { usual: List<F32>, velocities: List<Vec2> }

pub fn Drift.new(people: [Neighbor]) -> Drift {
  Drift { usual: count_heads(people), velocities: List.filled(across * down, Vec2.zero()) }
}

fn block(column: Int, row: Int) -> Int {
  row.clamp(0, down - 1) * across + column.clamp(0, across - 1)
}

fn block_at(place: Vec2) -> Int {
  in_blocks = (place + square.corner) / block_size
  block(in_blocks.x.to_int_clamped(0, across), in_blocks.y.to_int_clamped(0, down))
}

fn count_heads(people: [Neighbor]) -> List<F32> {
  var heads: List<F32> = List.filled(across * down, 0)
  for person in people {
    if person.stance != :climbing { heads[block_at(person.at)] += 1 }
  }

  heads
}

pub fn Drift.update(edit self, people: [Neighbor], seconds: F32) {
  var excess = count_heads(people)
  for k, usual in @usual { excess[k] -= usual }
  for row in 0..down {
    for column in 0..across {
      downhill = vec2(
        excess[block(column - 1, row)] - excess[block(column + 1, row)],
        excess[block(column, row - 1)] - excess[block(column, row + 1)],
      )
      velocity = downhill * 0.14 + eddy(vec2(F32(column), F32(row)) * 0.2 + seconds * 0.008)
      @velocities[block(column, row)] = velocity / max(velocity.length() / top_speed, 1)
    }
  }
}

// This runs along the contours of some noise, so it stirs the crowd without bunching it up.
fn eddy(at: Vec2) -> Vec2 {
  slope = vec2(noise(at + vec2(0.1, 0)), noise(at + vec2(0, 0.1))) - noise(at)
  slope.perpendicular() * 7
}

pub fn Drift.velocity_at(self, place: Vec2) -> Vec2 {
  velocity = @blend_blocks(place)
  if place.length() > clearing_radius + 2 { return velocity }
  inside_clearing = smoothstep(clearing_radius + 2, clearing_radius - 2, place.length())
  velocity.mix(place.normalize_or_zero() * top_speed, inside_clearing)
}

// Blends the four nearest blocks, since people would line up along any seam between them.
fn Drift.blend_blocks(self, place: Vec2) -> Vec2 {
  in_blocks = (place + square.corner) / block_size - 0.5
  (column, row) =
    (in_blocks.x.to_int_clamped(0, across - 2), in_blocks.y.to_int_clamped(0, down - 2))
  (first, past) = (row * across + column, in_blocks - vec2(F32(column), F32(row)))
  above = @velocities[first].mix(@velocities[first + 1], past.x)
  below = @velocities[first + across].mix(@velocities[first + across + 1], past.x)
  above.mix(below, past.y)
}
