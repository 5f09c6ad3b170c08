// Where people wander when nobody's steering them. They mill around in slow eddies, and shuffle
// from wherever the crowd has thickened toward wherever it has thinned. They don't notice the crowd
// beyond a wall or a gateway, so it takes a lane to get them from one street to another.
import shading { Vec2, noise, smoothstep, vec2 }
import ./neighbor { Neighbor }
import ./square { clearing_radius }
import ./walls { Walls, grid_spacing }

// The crowd is counted in blocks of this many meters, and no wall runs through one.
const block_size = grid_spacing
const across = square.columns / block_size
const down = square.rows / block_size

const top_speed: F32 = 2.4

// Whether a wall or a gateway runs along a block's right side, along its front, and through the
// corner where those meet.
data Bounds { right: Bool, front: Bool, corner: Bool }

// `usual` is how many people each block had in the morning.
pub type Drift { usual: List<F32>, velocities: List<Vec2>, bounds: List<Bounds> }

pub fn Drift.new(people: [Neighbor], walls: Walls = Walls.open()) -> Drift {
  Drift {
    usual: count_heads(people),
    velocities: List.filled(across * down, Vec2.zero()),
    bounds: List.filled_by(across * down, k => bounds_of(k, walls)),
  }
}

fn bounds_of(block: Size, walls: Walls) -> Bounds {
  corner = vec2(F32(block % across + 1), F32(block / across + 1)) * block_size - square.corner
  Bounds {
    right: walls.run_through(corner - vec2(0, block_size) / 2),
    front: walls.run_through(corner - vec2(block_size, 0) / 2),
    corner: walls.run_through(corner),
  }
}

fn block(column: Int, row: Int) -> Int {
  row.clamp(0, down - 1) * across + column.clamp(0, across - 1)
}

fn block_at(place: Vec2) -> Int {
  in_blocks = (place + square.corner) / block_size
  block(in_blocks.x.to_int_clamped(0, across), in_blocks.y.to_int_clamped(0, down))
}

fn count_heads(people: [Neighbor]) -> List<F32> {
  var heads: List<F32> = List.filled(across * down, 0)
  for person in people {
    if person.stance != :climbing { heads[block_at(person.at)] += 1 }
  }

  heads
}

pub fn Drift.update(edit self, people: [Neighbor], seconds: F32) {
  var excess = count_heads(people)
  for k, usual in @usual { excess[k] -= usual }
  for row in 0..down {
    for column in 0..across {
      (here, left, back) = (block(column, row), block(column - 1, row), block(column, row - 1))
      downhill = vec2(
        excess[if @bounds[left].right { here } else { left }]
          - excess[if @bounds[here].right { here } else { block(column + 1, row) }],
        excess[if @bounds[back].front { here } else { back }]
          - excess[if @bounds[here].front { here } else { block(column, row + 1) }],
      )
      velocity = downhill * 0.14 + eddy(vec2(F32(column), F32(row)) * 0.2 + seconds * 0.008)
      @velocities[here] = velocity / max(velocity.length() / top_speed, 1)
    }
  }
}

// This runs along the contours of some noise, so it stirs the crowd without bunching it up.
fn eddy(at: Vec2) -> Vec2 {
  slope = vec2(noise(at + vec2(0.1, 0)), noise(at + vec2(0, 0.1))) - noise(at)
  slope.perpendicular() * 7
}

pub fn Drift.velocity_at(self, place: Vec2) -> Vec2 {
  velocity = @blend_blocks(place)
  if place.length() > clearing_radius + 2 { return velocity }
  inside_clearing = smoothstep(clearing_radius + 2, clearing_radius - 2, place.length())
  velocity.mix(place.normalize_or_zero() * top_speed, inside_clearing)
}

// Blends the four nearest blocks, since people would line up along any seam between them.
fn Drift.blend_blocks(self, place: Vec2) -> Vec2 {
  in_blocks = (place + square.corner) / block_size - 0.5
  (column, row) =
    (in_blocks.x.to_int_clamped(0, across - 2), in_blocks.y.to_int_clamped(0, down - 2))
  (first, past) = (row * across + column, in_blocks - vec2(F32(column), F32(row)))
  if @bounds[first].corner { return @velocities[block_at(place)] }
  above = @velocities[first].mix(@velocities[first + 1], past.x)
  below = @velocities[first + across].mix(@velocities[first + across + 1], past.x)
  above.mix(below, past.y)
}
