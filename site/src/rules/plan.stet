// Street plans: what stands in the square, and so where the lanes can go.
import math { tau }
import random { Rng }
import shading { Vec2, direction, vec2 }
import ./masonry { Mason }
import ./square { tile_at, tile_count }
import ./walls { Walls }

pub table Layout | title: Str {
  market         | "Market Square"
  fountains      | "Fountain Place"
  palms          | "Palm Circus"
  banyans        | "Banyan Green"
  cloisters      | "Cloister Court"
  windmill       | "Windmill Wards"
  zigzag         | "Zigzag Alleys"
  terraces       | "Long Terraces"
}

const first_walled = 5
const first_tight = 9

pub fn is_walled(seed: u32) -> Bool { seed >= first_walled }

// The four open plans come once each, and then the four walled ones take turns.
pub fn layout_of(seed: u32) -> Layout {
  Layout.all[(Int(seed) + 3) % 4 + (if is_walled(seed) { 4 } else { 0 })]
}

pub table FixtureKind | radius: F32 {
  stall               | 3.2
  fountain            | 8.0
  palm                | 1.8
  banyan              | 5.5
}

// Something that people have to walk around. Its footprint is a circle.
pub data Fixture { kind: FixtureKind, at: Vec2 }

// The fixtures are sorted from the back of the square to the front. `nearby` has the position in
// that list of the one that reaches into each tile.
pub type Plan {
  pub readonly layout: Layout,
  pub readonly walls: Walls,
  pub readonly fixtures: List<Fixture>,
  nearby: List<u8?>,
}

// There's always this much room to walk between two fixtures, or between one and the square's edge.
const passage: F32 = 2

// Fixtures keep this far from a wall, and from a gateway, which they could hide as well as block.
const room_by_walls: F32 = 4
const room_by_gateways: F32 = 13

pub fn Plan.new(seed: u32) -> Plan {
  var rng = random.new(seed), fixtures = List<Fixture>()
  layout = layout_of(seed)
  walls = build_walls(layout, Mason(seed, seed >= first_tight))
  for fixture in sketch(layout, edit rng) {
    if fixture.has_room(fixtures, walls) { fixtures.push(fixture) }
  }

  fixtures.sort_with((a, b) => a.at.y < b.at.y)
  Plan { layout, walls, fixtures, nearby: map_footprints(fixtures) }
}

fn build_walls(layout: Layout, take mason: Mason) -> Walls {
  match layout {
    :market | :fountains | :palms | :banyans => Walls.open()
    :cloisters => mason.cloisters()
    :windmill => mason.windmill()
    :zigzag => mason.zigzag()
    :terraces => mason.terraces()
  }
}

// Proposes fixtures, of which some may not fit.
fn sketch(layout: Layout, edit rng: Rng) -> List<Fixture> {
  match layout {
    :market => stall_rows(edit rng) + scatter(:palm, 8, edit rng)
    :fountains => ring(:fountain, 5, vec2(62, 42), edit rng) + scatter(:stall, 10, edit rng)
    :palms => ring(:palm, 16, vec2(50, 40), edit rng) + ring(:stall, 18, vec2(88, 58), edit rng)
    :banyans => ring(:banyan, 7, vec2(70, 46), edit rng) + scatter(:stall, 10, edit rng)
    :cloisters => mirror(:fountain, vec2(94, 50)) + mirror(:palm, vec2(100, 14))
    :windmill => mirror(:banyan, vec2(100, 54)) + mirror(:stall, vec2(100, 10))
    :zigzag => mirror(:stall, vec2(12, 57)) + mirror(:palm, vec2(102, 48))
    :terraces => mirror(:palm, vec2(100, 8)) + mirror(:stall, vec2(98, 56))
  }
}

const quarters: [Vec2; 4] = [vec2(-1, -1), vec2(1, -1), vec2(-1, 1), vec2(1, 1)]

// A row of stalls in each quarter of the square.
fn stall_rows(edit rng: Rng) -> List<Fixture> {
  var stalls = List<Fixture>()
  for quarter in quarters {
    start = vec2(F32(rng.between(28, 55)), F32(rng.between(16, 44)))
    for k in 0..rng.between(4, 6) {
      stalls.push(Fixture { kind: :stall, at: (start + vec2(F32(k) * 8.6, 0)) * quarter })
    }
  }

  stalls
}

fn ring(kind: FixtureKind, count: Size, radii: Vec2, edit rng: Rng) -> List<Fixture> {
  turn = F32(rng.float())
  List.filled_by(count, k => Fixture {
    kind,
    at: direction((F32(k) + turn) * tau / F32(count)) * radii,
  })
}

// One in each quarter of the square.
fn mirror(kind: FixtureKind, at: Vec2) -> List<Fixture> {
  quarters.map(quarter => Fixture { kind, at: at * quarter })
}

fn scatter(kind: FixtureKind, count: Size, edit rng: Rng) -> List<Fixture> {
  List.filled_by(count, _ => Fixture { kind, at: anywhere(edit rng) })
}

pub fn anywhere(edit rng: Rng) -> Vec2 {
  (x, y) = rng.float32_pair()
  (vec2(x, y) * 2 - 1) * square.corner
}

// How far a place is from the fixture's edge, which is negative inside it.
pub fn Fixture.distance_to(self, place: Vec2) -> F32 { (place - @at).length() - @kind.radius }

fn Fixture.has_room(self, others: [Fixture], walls: Walls) -> Bool {
  to_edges = square.corner - @at.abs()
  @distance_to(Vec2.zero()) > square.clearing_radius + 8
    and min(to_edges.x, to_edges.y) > @kind.radius + passage
    and others.all(other => other.distance_to(@at) > @kind.radius + passage)
    and walls.stretches.all(wall => wall.distance_to(@at) > @kind.radius + room_by_walls)
    and walls.gateways.all(gateway => gateway.distance_to(@at) > @kind.radius + room_by_gateways)
}

fn map_footprints(fixtures: [Fixture]) -> List<u8?> {
  var nearby: List<u8?> = List.filled(tile_count, none)
  for k, fixture in fixtures {
    square.each_tile_around(fixture.at, fixture.kind.radius, tile => {
      if fixture.distance_to(square.center_of(tile)) < 0.75 { nearby[tile] = u8(k) }
    })
  }

  nearby
}

pub fn Plan.is_open(self, place: Vec2) -> Bool {
  place.x.abs() <= square.corner.x
    and place.y.abs() <= square.corner.y
    and @fixtures.all(fixture => fixture.distance_to(place) >= 0)
    and not @walls.stand_on(place)
}

// The nearest place that's inside the square and outside the fixtures.
pub fn Plan.nearest_open(self, place: Vec2) -> Vec2 {
  inside = place.min(square.corner).max(square.corner * -1)
  fixture = @fixtures[@nearby[tile_at(inside)] else return inside]
  if fixture.distance_to(inside) >= 0 { return inside }
  fixture.at + ((inside - fixture.at).normalize() else vec2(0, 1)) * fixture.kind.radius
}
