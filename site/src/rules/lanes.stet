// Lanes are what a sweep of the pointer leaves behind: a row of arrows that people follow until it
// fades.
import shading { Vec2, smoothstep }
import ./square { clearing_radius, tick_seconds, tile_at, tile_count }

const arrow_spacing: F32 = 2.5
pub const lifetime: F32 = 30

// People come from `reach` away to join a lane, and squeeze in to about `half_width` of its middle.
pub const reach: F32 = 7
const half_width: F32 = 2.2

// Past this many, the oldest arrows go early, so that scribbling can't slow the game.
const most_arrows = 400

pub data Arrow { at: Vec2, heading: Vec2, age: F32 = 0 }

pub fn Arrow.leads_out(self) -> Bool { @heading.dot(@at) > 0 }

// `flow` is the way to go from each tile, and `pen` is where the current sweep left its last arrow.
pub type Lanes {
  pub readonly arrows: List<Arrow> = [],
  flow: List<Vec2>,
  pen: Vec2? = none,
  is_flow_stale: Bool = false,
}

pub fn Lanes.new() -> Lanes { Lanes { flow: List.filled(tile_count, Vec2.zero()) } }

// Starts a sweep, or carries it on in a straight line.
pub fn Lanes.sweep_to(edit self, place: Vec2) {
  goal = place.min(square.corner).max(square.corner * -1)
  var pen = @pen else goal
  while (goal - pen).length() >= arrow_spacing {
    heading = (goal - pen).normalize_or_zero()
    pen += heading * arrow_spacing
    @add(Arrow { at: pen, heading })
  }

  @pen = pen
}

pub fn Lanes.end_sweep(edit self) { @pen = none }

pub fn Lanes.clear(edit self) { self = Lanes() }

// A new arrow rubs out those that it's drawn over.
fn Lanes.add(edit self, arrow: Arrow) {
  @arrows.retain(other => (other.at - arrow.at).length() > arrow_spacing * 0.95)
  if @arrows.size == most_arrows { _ = @arrows.remove(0) }
  @arrows.push(arrow)
  @is_flow_stale = true
}

pub fn Lanes.step(edit self) {
  count = @arrows.size
  for edit arrow in @arrows { arrow.age += tick_seconds }
  @arrows.retain(arrow => arrow.age < lifetime)
  if replace(edit @is_flow_stale, false) or @arrows.size != count { @chart_flow() }
}

// Each tile follows the arrow that's nearest to it.
fn Lanes.chart_flow(edit self) {
  var nearest = List.filled(tile_count, reach)
  @flow.fill(Vec2.zero())
  for arrow in @arrows {
    square.each_tile_around(arrow.at, reach, tile => {
      offset = arrow.at - square.center_of(tile)
      if offset.length() < nearest[tile] {
        nearest[tile] = offset.length()
        @flow[tile] = arrow.merge_from(offset)
      }
    })
  }
}

// The way to go for someone who has the arrow at this offset: along it, and in from the side.
fn Arrow.merge_from(self, offset: Vec2) -> Vec2 {
  sideways = offset - @heading * offset.dot(@heading)
  pull = smoothstep(half_width, half_width * 2, sideways.length())
  (@heading + sideways.normalize_or_zero() * pull).normalize_or_zero()
}

// The way that the lanes lead from a place, or none if there's no lane there.
pub fn Lanes.flow_at(self, place: Vec2) -> Vec2? {
  flow = @flow[tile_at(place)]
  if flow == Vec2.zero() { none } else { flow }
}

// The places near the pole where somebody could join a lane that leads away from it.
pub fn Lanes.exits(self) -> List<Vec2> {
  @arrows
    .filter(arrow => arrow.leads_out() and arrow.at.length() < clearing_radius * 3)
    .map(arrow => arrow.at)
}
