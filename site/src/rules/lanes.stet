// Lanes are what a sweep of the pointer leaves behind: a row of arrows that people follow until it
// fades.
import shading { Vec2, smoothstep }
import ./square { tick_seconds, tile_at, tile_count }
import ./walls { Walls }

const arrow_spacing: F32 = 2.5
pub const lifetime: F32 = 30

// People come from `reach` away to join a lane, and squeeze in to about `half_width` of its middle.
pub const reach: F32 = 7
const half_width: F32 = 3.2

// A sweep leaves no more than this many, and the oldest go early, so that scribbling can't slow the
// game.
const most_arrows = 400

// A sweep that heads away from the pole from this near it makes an exit, which is for the greasy.
const exit_radius: F32 = 45

// A broken arrow marks where a sweep met a wall, and nobody follows it.
pub data Arrow {
  at: Vec2,
  heading: Vec2,
  is_exit: Bool = false,
  is_broken: Bool = false,
  age: F32 = 0,
}

// What a lane asks of someone: `way` follows it, and `aside` gets out of its way.
pub data Flow { way: Vec2, aside: Vec2, is_exit: Bool }

// `flow` has an item for each tile, and `pen` is the latest arrow of the sweep that's being made.
pub type Lanes {
  pub readonly arrows: List<Arrow> = [],
  walls: Walls,
  flow: List<Flow?>,
  pen: Arrow? = none,
  is_flow_stale: Bool = false,
}
  claim @flow.size == tile_count

pub fn Lanes.new(take walls: Walls = Walls.open()) -> Lanes {
  Lanes { walls, flow: List.filled(tile_count, none) }
}

// Starts a sweep, or carries it on in a straight line.
pub fn Lanes.sweep_to(edit self, place: Vec2) {
  goal = place.min(square.corner).max(square.corner * -1)
  var pen = @pen else Arrow { at: goal, heading: Vec2.zero() }
  while (goal - pen.at).length() >= arrow_spacing {
    pen = @next_arrow(pen, goal)
    @add(pen)
  }

  @pen = pen
}

fn Lanes.next_arrow(self, pen: Arrow, goal: Vec2) -> Arrow {
  heading = (goal - pen.at).normalize_or_zero()
  at = pen.at + heading * arrow_spacing
  is_broken = @walls.stand_on(at) or (not @walls.stand_on(pen.at) and @walls.hide(pen.at, at))
  Arrow { at, heading, is_exit: @leads_out(pen, at, heading), is_broken }
}

// An exit goes on being one until it turns back toward the pole. But the streets wind, so outside
// the pole's yard a sweep keeps its color, whichever way it turns, and so does one that's coming
// in.
fn Lanes.leads_out(self, pen: Arrow, at: Vec2, heading: Vec2) -> Bool {
  outward = heading.dot(at.normalize_or_zero())
  starts_exit = outward > 0.4 and at.length() < exit_radius
  if @walls.is_in_yard(at) {
    return if pen.is_exit {
      outward > -0.7
    } else {
      starts_exit and not @walls.is_entering_yard(pen.at, at)
    }
  }

  is_first = pen.heading == Vec2.zero()
  if not is_first { return pen.is_exit }
  (starts_exit and not @walls.hide(at, Vec2.zero())) or @carries_on_an_exit(pen.at, heading)
}

// Whether a sweep starts where the last one left an exit, and doesn't double back along it.
fn Lanes.carries_on_an_exit(self, start: Vec2, heading: Vec2) -> Bool {
  @arrows.last() is some(tip)
    and tip.is_exit
    and (tip.at - start).length() < reach
    and not @walls.hide(tip.at, start)
    and tip.heading.dot(heading) > -0.7
}

pub fn Lanes.end_sweep(edit self) { @pen = none }

// Makes a whole sweep, from place to place.
pub fn Lanes.sweep(edit self, places: [Vec2]) {
  for place in places { @sweep_to(place) }
  @end_sweep()
}

pub fn Lanes.clear(edit self) { self = Lanes(@walls) }

// A new arrow rubs out those that it's drawn over.
pub fn Arrow.is_drawn_over(self, other: Arrow) -> Bool {
  (other.at - @at).length() <= arrow_spacing * 0.95
}

fn Lanes.add(edit self, arrow: Arrow) {
  @arrows.retain(other => not arrow.is_drawn_over(other))
  while @arrows.size >= most_arrows { _ = @arrows.remove(0) }
  @arrows.push(arrow)
  @is_flow_stale = true
}

// Adds lanes that somebody else has swept. The rest of a sweep that's being made is a new one.
pub fn Lanes.lay_over(edit self, laid: [Arrow]) {
  claim @are_laid_over(old self, laid)

  @arrows.retain(other => not laid.any(arrow => arrow.is_drawn_over(other)))
  @arrows.extend(laid)
  @is_flow_stale = true
  @pen = @pen.map(pen => Arrow { at: pen.at, heading: Vec2.zero() })
}

// All the laid arrows are there, and nothing else is new. No other arrow has gone, unless it was
// within 3 meters of one of them.
pub spec fn Lanes.are_laid_over(self, before: Lanes, laid: [Arrow]) -> Bool {
  (every arrow in laid { is_among(arrow, @arrows) })
    and (every arrow in @arrows { is_among(arrow, laid) or is_among(arrow, before.arrows) })
    and every own in before.arrows {
      is_among(own, @arrows) or any arrow in laid { (own.at - arrow.at).length() <= 3 }
    }
}

spec fn is_among(arrow: Arrow, arrows: [Arrow]) -> Bool {
  any other in arrows { identical(other, arrow) }
}

pub fn Lanes.step(edit self) {
  count = @arrows.size
  for edit arrow in @arrows { arrow.age += tick_seconds }
  @arrows.retain(arrow => arrow.age < lifetime)
  if replace(edit @is_flow_stale, false) or @arrows.size != count { @chart_flow() }
}

// Each tile follows the nearest arrow that's on its own side of the walls.
fn Lanes.chart_flow(edit self) {
  claim every tile in 0..tile_count {
    @flow[tile] is none or any arrow in @arrows {
      not arrow.is_broken
        and @walls.let_through(square.center_of(tile), arrow.at)
        and identical(@flow[tile], some(arrow.flow_from(arrow.at - square.center_of(tile))))
    }
  }

  var nearest = List.filled(tile_count, reach)
  @flow.fill(none)
  for arrow in @arrows {
    if arrow.is_broken { continue }
    square.each_tile_around(arrow.at, reach, tile => {
      center = square.center_of(tile)
      offset = arrow.at - center
      if offset.length() < nearest[tile] and @walls.are_clear_of(center, arrow.at) {
        nearest[tile] = offset.length()
        @flow[tile] = arrow.flow_from(offset)
      }
    })
  }
}

// The flow for someone who has the arrow at this offset: along it, and in from the side.
fn Arrow.flow_from(self, offset: Vec2) -> Flow {
  sideways = offset - @heading * offset.dot(@heading)
  to_middle = sideways.normalize() else @heading.perpendicular()
  pull = smoothstep(half_width, reach, sideways.length())
  Flow {
    way: (@heading + to_middle * pull).normalize_or_zero(),
    aside: to_middle * -smoothstep(half_width * 1.5, half_width, sideways.length()),
    is_exit: @is_exit,
  }
}

pub fn Lanes.flow_at(self, place: Vec2) -> Flow? { @flow[tile_at(place)] }

// The places where somebody could join an exit.
pub fn Lanes.exits(self) -> List<Vec2> {
  @arrows.filter(arrow => arrow.is_exit and not arrow.is_broken).map(arrow => arrow.at)
}
