// A hint is a pair of lanes that Auntie sweeps on an empty square, so that the player's own can't
// change their colors.
import shading { Vec2 }
import ./lanes { Arrow, Lanes }
import ./scout
import ./sweeps { Sweeps }
import ./walls { Walls }

pub type Hint { pub readonly way_in: List<Arrow>, pub readonly way_out: List<Arrow> }
  // The way in is white, the exit is yellow, and no wall breaks either.
  claim @way_in.size > 0, @way_out.size > 0
  claim every arrow in @way_in { not arrow.is_exit and not arrow.is_broken }
  claim every arrow in @way_out { arrow.is_exit and not arrow.is_broken }

// In a very messy square, a plan's way in may start off like an exit, or be cut by the way out.
// Then she goes by the streets alone.
pub fn Hint.new(planned: Sweeps, walls: Walls) -> Hint {
  if_sound(planned, walls)
    else if_sound(scout.plan_for_empty_streets(walls), walls)
    else panic("Empty streets always have room for a pair of lanes.")
}

fn if_sound(sweeps: Sweeps, walls: Walls) -> Hint? {
  (way_in, way_out) = (sweep_alone(sweeps.way_in, walls), sweep_alone(sweeps.way_out, walls))
  is_cut = way_out.any(exit => way_in.any(arrow => exit.is_drawn_over(arrow)))
  if is_cut or not is_lane(way_in, false) or not is_lane(way_out, true) { return none }
  Hint { way_in, way_out }
}

fn sweep_alone(places: [Vec2], walls: Walls) -> List<Arrow> {
  var sketch = Lanes(walls)
  sketch.sweep(places)
  sketch.arrows
}

fn is_lane(arrows: [Arrow], is_exit: Bool) -> Bool {
  not arrows.is_empty() and arrows.all(arrow => arrow.is_exit == is_exit and not arrow.is_broken)
}

pub fn Hint.arrows(self) -> List<Arrow> { @way_in + @way_out }
