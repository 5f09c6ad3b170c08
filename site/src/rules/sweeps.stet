// Auntie's plan, which has the same shape in any square.
import shading { Vec2 }

// The places that her hand passes through, one to a tick.
pub data Sweeps { way_in: List<Vec2> = [], way_out: List<Vec2> = [] }

// She sweeps the way in, then the way out, and then rests.
pub fn Sweeps.hand_at(self, beat: Size) -> Vec2? {
  if beat < @way_in.size { @way_in[beat] } else { @way_out.get(beat - @way_in.size) }
}
