// The prizes come down just when the day is won, and then go out over the crowd.
import shading { Vec2 }
import ./frame { Frame }

const clearing_radius: F32 = 17

// `yard` is the corner of the pole's yard, and is none in an open square. `outside` has the prizes
// that have been seen beyond it.
pub type Procession { yard: Vec2?, outside: Set<Size> = Set() }

pub fn Procession.new(yard: Vec2?) -> Procession { Procession { yard } }

pub fn Procession.follow(edit self, frame: Frame) {
  yard = @yard else return
  for prize, holder in frame.holders {
    at = frame.people[holder else continue].at
    if (at / yard).max_abs_component() > 1.1 { @outside.add(prize) }
  }
}

pub fn Procession.foul(self, evening: Frame, is_won: Bool) -> Text? {
  for prize, holder in evening.holders {
    if (holder is none) == is_won { return "prize {prize} is in the wrong place" }
    at = evening.people[holder else continue].at

    // Streets may lead back past the pole, so there it's enough to have been seen outside the yard.
    has_gone_out = if @yard is none { at.length() >= clearing_radius } else { @outside.has(prize) }
    if not has_gone_out { return "prize {prize} never went out" }
  }

  none
}
