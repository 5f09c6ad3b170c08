// All that the referee sees of a day at one tick. It doesn't see the ladders or use the rules' own
// measures, so that it can't share their mistakes.
import /site/src/rules/day { Day }
import /site/src/rules/neighbor { Neighbor }
import /site/src/rules/tumble { Style }

// `fall` is how a tower fell, if one did in this very tick.
pub data Frame {
  people: List<Neighbor>,
  on_pole: List<Size> = [],
  on_people: List<Size> = [],
  on_ground: List<Size> = [],
  holders: List<Size?> = [],
  fall: Style? = none,
}

pub fn Frame.new(day: Day) -> Frame {
  Frame {
    people: day.people,
    on_pole: day.grease.on_pole,
    on_people: day.grease.on_people,
    on_ground: day.grease.on_ground,
    holders: day.prizes.map(prize => prize.holder),
    fall: if day.falls.last() is some(fall) and fall.tick == day.tick { fall.style } else { none },
  }
}
