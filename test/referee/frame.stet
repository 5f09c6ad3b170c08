// All that the referee sees of a day at one tick. It doesn't see the ladders or use the rules' own
// measures, so that it can't share their mistakes.
import /site/src/rules/day { Day }
import /site/src/rules/neighbor { Neighbor }

pub data Frame {
  people: List<Neighbor>,
  on_pole: List<Size> = [],
  on_people: List<Size> = [],
  on_ground: List<Size> = [],
  holders: List<Size?> = [],
}

pub fn Frame.new(day: Day) -> Frame {
  Frame {
    people: day.people,
    on_pole: day.grease.on_pole,
    on_people: day.grease.on_people,
    on_ground: day.grease.on_ground,
    holders: day.prizes.map(prize => prize.holder),
  }
}
