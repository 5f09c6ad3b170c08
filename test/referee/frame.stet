// All that the referee sees of a day at one tick. It doesn't see the ladders or use the rules' own
// measures, so that it can't share their mistakes.
import /site/src/rules/day { Day }
import /site/src/rules/neighbor { Neighbor }

pub data Frame { people: List<Neighbor> }

pub fn Frame.new(day: Day) -> Frame { Frame { people: day.people } }
