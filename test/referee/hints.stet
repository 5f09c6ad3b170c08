// A hint is a whole pair of lanes: a white one in to the pole, and then a yellow one out from it.
import /site/src/rules/auntie
import /site/src/rules/day { Day }
import /site/src/rules/lanes { Arrow }
import /site/src/rules/walls { Span }
import ./crossings

// However messy the square is, Auntie has one to give. She's only asked every 60 ticks.
pub fn foul(day: Day) -> Text? {
  if day.phase != :playing or day.tick % 60 != 0 { return none }
  is_whole = is_whole_pair(auntie.give_hint(day).arrows(), day.plan.walls.stretches)
  if is_whole { none } else { "a hint wouldn't be whole" }
}

pub fn is_whole_pair(arrows: [Arrow], walls: [Span]) -> Bool {
  turn = arrows.find_where(arrow => arrow.is_exit) else return false
  turn > 0
    and arrows[turn..].all(arrow => arrow.is_exit)
    and arrows.all(arrow => not arrow.is_broken)
    and is_one_row(arrows[..turn], walls)
    and is_one_row(arrows[turn..], walls)
    and arrows[turn - 1].at.length() < 10
    and arrows[turn].at.length() < 12
}

// Whether a lane has no gap, and meets no wall.
fn is_one_row(arrows: [Arrow], walls: [Span]) -> Bool {
  for k in 1..arrows.size {
    (from, to) = (arrows[k - 1].at, arrows[k].at)
    if (to - from).length() >= 2.6 or crossings.is_wall_between(walls, from, to) { return false }
  }

  true
}
