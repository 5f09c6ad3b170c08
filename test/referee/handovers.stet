// It takes somebody at the top of a clean pole to get a prize, and it then goes from hand to hand.
import /site/src/rules/neighbor { Neighbor }
import ./frame { Frame }

const top_height: F32 = 70.5

pub fn foul(before: Frame, after: Frame) -> Text? {
  for k, holder in after.holders {
    is_fair = match (before.holders[k], holder) {
      (none, none) => true
      (some(_), none) => false
      (some(giver), some(taker)) => can_reach(after.people[giver], after.people[taker])
      (none, some(taker)) => after.on_pole.sum() == 0
        and after.people.any(
          giver => giver.height == top_height and can_reach(giver, after.people[taker])
        )
    }

    if not is_fair { return "prize {k} jumped" }
  }

  none
}

fn can_reach(one: Neighbor, other: Neighbor) -> Bool {
  (one.at - other.at).length() < 2.6 and (one.height - other.height).abs() < 2.6
}
