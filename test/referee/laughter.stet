// Everybody who falls gets up laughing, whether they were in the tower or only in its way.
import /site/src/rules/neighbor { Neighbor }
import ./frame { Frame }

pub fn foul(before: Frame, after: Frame) -> Text? {
  for who, person in after.people {
    was = before.people[who]
    if not may_follow(was, person) {
      return "neighbor {who} is {person.stance.name} after {was.seconds_in_stance} s {was.stance.name}"
    }
  }

  none
}

fn may_follow(was: Neighbor, now: Neighbor) -> Bool {
  seconds = was.seconds_in_stance
  match (was.stance, now.stance) {
    (:standing, :standing | :climbing | :sliding) | (:climbing, :climbing | :sliding) => true
    (:sliding, :sliding) => seconds < now.seconds_in_stance < 6
    (:sliding, :laughing) => now.height == 0 and now.seconds_in_stance == 0
    (:laughing, :laughing) => seconds < now.seconds_in_stance < 4

    // They may join a tower, or be bowled over again, in the very tick that they get up.
    (:laughing, _) => seconds > 1.9
    else => false
  }
}
