// Nobody rises, or stays up, without somebody underneath.
import shading { Vec2 }
import /site/src/rules/neighbor { Neighbor }
import ./frame { Frame }

const shoulder_height: F32 = 1.5

// Whoever rises has to be within a body's width. A swaying tower stretches that by a hand for those
// who are only holding on.
const body_width: F32 = 0.66
const farthest_lean: F32 = 0.8

pub fn foul(before: Frame, after: Frame) -> Text? {
  var tower = after.people.filter(person => person.stance == :climbing)
  tower.sort_with((a, b) => a.height < b.height)
  for who, person in after.people {
    was = before.people[who]
    if person.height == 0 { continue }
    lean = if person.height > was.height { body_width } else { farthest_lean }
    is_fair = if person.stance != :sliding {
      lowest = tower.partition_point(other => other.height < person.height - shoulder_height)
      tower[lowest..].any(other => holds_up(other, person.at, person.height, lean))
    } else if was.stance == :sliding {
      0 < person.height < was.height
    } else {
      // The tower has only just let go, and its foot has scattered since they last climbed.
      before.people.any(other => other != was and holds_up(other, was.at, person.height, lean))
    }

    if not is_fair { return "neighbor {who} has nobody underneath" }
  }

  none
}

fn holds_up(holder: Neighbor, at: Vec2, height: F32, lean: F32) -> Bool {
  0 < height - holder.height <= shoulder_height and (at - holder.at).length() < lean
}
