// Nobody rises, or stays up, without somebody underneath.
import shading { Vec2 }
import /site/src/rules/neighbor { Neighbor }
import ./frame { Frame }

const shoulder_height: F32 = 1.5
const body_width: F32 = 0.66

pub fn foul(before: Frame, after: Frame) -> Text? {
  var tower = after.people.filter(person => person.stance == :climbing)
  tower.sort_with((a, b) => a.height < b.height)
  for who, person in after.people {
    was = before.people[who]
    if person.height == 0 { continue }
    is_fair = if person.stance != :sliding {
      lowest = tower.partition_point(other => other.height < person.height - shoulder_height)
      tower[lowest..].any(other => holds_up(other, person.at, person.height))
    } else if was.stance == :sliding {
      0 < person.height < was.height
    } else {
      // The tower has only just let go. Somebody who ran up to it in this tick wasn't there before.
      was_held = before.people.any(other => other != was and holds_up(other, was.at, person.height))
      (was_held or was.stance != :climbing) and is_over_the_tower(person, before, after)
    }

    if not is_fair { return "neighbor {who} has nobody underneath" }
  }

  none
}

// The foot of a tower that has only just let go may have been elbowed since it held them up.
fn is_over_the_tower(person: Neighbor, before: Frame, after: Frame) -> Bool {
  for who, other in after.people {
    if other.stance is :standing | :laughing or before.people[who].stance == :sliding { continue }
    if holds_up(other, person.at, person.height, elbowed: other.squeeze * 0.35) { return true }
  }

  false
}

fn holds_up(holder: Neighbor, at: Vec2, height: F32, elbowed: F32 = 0) -> Bool {
  0 < height - holder.height <= shoulder_height and (at - holder.at).length() < body_width + elbowed
}
