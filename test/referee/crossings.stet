// No person, grease or prize crosses a wall, and nobody is inside one. This goes by the walls as
// they're drawn, and not by the tiles that the rules keep people off.
import shading { Vec2 }
import /site/src/rules/walls { Span }
import ./frame { Frame }
import ./paving { center_of, tile_count, tile_under }

// `is_near` has an item for each tile, which is true within 5 meters of a wall.
pub type Survey { walls: List<Span>, is_near: List<Bool> }

pub fn Survey.new(walls: List<Span>) -> Survey {
  is_near = List.filled_by(tile_count, tile => {
    center = center_of(tile)
    walls.any(wall => meets(wall, center, center, 5))
  })

  Survey { walls, is_near }
}

// Whether any of the line between two places is within a margin of the wall's own line.
fn meets(wall: Span, one: Vec2, other: Vec2, margin: F32) -> Bool {
  (low, high) = (wall.from.min(wall.to) - margin, wall.from.max(wall.to) + margin)
  var enters: F32 = 0, leaves: F32 = 1
  for axis in 0..2 {
    (start, length) = (one.component(axis), (other - one).component(axis))
    (near, far) = (low.component(axis) - start, high.component(axis) - start)
    if length == 0 {
      if near > 0 or far < 0 { return false }
    } else {
      enters = max(enters, min(near / length, far / length))
      leaves = min(leaves, max(near / length, far / length))
    }
  }

  enters <= leaves
}

pub fn is_wall_between(walls: [Span], one: Vec2, other: Vec2, margin: F32 = 0.9) -> Bool {
  walls.any(wall => meets(wall, one, other, margin))
}

pub fn Survey.foul(self, before: Frame, after: Frame) -> Text? {
  if @walls.is_empty() { return none }
  for who, person in after.people {
    was = before.people[who]
    if not @is_near[tile_under(person.at)] and (person.at - was.at).length() < 3 { continue }
    if is_wall_between(@walls, was.at, person.at) { return "neighbor {who} went into a wall" }
    is_bowled = was.stance == :standing and person.stance == :sliding
    if is_bowled and not @has_beside(who, after, other => after.people[other].stance == :sliding) {
      return "neighbor {who} was bowled over from across a wall"
    }

    if before.on_people[who] == 0
        and after.on_people[who] > 0
        and not @could_be_smeared(who, before, after) {
      return "neighbor {who} was smeared from across a wall"
    }
  }

  for tile, drops in after.on_ground {
    if drops != before.on_ground[tile]
        and @is_near[tile]
        and is_wall_between(@walls, center_of(tile), center_of(tile)) {
      return "tile {tile} was smeared under a wall"
    }
  }

  for k, holder in after.holders {
    (some(giver), some(taker)) = (before.holders[k], holder) else continue
    if is_wall_between(@walls, after.people[giver].at, after.people[taker].at) {
      return "prize {k} crossed a wall"
    }
  }

  none
}

fn Survey.could_be_smeared(self, who: Size, before: Frame, after: Frame) -> Bool {
  tile = tile_under(after.people[who].at)
  max(before.on_ground[tile], after.on_ground[tile]) > 0
    or @has_beside(who, after, other => after.on_people[other] > 0)
}

// Two who touched may since have been elbowed a little way around a corner, so this only asks that
// the middle of the wall isn't between them.
fn Survey.has_beside(self, who: Size, frame: Frame, matches: fn(Size) -> Bool) -> Bool {
  at = frame.people[who].at
  for other, person in frame.people {
    if other == who or (person.at - at).length_squared() > 9 { continue }
    if matches(other) and not is_wall_between(@walls, at, person.at, margin: 0.1) { return true }
  }

  false
}
