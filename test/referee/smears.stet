// Grease only moves by touch. So whatever has more or less of it than a tick ago has to be touching
// something that it could have come from or gone to.
import shading { Vec2, vec2 }
import /site/src/rules/neighbor { Neighbor }
import ./frame { Frame }
import ./paving { tile_count, tile_under }

pub fn foul(before: Frame, after: Frame) -> Text? {
  floor = Floor(after.people)
  for level, drops in after.on_pole {
    if drops != before.on_pole[level] and not after.people.any(one => hugged_by(one) == level) {
      return "nobody touched level {level}"
    }
  }

  for tile, drops in after.on_ground {
    if drops == before.on_ground[tile] { continue }
    if not floor.any_over(tile, who => after.people[who].height == 0) {
      return "nobody trod on tile {tile}"
    }
  }

  for who, drops in after.on_people {
    if drops != before.on_people[who] and not is_explained(who, before, after, floor) {
      return "nothing touched neighbor {who}"
    }
  }

  none
}

fn is_explained(who: Size, before: Frame, after: Frame, floor: Floor) -> Bool {
  person = after.people[who]
  has_gained = after.on_people[who] > before.on_people[who]
  if has_gained and hugged_by(person) is some(level) {
    if after.on_pole[level] < before.on_pole[level] { return true }
  }

  tile = tile_under(person.at)
  if person.height == 0 {
    if after.on_ground[tile] != before.on_ground[tile] { return true }

    // A puddle stays the same if one of the people in it picks up just what another drips.
    is_shared = floor.any_over(tile, other => other != who and after.on_people[other] > 0)
    if after.on_ground[tile] > 0 and is_shared { return true }
  }

  floor.any_from(person.at, other => {
    has_grease = after.on_people[other] > 0
    other != who and has_grease and may_have_touched(person, after.people[other])
  })
}

// Two who touched have been elbowed apart by the end of the tick, and perhaps out of a fixture that
// they ran into.
fn may_have_touched(one: Neighbor, other: Neighbor) -> Bool {
  elbowed = (one.squeeze + other.squeeze) * 0.35
  ran = (one.velocity.length() + other.velocity.length()) / 30
  (one.at - other.at).length() < 0.66 + elbowed + ran and (one.height - other.height).abs() < 1.9
}

// The level of the pole that somebody has their arms around.
fn hugged_by(person: Neighbor) -> Int? {
  if person.at.length() <= 1.3 { (person.height / 1.5).to_int_clamped() } else { none }
}

// The people over each tile, as a chain that starts in `first` and goes on in `next`.
type Floor { first: List<u16?>, next: List<u16?> }

fn Floor.new(people: [Neighbor]) -> Floor {
  var first: List<u16?> = List.filled(tile_count, none), next = List<u16?>()
  for who, person in people {
    next.push(replace(edit first[tile_under(person.at)], u16(who)))
  }

  Floor { first, next }
}

fn Floor.any_over(self, tile: Int, matches: fn(Size) -> Bool) -> Bool {
  var link = @first[tile]
  while link is some(who) {
    if matches(who) { return true }
    link = @next[who]
  }

  false
}

// Asks about everybody, starting with those around a place.
fn Floor.any_from(self, place: Vec2, matches: fn(Size) -> Bool) -> Bool {
  for y in [0, -1, 1] {
    for x in [0, -1, 1] {
      if @any_over(tile_under(place + vec2(F32(x), F32(y))), matches) { return true }
    }
  }

  for who in 0..@next.size {
    if matches(who) { return true }
  }

  false
}
