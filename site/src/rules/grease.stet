// Where all the grease is, in drops. Other modules can only move it by `brush`, `tread` and `wipe`,
// so whatever they do, it moves by touch and its total stays the same.
import ./neighbor { Neighbor }
import ./square { level_count, tile_at, tile_count }

// A shirt or a tile with this many drops is greasy, and smears whoever touches it.
pub const greasy_from = 100

// Until it has this many, a shirt only leaves a handprint on others. Beyond that it shares freely.
const runny_from = 230
const handprint = 8

// A shirt with this many is soaked through. It's no footing at all, and it drips on the ground.
pub const soaked_from = 500

// What a clean shirt takes off the pole in one hug, and what a greasy one does.
pub const armful = 84_000
pub const dab = 200

pub type Grease {
  pub readonly on_pole: List<Size>,
  pub readonly on_people: List<Size>,
  pub readonly on_ground: List<Size>,
  pub readonly total: Size,
} where on_pole.size == level_count and on_ground.size == tile_count
  claim @on_pole.sum() + @on_people.sum() + @on_ground.sum() == @total

// Not a drop has been made or lost, and no level of the pole is greasier than it was.
pub spec fn Grease.is_conserved_since(self, earlier: Grease) -> Bool {
  @on_pole.sum() + @on_people.sum() + @on_ground.sum()
      == earlier.on_pole.sum() + earlier.on_people.sum() + earlier.on_ground.sum()
    and every level in 0..level_count { @on_pole[level] <= earlier.on_pole[level] }
}

// Each level of the pole that has changed is in somebody's reach.
pub spec fn Grease.is_wiped_only_by(self, people: [Neighbor], earlier: Grease) -> Bool {
  every level in 0..level_count {
    @on_pole[level] == earlier.on_pole[level]
      or any who in 0..people.size { people[who].level_in_reach() == level }
  }
}

// Each shirt that has changed is on somebody who can reach the pole.
pub spec fn Grease.is_taken_only_by(self, people: [Neighbor], earlier: Grease) -> Bool {
  @on_people.size == earlier.on_people.size and every who in 0..@on_people.size {
    @on_people[who] == earlier.on_people[who]
      or (who < people.size and people[who].level_in_reach() is not none)
  }
}

// Each tile that has changed has somebody's feet on it.
pub spec fn Grease.is_trodden_only_by(self, people: [Neighbor], earlier: Grease) -> Bool {
  every tile in 0..tile_count {
    @on_ground[tile] == earlier.on_ground[tile]
      or any who in 0..people.size { people[who].stands_on(tile) }
  }
}

// At first all of it is on the pole.
pub fn Grease.new(coat: List<Size>, people: Size) -> Grease {
  require coat.size == level_count
  claim result.on_pole == coat and result.total == coat.sum()
  claim result.on_people.size == people and result.on_people.all(drops => drops == 0)

  Grease {
    on_pole: coat,
    on_people: List.filled(people, 0),
    on_ground: List.filled(tile_count, 0),
    total: coat.sum(),
  }
}

pub fn Grease.is_greasy(self, who: Size) -> Bool { @on_people[who] >= greasy_from }

// The lowest level that still has grease on it, or none once the pole is clean.
pub fn Grease.lowest_on_pole(self) -> Size? { @on_pole.find_where(drops => drops > 0) }

// If two people touch, the greasier one smears the other.
pub fn Grease.brush(edit self, people: [Neighbor], one: Size, other: Size) {
  spec before = old @on_people
  claim identical(self, Grease { ..old self, on_people: @on_people })
  claim @on_people.size == before.size
  claim every who in 0..before.size { who == one or who == other or @on_people[who] == before[who] }
  claim if not people[one].touches(people[other]) { @on_people == before }
  claim if people[one].touches(people[other]) and max(before[one], before[other]) >= greasy_from {
    @on_people[one] > 0 and @on_people[other] > 0
  }

  if not people[one].touches(people[other]) { return }
  is_slithering = people[one].stance == :sliding or people[other].stance == :sliding
  (mine, theirs) = (@on_people[one], @on_people[other])
  drops = if theirs > mine {
    smear(theirs, mine, is_slithering)
  } else {
    -smear(mine, theirs, is_slithering)
  }

  @on_people[one] += drops
  @on_people[other] -= drops
}

// The drops that pass between two shirts in one tick. People who slither over each other share far
// more than those who brush past.
fn smear(greasier: Size, cleaner: Size, is_slithering: Bool) -> Int {
  if greasier >= runny_from {
    return (greasier - cleaner) / (if is_slithering { 5 } else { 60 })
  }

  if greasier >= greasy_from and cleaner < handprint { 1 } else { 0 }
}

// Someone who's on the ground leaves grease on the tile under them, or picks some up from it.
pub fn Grease.tread(edit self, people: [Neighbor], who: Size) {
  spec before = old self
  claim @total == before.total and @on_pole == before.on_pole
  claim @on_people.size == before.on_people.size
  claim every other in 0..@on_people.size {
    other == who or @on_people[other] == before.on_people[other]
  }

  claim every other in 0..tile_count {
    other == tile_at(people[who].at) or @on_ground[other] == before.on_ground[other]
  }

  claim if people[who].height > 0 { identical(self, before) }

  if people[who].height > 0 { return }
  tile = tile_at(people[who].at)
  drops = (@on_ground[tile] - @on_people[who]) / 120
  can_pass = if drops > 0 {
    @on_ground[tile] >= greasy_from
  } else {
    @on_people[who] >= soaked_from
  }

  if not can_pass { return }
  @on_people[who] += drops
  @on_ground[tile] -= drops
}

// Someone who can reach the pole wipes the level that they're at. Returns how much came off.
pub fn Grease.wipe(edit self, people: [Neighbor], who: Size) -> Size {
  spec before = old self
  spec reached = people[who].level_in_reach()
  claim @total == before.total and @on_ground == before.on_ground
  claim @on_people.size == before.on_people.size
  claim every other in 0..@on_people.size {
    @on_people[other] == before.on_people[other] + (if other == who { result } else { 0 })
  }

  claim every other in 0..level_count {
    @on_pole[other] == before.on_pole[other] - (if reached == other { result } else { 0 })
  }

  claim if reached is some(at) and before.on_pole[at] > 0 { result > 0 } else { result == 0 }
  claim if reached is some(at) and not before.is_greasy(who) and before.on_pole[at] <= armful {
    @on_pole[at] == 0
  }

  level = people[who].level_in_reach() else return 0
  drops = min(@on_pole[level], if @is_greasy(who) { dab } else { armful })
  @on_pole[level] -= drops
  @on_people[who] += drops
  drops
}
