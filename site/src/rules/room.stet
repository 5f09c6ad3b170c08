// A crowd takes up room. A patch is any two tiles by two, and is named by its back left tile. Each
// square meter lies inside one, so it holds no more people than a patch does.
import shading { Vec2 }
import ./neighbor { Neighbor, climbers_stay_put, have_same_poses }
import ./square { Tile, columns, rows, tile_at, tile_count }

const most_in_a_patch = 40

// Whoever takes a tile in a patch that they didn't start in is one of at most 40 there. So only the
// end of a slide can make it more. `taken` has the tile that each person takes.
pub spec fn overfill_no_patch(taken: [Tile?], starts: [Vec2]) -> Bool {
  opaque

  starts.size == taken.size and every patch in 0..(rows - 1) * columns {
    patch % columns == columns - 1 or heads_in(patch, taken) <= 40 or every who in 0..taken.size {
      taken[who] is not some(tile) or not is_in(patch, tile) or is_in(patch, tile_at(starts[who]))
    }
  }
}

spec fn is_in(patch: Int, tile: Int) -> Bool {
  tile == patch or tile == patch + 1 or tile == patch + columns or tile == patch + columns + 1
}

spec fn heads_in(patch: Int, taken: [Tile?]) -> Int {
  heads_on(patch, taken)
    + heads_on(patch + 1, taken)
    + heads_on(patch + columns, taken)
    + heads_on(patch + columns + 1, taken)
}

spec fn heads_on(tile: Int, taken: [Tile?]) -> Int { taken.count(it => it == tile) }

// The tower and its slides are heaps, so they take none.
pub fn tile_taken_by(person: Neighbor) -> Tile? {
  if person.stance is :standing | :laughing { tile_at(person.at) } else { none }
}

// Whoever has stepped or been elbowed into a full patch is left where they started the tick.
pub fn turn_back(edit people: [Neighbor], starts: [Vec2]) {
  require starts.size == people.size
  claim overfill_no_patch(people.map(tile_taken_by), starts)
  claim have_same_poses(people, old people), climbers_stay_put(people, old people)
  claim every who, person in people {
    identical(person.at, (old people)[who].at) or identical(person.at, starts[who])
  }

  var floor = Floor(people, starts)
  for who, edit person in people {
    invariant every k in 0..who { floor.taken[k] == tile_taken_by(people[k]) }
    invariant every k in who..people.size {
      floor.taken[k] == tile_taken_by(Neighbor { ..people[k], at: starts[k] })
    }

    invariant overfill_no_patch(floor.taken, starts)

    tile = tile_taken_by(person) else continue
    if floor.taken[who] != tile and not floor.try_step(who, tile) { person.at = starts[who] }
  }

  prove floor.taken == people.map(tile_taken_by)
}

// `taken` has the tile that each person takes, and `heads` has how many are on each tile.
type Floor { taken: List<Tile?>, heads: List<Int> }
  claim @heads.size == tile_count
  claim every tile in 0..tile_count { @heads[tile] == heads_on(tile, @taken) }

fn Floor.new(people: [Neighbor], starts: [Vec2]) -> Floor {
  require starts.size == people.size
  claim result.taken.size == people.size, overfill_no_patch(result.taken, starts)
  claim every who, person in people {
    result.taken[who] == tile_taken_by(Neighbor { ..person, at: starts[who] })
  }

  taken =
    List.filled_by(people.size, who => tile_taken_by(Neighbor { ..people[who], at: starts[who] }))
  var heads = List.filled(tile_count, 0)
  for place in taken {
    if place is some(tile) { heads[tile] += 1 }
  }

  Floor { taken, heads }
}

// Moves somebody to another tile, and returns false if there's no room.
fn Floor.try_step(edit self, who: Size, to: Tile) -> Bool {
  claim every starts: [Vec2] {
    if overfill_no_patch(old @taken, starts) { overfill_no_patch(@taken, starts) }
  }

  claim @taken.size == old @taken.size
  claim every k in 0..@taken.size {
    @taken[k] == (if result and k == who { some(to) } else { (old @taken)[k] })
  }

  from = @taken[who] else panic("Only those on their feet take a step.")
  @heads[from] -= 1
  fits = has_room(to, @heads)
  tile = if fits { to } else { from }
  @taken[who] = tile
  @heads[tile] += 1
  fits
}

// Whether each of the patches that a tile is in has room for one more.
fn has_room(tile: Tile, heads: [Int]) -> Bool {
  not (is_full(tile, heads)
    or is_full(tile - 1, heads)
    or is_full(tile - columns, heads)
    or is_full(tile - columns - 1, heads))
}

fn is_full(patch: Int, heads: [Int]) -> Bool {
  0 <= patch < (rows - 1) * columns
    and patch % columns != columns - 1
    and heads[patch] + heads[patch + 1] + heads[patch + columns] + heads[patch + columns + 1]
      >= most_in_a_patch
}
