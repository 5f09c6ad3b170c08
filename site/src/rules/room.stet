// A crowd takes up room. A patch is any two tiles by two, and is named by its back left tile. Each
// square meter lies inside one, so it holds no more people than a patch does.
import shading { Vec2 }
import ./neighbor { Neighbor }
import ./square { Tile, columns, rows, tile_at }

// Whoever is on their feet, in a patch that they didn't start in, is one of at most 40 there. So
// only the end of a slide can make it more.
pub spec fn overfill_no_patch(people: [Neighbor], starts: [Vec2]) -> Bool {
  starts.size == people.size and every patch in 0..(rows - 1) * columns {
    patch % columns == columns - 1
      or heads_in(patch, people.map(tile_taken_by)) <= 40
      or every who, person in people {
        tile_taken_by(person) is not some(tile)
          or not is_in(patch, tile)
          or is_in(patch, tile_at(starts[who]))
      }
  }
}

spec fn is_in(patch: Int, tile: Int) -> Bool {
  tile == patch or tile == patch + 1 or tile == patch + columns or tile == patch + columns + 1
}

spec fn heads_in(patch: Int, taken: [Tile?]) -> Int {
  heads_on(patch, taken)
    + heads_on(patch + 1, taken)
    + heads_on(patch + columns, taken)
    + heads_on(patch + columns + 1, taken)
}

spec fn heads_on(tile: Int, taken: [Tile?]) -> Int { taken.count(it => it == tile) }

// The tower and its slides are heaps, so they take none.
fn tile_taken_by(person: Neighbor) -> Tile? {
  if person.stance is :standing | :laughing { tile_at(person.at) } else { none }
}
