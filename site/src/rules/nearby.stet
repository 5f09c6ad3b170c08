// Finds who's near whom, by sorting the people by the tile that they're over.
import ./neighbor { Neighbor }
import ./square { columns, tile_at, tile_count }

// The people over a tile are `order[starts[tile]..starts[tile + 1]]`.
pub type Nearby { starts: List<u32>, order: List<u32> }

pub fn Nearby.new(people: [Neighbor]) -> Nearby {
  // The empty tiles at the end let the last row look at the row after it.
  var starts = List.filled(tile_count + columns + 2, u32(0))
  for person in people { starts[tile_at(person.at)] += 1 }
  for tile in 1..starts.size { starts[tile] += starts[tile - 1] }

  // Each count now marks the end of a tile's people, and moves back as they're put in.
  var order = List.filled(people.size, u32(0))
  for who, person in people {
    tile = tile_at(person.at)
    starts[tile] -= 1
    order[starts[tile]] = u32(who)
  }

  Nearby { starts, order }
}

// Visits each pair that's within a meter once, along with some that are farther apart.
pub fn Nearby.each_pair(self, visit: fn(Size, Size)) {
  for tile in 0..tile_count {
    for k in @starts[tile]..@starts[tile + 1] {
      for other in @order[k + 1..@starts[tile + 2]] { visit(@order[k], other) }
      for other in @order[@starts[tile + columns - 1]..@starts[tile + columns + 2]] {
        visit(@order[k], other)
      }
    }
  }
}
