// How the pole is greased in the morning, and why there are always enough clean shirts for it.
import random
import ./grease { Grease, armful }
import ./square { level_count, neighbor_count, top_level }
import ./tower { people_in }

// The foot of the pole is left bare, so that even the first tower has some way to fall.
pub const bare_levels = 16

pub fn grease_the_pole(seed: u32) -> Grease {
  claim result.on_people.size == 20_000 and result.on_people.all(drops => drops == 0)
  claim shirts_to_win(result.on_pole) <= result.on_people.size
  claim every level in bare_levels..top_level { result.on_pole[level] > 0 }

  var rng = random.new(seed), coat = List<Size>()
  for level in 0..top_level {
    // It's laid on thicker toward the top.
    thickness = (armful - rng.below(armful / 4)) * level / top_level
    coat.push(if level < bare_levels { 0 } else { thickness })
  }

  // The prizes hang from the top level, so that's bare too.
  coat.push(0)
  proof one_tower_per_level(coat, top_level)
  Grease(coat, neighbor_count)
}

// The clean shirts that a wasteful crowd would need. It builds a whole tower for each armful, never
// uses anyone twice, and then builds one more to fetch the prizes.
pub spec fn shirts_to_win(coat: [Size]) -> Int {
  shirts_to_wipe(coat, level_count) + people_in(level_count)
}

// The shirts that it spends on the lowest `levels` levels.
spec fn shirts_to_wipe(coat: [Size], levels: Size) -> Int {
  require levels <= coat.size

  if levels == 0 { return 0 }
  towers = (coat[levels - 1] + armful - 1) / armful
  shirts_to_wipe(coat, levels - 1) + towers * people_in(levels)
}

// If no level has more than an armful, the towers add up to no more than a pyramid of people.
proof fn one_tower_per_level(coat: [Size], levels: Size) {
  require levels <= coat.size <= level_count and coat.all(drops => drops <= armful)
  claim 6 * shirts_to_wipe(coat, levels) <= levels * (levels + 1) * (levels + 2)

  if levels > 0 { one_tower_per_level(coat, levels - 1) }
}

expect grease_the_pole(1).on_pole == grease_the_pole(1).on_pole
expect grease_the_pole(1).on_pole != grease_the_pole(2).on_pole
