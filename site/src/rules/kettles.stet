// What a win is worth.
import ./plan { is_walled }
import ./square { ticks_per_second }

// Auntie may steer for this long at the start of a day, and it still counts as the player's.
pub const grace_ticks = 10 * ticks_per_second

// The seconds to spare that earn two kettles, and three.
pub data Marks { two: Int, three: Int }

pub fn marks_of(seed: u32) -> Marks {
  if is_walled(seed) { Marks { two: 45, three: 90 } } else { Marks { two: 60, three: 120 } }
}

pub fn earned(seed: u32, seconds_to_spare: Int) -> Int {
  claim 1 <= result <= 3
  claim (result >= 2) == (seconds_to_spare >= marks_of(seed).two)
  claim (result == 3) == (seconds_to_spare >= marks_of(seed).three)

  marks = marks_of(seed)
  if seconds_to_spare >= marks.three { 3 } else if seconds_to_spare >= marks.two { 2 } else { 1 }
}

test earned {
  1, 0     => 1
  1, 59    => 1
  1, 60    => 2
  1, 119   => 2
  1, 120   => 3
  4, 119   => 2
  5, 44    => 1
  5, 45    => 2
  1000, 89 => 2
  1000, 90 => 3
}
