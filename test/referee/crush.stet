// A crowd takes up room. The tower and its slides aren't counted, but those who lie laughing are.
import /site/src/rules/neighbor { Neighbor }
import ./frame { Frame }

// People are counted by half meters, so that a heap can't hide on the line between two tiles.
const across = 440
const down = 260

// The most people on any square meter.
pub fn fullest(people: [Neighbor]) -> Int {
  var heads = List.filled(across * down, u16(0)), most: u16 = 0
  for person in people {
    if person.stance is :climbing | :sliding { continue }
    column = (person.at.x * 2 + 220).to_int_clamped(0, across - 1)
    heads[(person.at.y * 2 + 130).to_int_clamped(0, down - 1) * across + column] += 1
  }

  for row in 1..down {
    for k in row * across + 1..(row + 1) * across {
      most = max(most, heads[k] + heads[k - 1] + heads[k - across] + heads[k - across - 1])
    }
  }

  most
}

pub fn foul(frame: Frame) -> Text? {
  heads = fullest(frame.people)
  if heads > 40 { "{heads} people are on one square meter" } else { none }
}
