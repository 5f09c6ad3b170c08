// Turns the neighbors into figures, which say where each is in the picture and what they look like.
import shading { Vec2, noise, random, vec2 }
import ./picture/stage { project }
import ./rules/day { Day }
import ./rules/grease { greasy_from }
import ./rules/neighbor { Neighbor }
import ./rules/square { corner, neighbor_count }

pub const shirt_count = 8

pub type Pose = upright | cheering | climbing | falling | skidding | laughing

// `motion` is how far their feet moved in the latest tick, `seconds` is how long they've held their
// stance, and `grime` is 1 for a shirt that's just become greasy.
pub data Figure {
  who: u32,
  shirt: u32,
  pose: Pose,
  feet: Vec2,
  motion: Vec2,
  ground_y: F32,
  seconds: F32,
  grime: F32,
}

// Figures go from the Wasm to the GPU as plain numbers. Otherwise the page would make an object for
// each on the way, which takes longer than moving the whole crowd does.
pub const numbers_per_figure = 10

fn Figure.pack(self) -> [F32; numbers_per_figure] {
  [
    F32(@who),
    F32(@shirt),
    F32(Int(@pose)),
    @feet.x,
    @feet.y,
    @motion.x,
    @motion.y,
    @ground_y,
    @seconds,
    @grime,
  ]
}

pub fn unpack(numbers: [F32], k: Size) -> Figure {
  at = k * numbers_per_figure
  Figure {
    who: u32(numbers[at].to_int_clamped(0, neighbor_count - 1)),
    shirt: u32(numbers[at + 1].to_int_clamped(0, shirt_count - 1)),
    pose: Pose.all[numbers[at + 2].to_int_clamped(0, Pose.all.size - 1)],
    feet: vec2(numbers[at + 3], numbers[at + 4]),
    motion: vec2(numbers[at + 5], numbers[at + 6]),
    ground_y: numbers[at + 7],
    seconds: numbers[at + 8],
    grime: numbers[at + 9],
  }
}

// Everybody's figure, packed from the back of the square to the front, and each one's `ground_y`.
pub data Lineup { numbers: List<F32> = [], depths: List<F32> = [] }

pub type Cast { shirts: List<u32>, last_places: List<Vec2> }

pub fn Cast.new(day: Day) -> Cast {
  Cast {
    shirts: List.filled_by(day.people.size, who => choose_shirt(day.seed, who, day.people[who].at)),
    last_places: day.people.map(place_of),
  }
}

// Most people come with their own street and wear its color, so the crowd starts as a patchwork.
fn choose_shirt(seed: u32, who: Size, at: Vec2) -> u32 {
  ragged = vec2(random(who * 4), random(who * 4 + 1)) * 0.25
  patch = at / 30 + vec2(noise(at * 0.04), noise(at * 0.04 + 9)) * 1.6 + ragged + 20
  street = patch.x.to_int_clamped() + patch.y.to_int_clamped() * 3 + seed
  whim = (random(who * 4 + 2) * shirt_count).to_int_clamped()
  u32((if random(who * 4 + 3) < 0.92 { street } else { whim }) % shirt_count)
}

fn place_of(person: Neighbor) -> Vec2 { project(person.at, person.height) }

pub fn Cast.remember_places(edit self, day: Day) {
  for who, person in day.people { @last_places[who] = place_of(person) }
}

pub fn Cast.line_up(self, day: Day) -> Lineup {
  rows = day.people.map(person => ((person.at.y + corner.y) * 64).to_int_clamped())
  var order = List.filled_by(rows.size, who => u32(who)), lineup = Lineup {}
  order.sort_by_int(who => rows[who])
  for who in order {
    lineup.numbers.extend(@figure(day, who).pack())
    lineup.depths.push(day.people[who].at.y)
  }

  lineup
}

fn Cast.figure(self, day: Day, who: u32) -> Figure {
  person = day.people[who]
  place = place_of(person)
  Figure {
    who,
    shirt: @shirts[who],
    pose: pose_of(person, day),
    feet: place,
    motion: place - @last_places[who],
    ground_y: person.at.y,
    seconds: person.seconds_in_stance,
    grime: F32(day.grease.on_people[who]) / greasy_from,
  }
}

fn pose_of(person: Neighbor, day: Day) -> Pose {
  match person.stance {
    :standing if is_cheering(person, day) => :cheering
    :standing => :upright
    :climbing => :climbing
    :sliding if person.height > 0 => :falling
    :sliding => :skidding
    :laughing => :laughing
  }
}

// A cheer ripples out from each fall at a meter a tick, and everybody joins in for a win.
fn is_cheering(person: Neighbor, day: Day) -> Bool {
  if person.velocity.length_squared() > 9 { return false }
  day.phase == :won
    or (day.falls.last() is some(fall) and 30 < F32(day.tick - fall.tick) - person.at.length() < 55)
}
