// Turns the neighbors into figures, which say where each is in the picture and what they look like.
import shading { Vec2, noise, random, vec2 }
import ./picture/stage { project }
import ./rules/day { Day }
import ./rules/grease { soaked_from }
import ./rules/neighbor { Neighbor }

pub const shirt_count = 8

pub type Pose = upright | climbing | falling | skidding | laughing

// In the latest tick, their feet moved by (dx, dy) to (x, y). `seconds` is how long they've held
// their stance, and `grime` is 1 for a shirt that's soaked through. There are no vectors here,
// since the page would make an object for each.
pub data Figure {
  who: u32,
  shirt: u32,
  pose: Pose,
  x: F32,
  y: F32,
  dx: F32,
  dy: F32,
  ground_y: F32,
  seconds: F32,
  grime: F32,
}

pub type Cast { shirts: List<u32>, last_places: List<Vec2> }

pub fn Cast.new(day: Day) -> Cast {
  Cast {
    shirts: List.filled_by(day.people.size, who => choose_shirt(day.seed, who, day.people[who].at)),
    last_places: day.people.map(place_of),
  }
}

// Most people come with their own street and wear its color, so the crowd starts as a patchwork.
fn choose_shirt(seed: u32, who: Size, at: Vec2) -> u32 {
  ragged = vec2(random(who * 4), random(who * 4 + 1)) * 0.25
  patch = at / 24 + vec2(noise(at * 0.04), noise(at * 0.04 + 9)) * 1.6 + ragged + 20
  street = patch.x.to_int_clamped() + patch.y.to_int_clamped() * 3 + seed
  whim = (random(who * 4 + 2) * shirt_count).to_int_clamped()
  u32((if random(who * 4 + 3) < 0.8 { street } else { whim }) % shirt_count)
}

fn place_of(person: Neighbor) -> Vec2 { project(person.at, person.height) }

pub fn Cast.remember_places(edit self, day: Day) {
  for who, person in day.people { @last_places[who] = place_of(person) }
}

// Everybody, from the back of the square to the front.
pub fn Cast.figures(self, day: Day) -> List<Figure> {
  var order = List.filled_by(day.people.size, who => u32(who))
  order.sort_by_int(who => (day.people[who].at.y * 64 + 8192).to_int_clamped())
  order.map(who => @figure(day, who))
}

fn Cast.figure(self, day: Day, who: u32) -> Figure {
  person = day.people[who]
  place = place_of(person)
  Figure {
    who,
    shirt: @shirts[who],
    pose: pose_of(person),
    x: place.x,
    y: place.y,
    dx: place.x - @last_places[who].x,
    dy: place.y - @last_places[who].y,
    ground_y: person.at.y,
    seconds: person.seconds_in_stance,
    grime: F32(day.grease.on_people[who]) / soaked_from,
  }
}

fn pose_of(person: Neighbor) -> Pose {
  match person.stance {
    :standing => :upright
    :climbing => :climbing
    :sliding if person.height > 0 => :falling
    :sliding => :skidding
    :laughing => :laughing
  }
}
