// How a tower comes down. Everybody slithers to the ground, skids across the square, bowls over
// whoever's in the way, and gets up laughing.
import shading { Vec2, direction, random, smoothstep, vec2 }
import ./neighbor { Neighbor }
import ./square { tick_seconds }

// `fling` scales how far people go.
pub table Style | fling: F32 {
  fan           | 1.0
  banana        | 1.0
  noodle        | 1.2
  carpet        | 0.8
  pancake       | 0.6
}

// These are in meters a second.
const bowling_speed: F32 = 9
const stopping_speed: F32 = 2

// The fall starts to curve outward at this height, like a playground slide.
const chute_height: F32 = 26

// Everybody in the tower lets go, and most of them go on the way that it was shoved.
pub fn collapse(edit people: [Neighbor], style: Style, shove: Vec2) {
  claim every who, person in people {
    was = (old people)[who]
    identical(person.at, was.at)
      and identical(person.height, was.height)
      and person.stance == (if was.stance == :climbing { :sliding } else { was.stance })
  }

  ahead = shove.normalize() else vec2(0, 1)
  for who, edit person in people {
    if person.stance != :climbing { continue }
    speed = (12 + person.height.sqrt() * 4) * (0.8 + random(who * 2) * 0.3) * style.fling
    person.velocity = ahead.rotate(direction(veer(style, who, person.height))) * speed
    person.take_stance(:sliding)
  }
}

// How far someone's course is from straight ahead, in radians.
fn veer(style: Style, who: Size, height: F32) -> F32 {
  luck = random(who * 2 + 1) * 2 - 1
  match style {
    :fan => luck
    :banana => F32(who % 3 - 1) * 1.15 + luck * 0.12
    :noodle => (height * 0.3).sin() * 0.4 + luck * 0.1
    :carpet => height * 0.045 - 1.3 + luck * 0.12
    :pancake => luck * 3.14
  }
}

pub fn step(edit people: [Neighbor]) {
  claim neighbor.climbers_stay_put(people, old people)
  claim every who, person in people {
    was = (old people)[who]
    match was.stance {
      :sliding => person.stance is :sliding | :laughing
      :laughing => person.stance is :laughing | :standing
      else => person.stance == was.stance
    }
  }

  // A slide only goes down, and doesn't end until it has reached the ground.
  claim every who, person in people {
    was = (old people)[who]
    if was.stance != :sliding {
      identical(person.height, was.height)
    } else if was.height >= 0 {
      0 <= person.height <= was.height and (person.stance == :sliding or person.height == 0)
    }
  }

  for who, edit person in people {
    person.seconds_in_stance += tick_seconds
    match person.stance {
      :sliding => slide(edit person)
      :laughing if person.seconds_in_stance > 2 + random(who) * 1.5 => person.take_stance(:standing)
      else => {}
    }
  }
}

fn slide(edit person: Neighbor) {
  // Nobody bounces, and the only way out of a slide is to laugh.
  claim if old person.height >= 0 { 0 <= person.height <= old person.height }
  claim person.stance == old person.stance or person.stance == :laughing

  person.at += person.velocity * (smoothstep(chute_height, 0, person.height).powi(2) * tick_seconds)
  if person.height > 0 {
    drop = (3 + person.seconds_in_stance * 13) * tick_seconds
    person.height = if 0 < drop < person.height { person.height - drop } else { 0 }
  } else if person.velocity.length() > stopping_speed {
    person.velocity *= 0.955
  } else {
    person.velocity = Vec2.zero()
    person.take_stance(:laughing)
  }
}

// Someone who skids into a bystander fast enough takes them along.
pub fn bowl_over(edit people: [Neighbor], skidder: Size, bystander: Size) {
  if people[skidder].stance != :sliding or people[bystander].stance != :standing { return }
  velocity = people[skidder].velocity
  if velocity.length() < bowling_speed { return }
  people[skidder].velocity = velocity * 0.965
  people[bystander].velocity = velocity * 0.45
  people[bystander].take_stance(:sliding)
}
