// Aims the spyglass. It watches whoever's highest, and stays with them all the way down until
// they've finished laughing. In the end it follows a bicycle.
import shading { Vec2, vec2 }
import ./picture/stage { project }
import ./rules/neighbor { Neighbor }

const front_row: Vec2 = vec2(0, -12)

// `motion` is how far the aim moved in the latest tick.
pub data Lookout { star: Size? = none, aim: Vec2 = front_row, motion: Vec2 = Vec2.zero() }

pub fn Lookout.follow(edit self, people: [Neighbor], cyclist: Size?) {
  is_mid_fall = @star is some(who) and people[who].stance is :sliding | :laughing
  if not is_mid_fall {
    @star = if cyclist is none { highest_climber(people) } else { cyclist }
  }

  goal = @star.map(who => project(people[who].at, people[who].height + 1)) else front_row
  @motion = (goal - @aim) * (if is_mid_fall { 0.3 } else { 0.1 })
  @aim += @motion
}

fn highest_climber(people: [Neighbor]) -> Size? {
  var highest: Size? = none, height: F32 = 0
  for who, person in people {
    if person.stance == :climbing and person.height > height {
      (highest, height) = (who, person.height)
    }
  }

  highest
}

test "the lookout stays with the top climber until they've had their laugh" {
  var people =
    [3, 9].map(height => Neighbor { at: vec2(1, 0), height: F32(height), stance: :climbing })
  var lookout = Lookout {}
  lookout.follow(people, none)
  people[1] = Neighbor { at: vec2(30, 0), stance: :laughing }
  for _ in 0..30 { lookout.follow(people, none) }
  expect (lookout.aim - vec2(30, -1)).length() < 0.1
  people[1].take_stance(:standing)
  lookout.follow(people, none)
  expect lookout.star == 0
}
