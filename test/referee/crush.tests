import shading { Vec2, direction, vec2 }
import /site/src/rules/huddle { Huddle }
import /site/src/rules/neighbor { Stance }
import /site/src/rules/tumble { Style }

// Twenty people are standing at a place, and some more are a little way from them.
fn is_allowed(at: Vec2, apart: Vec2, count: Size, stance: Stance) -> Bool {
  people =
    List.filled(20, Neighbor { at }) + List.filled(count, Neighbor { at: at + apart, stance })
  foul(Frame { people }) is none
}

test is_allowed {
  vec2(5.1, 5.1), vec2(0.8, 0.8), 20, :standing  => true
  vec2(5.1, 5.1), vec2(0.8, 0.8), 21, :standing  => false
  vec2(5.6, 5.6), vec2(0.8, 0.8), 21, :laughing  => false
  vec2(110, 65), vec2(-0.9, -0.9), 21, :standing => false
  vec2(-110, -65), vec2(0.9, 0.9), 21, :standing => false
  vec2(5.1, 5.1), vec2(1.1, 0), 21, :standing    => true
  vec2(5.1, 5.1), vec2(0, 0), 99, :sliding       => true
  vec2(5.1, 5.1), vec2(0, 0), 99, :climbing      => true
}

// Only the end of a slide can overfill a patch, so this aims the biggest ones at the thickest jam.
test "the tallest tower slides into a corner of the yard, and its people have room to get up" {
  set_time_limit(240s)
  (style, waiting) = (each(Style.banana, Style.noodle), each(0, 1000))
  corner = vec2(28.99, 23.99)
  var people =
    List.filled_by(waiting, k => Neighbor { at: corner - vec2(F32(k % 32), F32(k / 32)) / 3.1 })

  for ladder in 0..48 {
    for level in 0..=ladder {
      at = direction(F32(ladder) * 2.4) * (F32(48 - level) * 0.2)
      people.push(Neighbor { at, height: F32(level) * 1.5, stance: :climbing })
    }
  }

  tumble.collapse(edit people, style, corner)
  var huddle = Huddle(people, seed: 5), most = 0
  huddle.lanes.sweep([vec2(-28, 22), vec2(29, 22)])
  for _ in 0..300 {
    huddle.step()
    most = max(most, fullest(huddle.people))
  }

  expect most <= 40
  expect huddle.people.all(person => person.stance == :standing)
}
