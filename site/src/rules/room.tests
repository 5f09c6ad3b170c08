import shading { vec2 }
import ./neighbor { Stance }

// Some people are standing at a place, and somebody moves onto the tile at (10.5, 0.5).
fn gets_in(count: Size, at: Vec2, from: Vec2, stance: Stance) -> Bool {
  var people = List.filled(count, Neighbor { at }) + [Neighbor { at: vec2(10.5, 0.5), stance }]
  turn_back(edit people, List.filled(count, at) + [from])
  people[count].at != from
}

test gets_in {
  39, vec2(10.5, 0.5), vec2(8.5, 0.5), :standing  => true
  40, vec2(10.5, 0.5), vec2(8.5, 0.5), :standing  => false
  40, vec2(11.5, 1.5), vec2(9.5, 0.5), :laughing  => false
  40, vec2(9.5, -0.5), vec2(11.5, 0.5), :standing => false
  40, vec2(12.5, 0.5), vec2(9.5, 0.5), :standing  => true
  40, vec2(10.5, 0.5), vec2(8.5, 0.5), :sliding   => true
  39, vec2(11.5, 0.5), vec2(11.5, 0.5), :standing => true
  50, vec2(10.5, 0.5), vec2(10.2, 0.5), :standing => true
}

test "the room that one person leaves goes to just one other" {
  (inside, outside) = (vec2(109.9, 64.9), vec2(107.9, 64.9))
  starts = List.filled(40, inside) + [outside, outside]
  var people = [Neighbor { at: outside }] + List.filled(41, Neighbor { at: inside })
  turn_back(edit people, starts)
  expect people[0].at == outside and people[40].at == inside and people[41].at == outside
}
