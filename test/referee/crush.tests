import shading { Vec2, vec2 }
import /site/src/rules/neighbor { Stance }

// Twenty people are standing at a place, and some more are a little way from them.
fn is_allowed(at: Vec2, apart: Vec2, count: Size, stance: Stance) -> Bool {
  people =
    List.filled(20, Neighbor { at }) + List.filled(count, Neighbor { at: at + apart, stance })
  foul(Frame { people }) is none
}

test is_allowed {
  vec2(5.1, 5.1), vec2(0.8, 0.8), 20, :standing  => true
  vec2(5.1, 5.1), vec2(0.8, 0.8), 21, :standing  => false
  vec2(5.6, 5.6), vec2(0.8, 0.8), 21, :laughing  => false
  vec2(110, 65), vec2(-0.9, -0.9), 21, :standing => false
  vec2(-110, -65), vec2(0.9, 0.9), 21, :standing => false
  vec2(5.1, 5.1), vec2(1.1, 0), 21, :standing    => true
  vec2(5.1, 5.1), vec2(0, 0), 99, :sliding       => true
  vec2(5.1, 5.1), vec2(0, 0), 99, :climbing      => true
}
