import shading { Vec2 }
import /site/src/rules/neighbor { Stance }

fn person(stance: Stance, seconds_in_stance: F32) -> Neighbor {
  Neighbor { at: Vec2.zero(), stance, seconds_in_stance }
}

fn is_allowed(from: Neighbor, to: Neighbor) -> Bool {
  foul(Frame { people: [from] }, Frame { people: [to] }) is none
}

test is_allowed {
  person(:standing, 9), person(:sliding, 0)    => true
  person(:sliding, 3), person(:laughing, 0)    => true
  person(:laughing, 3), person(:standing, 0)   => true
  person(:climbing, 9), person(:standing, 0)   => false
  person(:sliding, 3), person(:standing, 0)    => false
  person(:sliding, 3), person(:sliding, 3)     => false
  person(:sliding, 6), person(:sliding, 6.1)   => false
  person(:laughing, 1), person(:climbing, 0)   => false
  person(:laughing, 4), person(:laughing, 4.1) => false
}
