import shading { vec2 }
import /site/src/rules/neighbor { Neighbor }

// A prize is held at each of these distances from the pole in turn, or by nobody if there are none.
fn judge(yard: Vec2?, distances: [F32], is_won: Bool) -> Text? {
  var procession = Procession(yard), frame = Frame { people: [], holders: [none] }
  for x in distances {
    frame = Frame { people: [Neighbor { at: vec2(x, 0) }], holders: [0] }
    procession.follow(frame)
  }

  procession.foul(frame, is_won)
}

test judge {
  none, [1, 17], true            => none
  none, [40, 16], true           => "prize 0 never went out"
  vec2(30, 25), [1, 34, 1], true => none
  vec2(30, 25), [1, 32], true    => "prize 0 never went out"
  vec2(30, 25), [], false        => none
  none, [], true                 => "prize 0 is in the wrong place"
  vec2(30, 25), [1, 34], false   => "prize 0 is in the wrong place"
}
