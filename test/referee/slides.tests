import shading { Vec2 }
import /site/src/rules/neighbor { Neighbor, Stance }
import /site/src/rules/tumble { Style }

// There's one climber, and an onlooker whose shirt has whatever grease the other two don't.
fn frame_of(stance: Stance, on_pole: Size, on_climber: Size, fall: Style? = none) -> Frame {
  Frame {
    people: [Neighbor { at: Vec2.zero(), stance }, Neighbor { at: Vec2.zero() }],
    on_pole: [on_pole],
    on_people: [on_climber, 1000 - on_pole - on_climber],
    fall,
  }
}

// The pole had 900 drops and the climber brought 50, and then the tower falls.
fn judge(style: Style, on_pole: Size, on_climber: Size) -> Text? {
  var scales = Scales(frame_of(:standing, 900, 0))
  scales.foul(frame_of(:climbing, 900, 50))
    else scales.foul(frame_of(:climbing, on_pole, on_climber))
    else scales.foul(frame_of(:sliding, on_pole, on_climber, fall: style))
}

test judge {
  :fan, 899, 51     => none
  :fan, 900, 51     => "a slide wiped nothing"
  :banana, 800, 50  => "a slide left its climbers no filthier"
  :pancake, 900, 40 => none
}

test "a slide gets no credit for what an earlier one wiped" {
  var scales = Scales(frame_of(:standing, 900, 0))
  for (on_climber, foul) in [(100, none), (150, some("a slide wiped nothing"))] {
    expect scales.foul(frame_of(:climbing, 800, 0)) is none
    expect scales.foul(frame_of(:sliding, 800, on_climber, fall: :fan)) == foul
  }
}
