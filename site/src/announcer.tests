import shading { vec2 }

test "the announcer calls a flop, a win and a sunset" {
  morning = Report(day.Day(1), false)
  flop = Fall { style: :pancake, size: 1035, tick: 0 }
  expect line_for(Report { ..morning, fresh_fall: flop }).starts_with("A Pancake! 1,035 neighbors")
  won = Report { ..morning, phase: :won, falls: 17, seconds_left: 125 }
  expect line_for(won).contains("after 17 falls and with 2:05 to spare")
  expect line_for(won).ends_with("You've earned 3 kettles.")
  expect line_for(Report { ..won, has_auntie_helped: true }).ends_with("the kettles are hers.")
  expect line_for(Report { ..morning, phase: :lost }).starts_with("The sun's down")
}

test "the announcer says why a lane is broken, even during a fall" {
  var today = day.Day(5)
  today.lanes.sweep_to(vec2(0, 40))
  today.lanes.sweep_to(vec2(0, 30))
  expect not line_for(Report(today, false)).contains("wall")
  today.lanes.sweep_to(vec2(0, 5))
  falling = Report { ..Report(today, false), fresh_fall: Fall { style: :fan, size: 9, tick: 0 } }
  expect line_for(falling).contains("nobody can get through a wall")
}
