test "the announcer calls a flop, a win and a sunset" {
  morning = Report(day.Day(1), false)
  flop = Fall { style: :pancake, size: 1035, tick: 0 }
  expect line_for(Report { ..morning, fresh_fall: flop }).starts_with("A Pancake! 1,035 neighbors")
  won = Report { ..morning, phase: :won, falls: 17, seconds_left: 125 }
  expect line_for(won).contains("after 17 falls and with 2:05 to spare")
  expect line_for(Report { ..morning, phase: :lost }).starts_with("The sun's down")
}
