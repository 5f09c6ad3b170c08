test "a tap in the middle of Auntie's sweep leaves her exit whole" {
  set_time_limit(120s)
  var watched = Game(1), tapped = Game(1)
  for tick in 0..60 {
    if tick == 48 { tapped.obey(:end_sweep) }
    watched.step()
    tapped.step()
  }

  expect tapped.day.lanes.exits().size == watched.day.lanes.exits().size
}
