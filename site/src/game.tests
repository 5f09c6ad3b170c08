import shading { vec2 }

test "a tap in the middle of Auntie's sweep leaves her exit whole" {
  set_time_limit(120s)
  var watched = Game(1), tapped = Game(1)
  for tick in 0..60 {
    if tick == 48 { tapped.obey(:end_sweep) }
    watched.step()
    tapped.step()
  }

  expect tapped.day.lanes.exits().size == watched.day.lanes.exits().size
}

// No. 1's morning, with the clock put forward.
fn at_tick(tick: Int) -> Game {
  var game = Game(1)
  game.day = day.moved_to(game.day, tick)
  game
}

// What the day would earn if it were won at this tick.
fn kettles_at(game: Game, tick: Int) -> Int {
  won = day.won_at(game.day, tick)
  Report(won, false, has_auntie_helped: game.report().has_auntie_helped).kettles_earned()
}

fn after_taking_over(tick: Int) -> Game {
  var game = at_tick(tick - 5)
  for _ in 0..5 { game.step() }
  game.obey(:sweep_to(vec2(-70, 0)))
  for _ in 0..35 { game.step() }
  game
}

test "after taking over in time, a win earns kettles by the time that's displayed" {
  set_time_limit(120s)
  game = after_taking_over(each(9, 10) * 30)
  expect game.report().kettles_earned() == 0
  expect [0, 59, 60, 119, 120].map(spare => kettles_at(game, sunset_tick - spare * 30))
    == [1, 1, 2, 2, 3]

  // A tick over 0:59 is displayed as 1:00.
  expect kettles_at(game, sunset_tick - 59 * 30 - 1) == 2
}

test "taking over after the first ten seconds earns nothing" {
  set_time_limit(120s)
  expect kettles_at(after_taking_over(each(301, 11 * 30)), 7000) == 0
}

test "handing back to Auntie for a moment at midday earns nothing" {
  set_time_limit(120s)
  var game = at_tick(5400)
  game.obey(:let_auntie_steer(false))
  game.step()
  expect kettles_at(game, 7000) == 3
  game.obey(:let_auntie_steer(true))
  game.step()
  game.obey(:let_auntie_steer(false))
  game.step()
  expect kettles_at(game, 7000) == 0
}

test "handing over to Auntie once the day is won costs nothing" {
  set_time_limit(120s)
  var game = Game(1)
  game.day = day.won_at(game.day, 7000)
  game.step()
  expect game.report().is_auntie_steering and game.report().kettles_earned() == 3
}
