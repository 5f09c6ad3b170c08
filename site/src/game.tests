import shading { vec2 }
import /test/referee/hints { is_whole_pair }
import ./rules/lanes { Lanes }

test "a tap in the middle of Auntie's sweep leaves her exit whole" {
  set_time_limit(120s)
  var watched = Game(1), tapped = Game(1)
  for tick in 0..60 {
    if tick == 48 { tapped.obey(:end_sweep) }
    watched.step()
    tapped.step()
  }

  expect tapped.day.lanes.exits().size == watched.day.lanes.exits().size
}

// No. 1's morning, with the clock put forward.
fn at_tick(tick: Int) -> Game {
  var game = Game(1)
  game.day = day.moved_to(game.day, tick)
  game
}

// What the day would earn if it were won at this tick.
fn kettles_at(game: Game, tick: Int) -> Int {
  won = day.won_at(game.day, tick)
  Report(won, false, has_auntie_helped: game.report().has_auntie_helped).kettles_earned()
}

fn after_taking_over(tick: Int) -> Game {
  var game = at_tick(tick - 5)
  for _ in 0..5 { game.step() }
  game.obey(:sweep_to(vec2(-70, 0)))
  for _ in 0..35 { game.step() }
  game
}

test "after taking over in time, a win earns kettles by the time that's displayed" {
  set_time_limit(120s)
  game = after_taking_over(each(9, 10) * 30)
  expect game.report().kettles_earned() == 0
  expect [0, 59, 60, 119, 120].map(spare => kettles_at(game, sunset_tick - spare * 30))
    == [1, 1, 2, 2, 3]

  // A tick over 0:59 is displayed as 1:00.
  expect kettles_at(game, sunset_tick - 59 * 30 - 1) == 2
}

test "taking over after the first ten seconds earns nothing" {
  set_time_limit(120s)
  expect kettles_at(after_taking_over(each(301, 11 * 30)), 7000) == 0
}

test "handing back to Auntie for a moment at midday earns nothing" {
  set_time_limit(120s)
  var game = at_tick(5400)
  game.obey(:let_auntie_steer(false))
  game.step()
  expect kettles_at(game, 7000) == 3
  game.obey(:let_auntie_steer(true))
  game.step()
  game.obey(:let_auntie_steer(false))
  game.step()
  expect kettles_at(game, 7000) == 0
}

test "handing over to Auntie once the day is won costs nothing" {
  set_time_limit(120s)
  var game = Game(1)
  game.day = day.won_at(game.day, 7000)
  game.step()
  expect game.report().is_auntie_steering and game.report().kettles_earned() == 3
}

fn play_until(edit game: Game, second: Int) {
  while game.day.tick < second * 30 { game.step() }
}

// The player has steered since the start, and has laid no lane.
fn left_alone(seed: u32, seconds: Int) -> Game {
  var game = Game(seed)
  game.obey(:let_auntie_steer(false))
  game.obey(:rub_out)
  play_until(edit game, seconds)
  game
}

// Gives the orders that a pointer would. Unlike `Lanes.sweep`, these take over from Auntie.
fn drag(edit game: Game, places: [Vec2]) {
  for place in places { game.obey(:sweep_to(place)) }
  game.obey(:end_sweep)
}

// Whether every arrow that was more than 3 meters from the new ones is still there.
fn keeps_the_rest(game: Game, before: [Arrow], added: [Arrow]) -> Bool {
  spared = before.filter(arrow => added.all(other => (other.at - arrow.at).length() > 3))
  0 < spared.size < before.size and spared.all(arrow => game.day.lanes.arrows.has(arrow))
}

fn newest_arrows(game: Game) -> List<Arrow> {
  game.day.lanes.arrows.filter(arrow => arrow.age == 0)
}

test "one hint gets a tower to slide, and then fades" {
  set_time_limit(480s)
  var game = left_alone(each(1, 2, 3, 4, 5, 6, 7, 8, 9, 10, 11, 12, 1000, 4_294_967_295), 2)
  game.obey(:ask_auntie)
  expect is_whole_pair(game.day.lanes.arrows, game.day.plan.walls.stretches)
  play_until(edit game, 30)
  expect game.day.falls.any(fall => fall.style != :pancake)
  play_until(edit game, 33)
  expect game.day.lanes.arrows.is_empty() and not game.report().is_auntie_steering
}

test "a hint keeps the player's lanes, their next sweep keeps hers, and both can be rubbed out" {
  set_time_limit(120s)
  var game = Game(1)
  loop_around: List<Vec2> = [
    vec2(-30, -30), vec2(30, -30), vec2(30, 30), vec2(-30, 30), vec2(-30, -30),
  ]
  play_until(edit game, 1)
  drag(edit game, loop_around)
  play_until(edit game, 3)
  own = copy game.day.lanes.arrows
  game.obey(:ask_auntie)
  expect is_whole_pair(newest_arrows(game), game.day.plan.walls.stretches)
  expect keeps_the_rest(game, own, newest_arrows(game))

  play_until(edit game, 5)
  hers = game.day.lanes.arrows.filter(arrow => arrow.age < 3)
  drag(edit game, loop_around.map(place => place * 1.5))
  expect keeps_the_rest(game, hers, newest_arrows(game))
  game.obey(:rub_out)
  expect game.day.lanes.arrows.is_empty()
}

test "asking changes only the lanes, and asking again leaves the same pair" {
  set_time_limit(120s)
  var game = left_alone(9, 5)
  before = copy game.day
  game.obey(:ask_auntie)
  pair = copy game.day.lanes.arrows
  game.obey(:ask_auntie)
  expect is_whole_pair(pair, before.plan.walls.stretches) and game.day.lanes.arrows == pair
  expect game.day.tick == 150 and game.day.people == before.people
  expect game.day.grease == before.grease
}

test "a hint's way in is white, even where it starts at the tip of the player's exit" {
  set_time_limit(120s)
  var game = left_alone(9, 0)
  hint = auntie.give_hint(game.day)

  // The exit goes out along her way in, and turns back just at the end.
  places = hint.way_in.reversed().map(arrow => arrow.at)
  start = hint.way_in[0]
  drag(edit game, places + [start.at - start.heading * 9, start.at - start.heading * 2])
  expect game.day.lanes.arrows.last() is some(tip)
    and tip.is_exit
    and tip.heading.dot(start.heading) > 0
  game.obey(:ask_auntie)
  expect hint.arrows().all(arrow => game.day.lanes.arrows.has(arrow))
}

test "a drag goes on after a hint, and isn't joined to her lanes" {
  set_time_limit(120s)
  var game = left_alone(5, 4)
  for x in [-20, 0] { game.obey(:sweep_to(vec2(F32(x), 55))) }
  game.obey(:ask_auntie)
  hinted = copy game.day.lanes.arrows
  game.obey(:sweep_to(vec2(21, 55)))
  added = game.day.lanes.arrows.filter(arrow => not hinted.has(arrow))
  expect added.size == 8
  for k, arrow in added {
    expect (arrow.at - vec2(F32(k + 1) * 2.5, 55)).length() < 0.01
  }
}

test "asking changes nothing while Auntie is steering" {
  set_time_limit(120s)
  var watched = Game(1), asked = Game(1)
  for _ in 0..90 {
    asked.obey(:ask_auntie)
    watched.step()
    asked.step()
    expect asked.day.lanes == watched.day.lanes and asked.auntie == watched.auntie
  }
}

test "once the day is won or lost, asking lays nothing and costs nothing" {
  set_time_limit(120s)
  var game = at_tick(sunset_tick - 1)
  game.obey(:let_auntie_steer(false))
  if each(true, false) { game.day = day.won_at(game.day, 7000) }
  game.step()
  game.obey(:ask_auntie)
  expect game.day.lanes.arrows.is_empty() and not game.report().has_auntie_helped
}

test "a hint is free for the first ten seconds, and after that the day earns nothing" {
  set_time_limit(120s)
  (tick, kettles) = each((0, 3), (299, 3), (300, 0), (5400, 0))
  var game = at_tick(tick)
  game.obey(:let_auntie_steer(false))
  game.obey(:ask_auntie)
  for _ in 0..5 { game.step() }
  game.obey(:rub_out)
  expect kettles_at(game, 7000) == kettles
}

test "a way in stays if the player takes over again before Auntie has had a tick" {
  set_time_limit(120s)
  ticks = each(0, 1, 90)
  var game = left_alone(1, 1)
  drag(edit game, [vec2(90, 0), vec2(5, 0)])
  game.obey(:let_auntie_steer(true))
  for _ in 0..ticks { game.step() }
  drag(edit game, [vec2(-10, 0), vec2(-90, 0)])
  arrows = game.day.lanes.arrows
  expect arrows.count(arrow => not arrow.is_exit) == (if ticks == 0 { 34 } else { 0 })
  expect arrows.count(arrow => arrow.is_exit) == 32 and not game.report().is_auntie_steering
}

test "even once the day is over, a sweep rubs out the lanes if Auntie has had a tick" {
  set_time_limit(120s)
  ticks = each(0, 1)
  var game = left_alone(1, 0)
  game.day = day.won_at(game.day, 7000)
  drag(edit game, [vec2(90, 0), vec2(5, 0)])
  game.obey(:let_auntie_steer(true))
  for _ in 0..ticks { game.step() }
  expect game.day.lanes.arrows.size == 34 and game.snapshot().aunties_hand is none
  drag(edit game, [vec2(-10, 0), vec2(-90, 0)])
  expect game.day.lanes.arrows.count(arrow => not arrow.is_exit)
    == (if ticks == 0 { 34 } else { 0 })
}

type Move = sweep(from: i8, to: i8) | rub_out | let_auntie_steer(Bool) | step

test "unless she gets a tick to steer, Auntie makes no difference to the lanes" (
  moves: List<Move>,
) {
  set_time_limit(240s)
  var game = Game(1), own = Lanes()
  for move in moves {
    match move {
      :sweep(from, to) => {
        places = [vec2(F32(from), 20), vec2(F32(to), -20)]
        drag(edit game, places)
        own.sweep(places)
      }
      :rub_out => {
        game.obey(:rub_out)
        own.clear()
      }
      :let_auntie_steer(should_steer) => game.obey(:let_auntie_steer(should_steer))
      :step => if game.auntie is none {
        game.step()
        own.step()
      }
    }

    expect game.day.lanes.arrows == own.arrows
  }
}

test "a sweep from the tip of a hint's exit carries that exit on" {
  set_time_limit(120s)
  var game = left_alone(5, 0)
  tip = auntie.give_hint(game.day).way_out.last() else panic("no exit")
  has_asked = each(true, false)
  if has_asked { game.obey(:ask_auntie) }
  drag(edit game, [tip.at, tip.at + tip.heading * 3])
  expect game.day.lanes.arrows.last() is some(arrow) and arrow.is_exit == has_asked
}

test "rubbing out the lanes makes the rest of an exit a new sweep, whoever is sweeping" {
  set_time_limit(120s)
  var hers = Game(1), own = left_alone(1, 0)
  for tick in 0..60 {
    if tick == 48 { hers.obey(:rub_out) }
    hers.step()
  }

  for x in [10, 60] { own.obey(:sweep_to(vec2(F32(x), 0))) }
  own.obey(:rub_out)
  drag(edit own, [vec2(60, 0), vec2(90, 0)])
  for lanes in [hers.day.lanes, own.day.lanes] {
    expect not lanes.arrows.is_empty() and lanes.exits().is_empty()
  }
}
