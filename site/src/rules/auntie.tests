import /test/referee/hints { is_whole_pair }
import ./plan { walled }

test "Auntie sweeps one lane in, and another out on the far side" {
  var today = Day(1), auntie = Auntie()
  for _ in 0..3 * ticks_per_second { auntie.steer(edit today) }
  inward = today.lanes.arrows.filter(arrow => not arrow.is_exit)
  outward = today.lanes.arrows.filter(arrow => arrow.is_exit)
  expect inward.size > 15 and outward.size > 10
  expect inward[inward.size - 1].at.dot(outward[0].at) < 0
  expect auntie.hand is none
}

test "in any walled square, Auntie's lanes follow the streets, white in and yellow out" (
  seed: u32,
) {
  set_time_limit(240s)
  var today = Day(walled(seed)), auntie = Auntie()
  for _ in 0..5 * ticks_per_second { auntie.steer(edit today) }
  (arrows, walls) = (today.lanes.arrows, today.plan.walls)
  turn = arrows.find_where(arrow => arrow.is_exit) else panic("She swept no exit.")
  expect arrows[turn..].all(arrow => arrow.is_exit) and arrows.all(arrow => not arrow.is_broken)
  expect not walls.is_in_yard(arrows[0].at) and arrows[turn - 1].at.length() < 10
  expect arrows[turn].at.length() < 12 and not walls.is_in_yard(arrows[arrows.size - 1].at)
  expect auntie.hand is none
}

test "in any square, a hint is the pair of lanes that Auntie would sweep" (seed: u32) {
  set_time_limit(240s)
  var today = Day(max(seed, 1)), auntie = Auntie()
  hinted = give_hint(today).arrows()
  for _ in 0..5 * ticks_per_second { auntie.steer(edit today) }
  expect hinted == today.lanes.arrows and is_whole_pair(hinted, today.plan.walls.stretches)
}
