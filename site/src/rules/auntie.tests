test "Auntie sweeps one lane in, and another out on the far side" {
  var today = Day(1), auntie = Auntie()
  for _ in 0..3 * ticks_per_second { auntie.steer(edit today) }
  inward = today.lanes.arrows.filter(arrow => not arrow.is_exit)
  outward = today.lanes.arrows.filter(arrow => arrow.is_exit)
  expect inward.size > 15 and outward.size > 10
  expect inward[inward.size - 1].at.dot(outward[0].at) < 0
  expect auntie.hand is none
}

test "a place on a slice is counted in that slice" {
  slice = each(0..slice_count)
  expect slice_at(on_slice((F32(slice) + 0.5) * tau / slice_count, each(20.0, 100.0))) == slice
}
