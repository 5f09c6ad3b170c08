import /test/referee/hints { is_whole_pair }
import ./auntie { give_hint }

test "a place on a slice is counted in that slice" {
  slice = each(0..slice_count)
  expect slice_at(on_slice((F32(slice) + 0.5) * tau / slice_count, each(20.0, 100.0))) == slice
}

test "in an open square, a hint comes from whichever slice has the clean shirts" {
  set_time_limit(120s)
  morning = Day(1)
  for slice in 0..slice_count {
    place = on_slice((F32(slice) + 0.5) * tau / slice_count, 40)
    hint = give_hint(day.gathered_at(morning, place))
    expect is_whole_pair(hint.arrows(), morning.plan.walls.stretches)
    expect hint.way_in.any(arrow => (arrow.at - place).length() < 2)
  }
}
