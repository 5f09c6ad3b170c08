import ./rules/day { Day, Phase }

expect [1, 4_294_967_294, 4_294_967_295].map(number => square_after(u32(number)))
  == [2, 4_294_967_295, 1]

test "only a better win of the player's own replaces a record" {
  win = Report { ..Report(Day(2), false), phase: :won, seconds_left: 125 }
  var records = Records()
  records.note(Report { ..win, has_auntie_helped: true })
  records.note(Report { ..win, phase: :playing })
  expect records.best.is_empty()

  records.note(win)
  records.note(Report { ..win, seconds_left: 70 })
  records.note(Report { ..win, phase: :lost, seconds_left: 0 })
  records.note(Report { ..win, seconds_left: 200, has_auntie_helped: true })
  records.note(Report { ..win, seed: 3, seconds_left: 0 })
  expect records.best.get(2) == 125 and records.best.get(3) == 0
  records.note(Report { ..win, seconds_left: 126 })
  expect json.encode(records) == `{"best":[[2,126],[3,0]]}`
}

test "saved records that can't be true aren't read" {
  text = each(`{"best":[[2,-1]]}`, `{"best":[[2,361]]}`, `{"best":[[0,5]]}`, `{"best":7}`, "[")
  expect json.try_decode<Records>(text) is none
}
