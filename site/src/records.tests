import ./rules/day { Day, Phase }

expect [1, 4_294_967_294, 4_294_967_295].map(number => square_after(u32(number)))
  == [2, 4_294_967_295, 1]

test "only a better win of the player's own replaces a record" {
  win = Report { ..Report(Day(2), false), phase: :won, seconds_left: 125 }
  var records = Records()
  records.note(Report { ..win, has_auntie_helped: true })
  records.note(Report { ..win, phase: :playing })
  expect records.best.is_empty()

  records.note(win)
  records.note(Report { ..win, seconds_left: 70 })
  records.note(Report { ..win, phase: :lost, seconds_left: 0 })
  records.note(Report { ..win, seconds_left: 200, has_auntie_helped: true })
  records.note(Report { ..win, seed: 3, seconds_left: 0 })
  expect records.best.get(2) == 125 and records.best.get(3) == 0
  records.note(Report { ..win, seconds_left: 126 })
  expect json.encode(records) == `{"best":[[2,126],[3,0]]}`
}

test "saved records that can't be true aren't read" {
  text = each(`{"best":[[2,-1]]}`, `{"best":[[2,361]]}`, `{"best":[[0,5]]}`, `{"best":7}`, "[")
  expect json.try_decode<Records>(text) is none
}

test read_number {
  "1"             => 1
  " 12 "          => 12
  "4294967295"    => 4_294_967_295
  "4,294,967,295" => 4_294_967_295
}

test "anything but a whole number in range is refused" {
  typed = each(
    "0",
    "-1",
    "2.5",
    "abc",
    "4294967296",
    "",
    " ",
    "+5",
    "2,5",
    "1e3",
    "1 2",
    ",",
    "9".repeat(30),
  )
  expect read_number(typed) is none
}
