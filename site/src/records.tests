import ./rules/day { Day, Phase }

expect [1, 4_294_967_294, 4_294_967_295].map(number => square_after(u32(number)))
  == [2, 4_294_967_295, 1]

test "only a better win of the player's own replaces a record" {
  win = Report { ..Report(Day(2), false), phase: :won, seconds_left: 125 }
  var records = Records()
  records.note(Report { ..win, has_auntie_helped: true })
  records.note(Report { ..win, phase: :playing })
  expect records.best.is_empty()

  records.note(win)
  records.note(Report { ..win, seconds_left: 70 })
  records.note(Report { ..win, phase: :lost, seconds_left: 0 })
  records.note(Report { ..win, seconds_left: 200, has_auntie_helped: true })
  records.note(Report { ..win, seed: 3, seconds_left: 0 })
  expect records.best.get(2) == 125 and records.best.get(3) == 0
  records.note(Report { ..win, seconds_left: 126 })
  expect json.encode(records) == `{"best":[[2,126],[3,0]]}`
}

test "saved records that can't be true aren't read" {
  text = each(`{"best":[[2,-1]]}`, `{"best":[[2,361]]}`, `{"best":[[0,5]]}`, `{"best":7}`, "[")
  expect json.try_decode<Records>(text) is none
}

const odd_entries: List<Text> = [
  "null", "7", "[]", "[2]", "[2,5,5]", `[2,"soon"]`, "[2,1.5]", "[2,1e999]", "[[2,5]]",
  `"[2,5]"`, `{"a":1,"a":2}`, `"\ud800"`,
]

type Entry = pair(number: Int, spare: Int) | odd(u8) | any(json.Sample)

fn write_entry(entry: Entry) -> Text {
  match entry {
    :pair(number, spare) => "[{number}, {spare}]"
    :odd(k) => odd_entries[Int(k) % odd_entries.size]
    :any(sample) => "[{json.encode(sample.tree())}]"
  }
}

test "whatever else is saved, each square keeps its best good entry" (entries: List<Entry>) {
  var expected = Map<Int, Int>()
  for entry in entries {
    if entry is :pair(number, spare) and 1 <= number <= 4_294_967_295 and 0 <= spare <= 360 {
      expected[number] = max(spare, expected.get(number) else 0)
    }
  }

  records = read_saved("\{\"best\":[{entries.map(write_entry).join(",")}]}") else Records()
  expect records.best.size == expected.size
  for number, spare in expected { expect records.best.get(u32(number)) == spare }
  expect json.try_decode<Records>(json.encode(records)) == records
}

test read_number {
  "1"             => 1
  " 12 "          => 12
  "4294967295"    => 4_294_967_295
  "4,294,967,295" => 4_294_967_295
}

test "anything but a whole number in range is refused" {
  typed = each(
    "0",
    "-1",
    "2.5",
    "abc",
    "4294967296",
    "",
    " ",
    "+5",
    "2,5",
    "1e3",
    "1 2",
    ",",
    "9".repeat(30),
  )
  expect read_number(typed) is none
}
