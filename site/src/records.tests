import ./rules/day { Day, Phase }

expect [1, 4_294_967_294, 4_294_967_295].map(number => square_after(u32(number)))
  == [2, 4_294_967_295, 1]

test "only a better win of the player's own replaces a record" {
  win = Report { ..Report(Day(2), false), phase: :won, seconds_left: 125 }
  var records = Records()
  records.note(Report { ..win, has_auntie_helped: true })
  records.note(Report { ..win, phase: :playing })
  expect records.best.is_empty()

  records.note(win)
  records.note(Report { ..win, seconds_left: 70 })
  records.note(Report { ..win, phase: :lost, seconds_left: 0 })
  records.note(Report { ..win, seconds_left: 200, has_auntie_helped: true })
  records.note(Report { ..win, seed: 3, seconds_left: 0 })
  expect records.best.get(2) == 125 and records.best.get(3) == 0
  records.note(Report { ..win, seconds_left: 126 })
  expect json.encode(records) == `{"best":[[2,126],[3,0]]}`
}

test "saved records that can't be true aren't read" {
  text = each(`{"best":[[2,-1]]}`, `{"best":[[2,361]]}`, `{"best":[[0,5]]}`)
  expect read_saved(text) == Reading { records: Records(), is_whole: false }
}

expect read_saved(`{"best":7}`) is none and read_saved("[") is none

const odd_entries: List<Text> = [
  "null", "7", "[]", "[2]", "[2,5,5]", `[2,"soon"]`, "[2,1.5]", "[2,1e999]", "[[2,5]]",
  `"[2,5]"`, `{"a":1,"a":2}`, `"\ud800"`,
]

type Entry = pair(number: Int, spare: Int) | odd(u8) | any(json.Sample)

fn write_entry(entry: Entry) -> Text {
  match entry {
    :pair(number, spare) => "[{number}, {spare}]"
    :odd(k) => odd_entries[Int(k) % odd_entries.size]
    :any(sample) => "[{json.encode(sample.tree())}]"
  }
}

test "whatever else is saved, each square keeps its best good entry, and any loss is told" (
  entries: List<Entry>,
) {
  var expected = Map<Int, Int>(), is_whole = true
  for entry in entries {
    if entry is :pair(number, spare) and 1 <= number <= 4_294_967_295 and 0 <= spare <= 360 {
      if expected.has(number) { is_whole = false }
      expected[number] = max(spare, expected.get(number) else 0)
    } else {
      is_whole = false
    }
  }

  text = "\{\"best\":[{entries.map(write_entry).join(",")}]}"
  reading = read_saved(text) else panic("That's a list of entries.")
  records = reading.records
  expect records.best.size == expected.size and reading.is_whole == is_whole
  for number, spare in expected { expect records.best.get(u32(number)) == spare }

  // Whatever is saved next is whole.
  expect read_saved(json.encode(records)) == Reading { records, is_whole: true }
}

test read_number {
  "1"             => 1
  " 12 "          => 12
  "4294967295"    => 4_294_967_295
  "4,294,967,295" => 4_294_967_295
}

test "anything but a whole number in range is refused" {
  typed = each(
    "0",
    "-1",
    "2.5",
    "abc",
    "4294967296",
    "",
    " ",
    "+5",
    "2,5",
    "1e3",
    "1 2",
    ",",
    "9".repeat(30),
  )
  expect read_number(typed) is none
}
