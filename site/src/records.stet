// The squares' numbers, and the player's best win on each.
import json { Json }
import ./report { Report }
import ./rules/day { sunset_tick }
import ./rules/square { ticks_per_second }

pub type SquareNumber = u32 where it >= 1

pub type Spare = Int where 0 <= it <= sunset_tick / ticks_per_second

pub fn square_after(number: SquareNumber) -> SquareNumber {
  claim result == Int(number) % 4_294_967_295 + 1

  if number == u32.max_value() { 1 } else { number + 1 }
}

// Reads a number as it's typed: only digits, or with commas between the thousands.
pub fn read_number(typed: Str) -> SquareNumber? {
  text = typed.trim()
  number = try text.replace(",", "").parse_digits(10)
  if text.has(',') and text != number.with_commas() { return none }
  SquareNumber.of(try u32.of(number))
}

// The most seconds that each square has been won with. Its kettles follow from that.
pub type Records { pub readonly best: Map<SquareNumber, Spare> = Map() }
  // No record is ever lost, or gets worse.
  claim every method {
    every number, spare in old @best { @best.get(number) is some(now) and now >= spare }
  }

pub Records is Json

pub fn Records.new() -> Records { Records {} }

// Saved records whose entries haven't been looked into yet.
data Entries is Json { best: List<json.RawJson> = [] }

// What some saved text holds. It's whole if nothing in it had to be left out.
pub data Reading { records: Records, is_whole: Bool }

// Reads each entry by itself, and leaves out the bad ones. Of two for one square, the better stays.
// Text that isn't a list of entries at all has no reading.
pub fn read_saved(text: Str) -> Reading? {
  entries = try json.try_decode<Entries>(text)
  var best = Map<SquareNumber, Spare>()
  for entry in entries.best {
    // An entry is good if it would do as the only record.
    alone = json.try_decode<Records>(json.encode(Entries { best: [entry] })) else continue
    for number, spare in alone.best { best[number] = max(spare, best.get(number) else spare) }
  }

  Reading { is_whole: best.size == entries.best.size, records: Records { best } }
}

pub fn Records.note(edit self, report: Report) {
  // Only the player's own win sets a record, on its own square, and a better one always does.
  spec is_own_win = report.phase == :won and not report.has_auntie_helped
  claim every number, spare in @best {
    (old @best).get(number) == spare
      or (is_own_win and number == report.seed and spare == report.seconds_left)
  }

  claim if is_own_win {
    @best.get(report.seed) is some(spare) and spare >= report.seconds_left
  }

  if not report.is_players_win() { return }
  if @best.get(report.seed) is some(record) and record >= report.seconds_left { return }
  @best[report.seed] = report.seconds_left
}

// Nos. 1 to 12 and any other that has a record, in order.
pub fn Records.listed(self) -> List<SquareNumber> {
  List.filled_by(12, k => SquareNumber(k + 1)) + @best.keys().filter(number => number > 12).sorted()
}
