// What the browser keeps from one visit to the next: the records, and the last square. They have a
// slot each, so that a tab which only changes its square can't save over another tab's record.
import storage
import ./records { Records, SquareNumber, read_saved }
import ./report { Report }

const records_key = "records"

live saved_records =
  storage.slot(records_key, Records(), from_text: records_in, shows_notice: false)

live saved_square = storage.slot<u32>("square", 1, shows_notice: false)

pub live records = @saved_records.value
pub live has_failed = @saved_records.has_failed or @saved_square.has_failed

// This goes by the text that's really saved, since a slot holds a win whether or not it could be
// saved. That text only changes with a win here or in another tab.
pub var has_unreadable_records = is_saved_text_damaged()
live other_tabs = storage.watch(records_key, on.outside_change: check_saved_text())

fn records_in(text: Str) -> Records? { read_saved(text)?.records }

fn is_saved_text_damaged() -> Bool {
  Storage.get(:local, records_key) is some(text) and read_saved(text)?.is_whole != true
}

fn check_saved_text() { @has_unreadable_records = is_saved_text_damaged() }

pub fn last_square() -> SquareNumber { SquareNumber.of(@saved_square.value) else 1 }

pub fn remember_square(number: SquareNumber) {
  if @saved_square.found != number { @saved_square.set(number) }
}

// This goes by the newest saved records, which may be another tab's.
pub fn note_win(report: Report) {
  @saved_records.change(saved => saved.note(report))
  check_saved_text()
}
