// What the browser keeps from one visit to the next. The two are kept apart, so that a tab which
// only changes its square can't save over another tab's record.
import storage
import ./records { Records, SquareNumber, read_saved }
import ./report { Report }

live saved_records = storage.slot("records", Records(), from_text: read_saved, shows_notice: false)
live saved_square = storage.slot<u32>("square", 1, shows_notice: false)

// This reads the same text, but all or nothing, and never saves.
live whole_records = storage.slot("records", Records(), shows_notice: false)

pub live records = @saved_records.value
pub live has_unreadable_records = @whole_records.is_unreadable
pub live has_failed = @saved_records.has_failed or @saved_square.has_failed

pub fn last_square() -> SquareNumber { SquareNumber.of(@saved_square.value) else 1 }

pub fn remember_square(number: SquareNumber) {
  if @saved_square.found != number { @saved_square.set(number) }
}

// This goes by the newest saved records, which may be another tab's.
pub fn note_win(report: Report) { @saved_records.change(saved => saved.note(report)) }
