import ./rules/day { Day }

test "the band plays for a climb, a fall and a win, and rests when a new day starts" {
  quiet = Report(Day(1), true)
  expect cue_between(quiet, Report { ..quiet, top_level: 3 }) == :step_up(3)
  expect cue_between(quiet, Report { ..quiet, falls: 1 }) == :slide_whistle
  expect cue_between(quiet, Report { ..quiet, phase: :won }) == :fanfare
  expect cue_between(Report { ..quiet, phase: :won, falls: 15 }, quiet) is none
}
