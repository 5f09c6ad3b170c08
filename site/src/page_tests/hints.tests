// Asking Auntie.
import test_tabs { BrowserTab, TestColor, css, wait }
import ../picture/stage { project }
import ../rules/auntie
import ../rules/day { Day }
import ../rules/lanes { Arrow }
import ./pixels { develop, is_white, is_yellow, look, shows_arrow }
import ./playing { has_both_lanes, is_on, no_kettles, open_square, skip_squares, take_over }

with test_tabs

// Whether an arrow of this color is drawn at a place on the ground.
fn shows_tip(tab: BrowserTab, arrow: Arrow, matches: fn(TestColor) -> Bool) -> Bool {
  forward = project(arrow.heading).normalize_or_zero()
  [0.1, 0.3, 0.5].any(ahead => {
    tip = (project(arrow.at) + forward * F32(ahead)).to_f64()
    matches(look(tab, tip.x, tip.y))
  })
}

test "while paused, asking Auntie shows both lanes at once, and the day stays as it was" {
  set_time_limit(480s)
  tab = open_square()
  skip_squares(tab, 8)
  take_over(tab)
  tab.press("shift+r")
  tab.press("p")
  wait(300ms)
  hint = auntie.give_hint(Day(9))
  (inward, outward) = (hint.way_in[hint.way_in.size - 2], hint.way_out[1])
  develop(tab, () => {
    expect not shows_tip(tab, inward, is_white) and not shows_tip(tab, outward, is_yellow)
  })

  for _ in 0..2 {
    tab.click("Ask Auntie")
    develop(tab, () => {
      expect shows_tip(tab, inward, is_white) and shows_tip(tab, outward, is_yellow)
    })
  }

  wait(2s)
  expect has_both_lanes(tab) and not is_on(tab, "Let Auntie steer") and is_on(tab, "Pause")
  expect tab.texts(css("dd")) == ["6:00", "20,000", "0", "firm"]
}

test "a drag goes on under the pointer after H" {
  set_time_limit(480s)
  (tab, canvas) = (open_square(), css("canvas"))
  skip_squares(tab, 4)
  tab.point_at(canvas, 460 - 20 * 4, 368 + 9 * 4)
  tab.pointer_down()
  tab.point_at(canvas, 460 - 14 * 4, 368 + 9 * 4)
  wait(4s)
  tab.press("p")
  tab.press("h")
  wait(100ms)
  tab.point_at(canvas, 460 + 20 * 4, 368 + 9 * 4)
  develop(tab, () => {
    expect [-12.5, -10.0, -7.5, -5.0, -2.5].all(x => shows_arrow(tab, x, 9, is_white))
  })

  expect has_both_lanes(tab)
}

test "Auntie can't be asked while she's steering, and a late hint costs the day its kettles" {
  set_time_limit(480s)
  tab = open_square()
  tab.press("h")
  wait(200ms)
  expect tab.is_disabled("Ask Auntie") and is_on(tab, "Let Auntie steer")
  expect tab.stored(:local, "square") is none
  take_over(tab)
  expect not has_both_lanes(tab)

  // A hint is steering, so this square is the one that a reload starts.
  tab.store(:local, "square", "7")
  tab.click("Ask Auntie")
  wait(200ms)
  expect has_both_lanes(tab) and tab.stored(:local, "square") == "1"
  wait(10s)
  expect not tab.is_visible(no_kettles)
  tab.press("h")
  wait(200ms)
  expect tab.is_visible(no_kettles) and not is_on(tab, "Let Auntie steer")

  // The keys still work once the button that has the focus is disabled.
  for is_steering in [true, false] {
    tab.press("a")
    wait(200ms)
    expect tab.is_disabled("Ask Auntie") == is_steering
  }
}
