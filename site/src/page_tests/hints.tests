// Asking Auntie.
import shading { vec2 }
import test_tabs { css, wait }
import ../rules/auntie
import ../rules/day { Day }
import ./pixels { develop, is_white, is_yellow, over, shows_arrow }
import ./playing {
  has_both_lanes, is_on, no_kettles, open_square, point_at, skip_squares, take_over,
}

with test_tabs

test "while paused, asking Auntie shows both lanes at once, and the day stays as it was" {
  set_time_limit(480s)
  tab = open_square()
  skip_squares(tab, 8)
  take_over(tab)
  tab.press("shift+r")
  tab.press("p")
  wait(300ms)
  hint = auntie.give_hint(Day(9))
  (inward, outward) = (hint.way_in[hint.way_in.size - 2], hint.way_out[1])
  for has_asked in [false, true, true] {
    if has_asked { tab.click("Ask Auntie") }
    develop(tab, () => {
      expect shows_arrow(tab, over(inward.at), is_white, heading: inward.heading) == has_asked
      expect shows_arrow(tab, over(outward.at), is_yellow, heading: outward.heading) == has_asked
    })
  }

  wait(2s)
  expect has_both_lanes(tab) and not is_on(tab, "Let Auntie steer") and is_on(tab, "Pause")
  expect tab.texts(css("dd")) == ["6:00", "20,000", "0", "firm"]
}

test "a drag goes on under the pointer after H" {
  set_time_limit(480s)
  tab = open_square()
  skip_squares(tab, 4)
  point_at(tab, vec2(-20, 9))
  tab.pointer_down()
  point_at(tab, vec2(-14, 9))
  wait(4s)
  tab.press("p")
  tab.press("h")
  wait(100ms)
  point_at(tab, vec2(20, 9))
  develop(tab, () => {
    expect [-12.5, -10.0, -7.5, -5.0, -2.5].all(x => shows_arrow(tab, vec2(F32(x), 9), is_white))
  })

  expect has_both_lanes(tab)
}

test "Auntie can't be asked while she's steering, and a late hint costs the day its kettles" {
  set_time_limit(480s)
  tab = open_square()
  tab.press("h")
  wait(200ms)
  expect tab.is_disabled("Ask Auntie") and is_on(tab, "Let Auntie steer")
  expect tab.stored(:local, "square") is none
  take_over(tab)
  expect not has_both_lanes(tab)

  // A hint is steering, so this square is the one that a reload starts.
  tab.store(:local, "square", "7")
  tab.click("Ask Auntie")
  wait(200ms)
  expect has_both_lanes(tab) and tab.stored(:local, "square") == "1"
  wait(10s)
  expect not tab.is_visible(no_kettles)
  tab.press("h")
  wait(200ms)
  expect tab.is_visible(no_kettles) and not is_on(tab, "Let Auntie steer")

  // The keys still work once the button that has the focus is disabled.
  for is_steering in [true, false] {
    tab.press("a")
    wait(200ms)
    expect tab.is_disabled("Ask Auntie") == is_steering
  }
}
