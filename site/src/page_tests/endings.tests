// The marks, and the three ways that a day ends. records.tests has what a win saves.
import shading { vec2 }
import test_tabs { becomes_true, css, role, wait }
import ./layout { cramped_windows }
import ./pixels { count_in_row, develop, is_grease, is_smeared, is_vivid, is_yellow, look }
import ./playing { is_on, no_kettles, open_square, shows_square, skip_squares, sweep, win_by_hand }

with test_tabs

test "the marks show, and so does the moment when Auntie has cost the day its kettles" {
  set_time_limit(480s)
  tab = open_square()
  expect tab.texts(css(".marks b")) == ["1:00", "2:00"]
  wait(9500ms)
  expect not tab.is_visible(no_kettles)
  wait(1s)
  expect tab.is_visible(no_kettles)
  sweep(tab, 80, 60)
  wait(200ms)
  expect tab.is_visible(no_kettles)

  tab.click("Start this square over")
  wait(11s)
  expect not tab.is_visible(no_kettles)
  tab.press("a")
  wait(200ms)
  tab.press("a")
  wait(200ms)
  expect tab.is_visible(no_kettles) and not is_on(tab, "Let Auntie steer")

  skip_squares(tab, 4)
  expect tab.texts(css(".marks b")) == ["0:45", "1:30"] and not tab.is_visible(no_kettles)
}

test "left to Auntie, the slides are called, the prizes come down, and the next square opens" {
  set_time_limit(20m)
  tab = open_square(has_touch_screen: each(false, true))
  var calls = List<Text>()
  for _ in 0..360 {
    if tab.is_visible("On to the next square") { break }
    line = tab.texts(role(:status))[0]
    if line.contains(" neighbors") and calls.last() != line { calls.push(line) }
    wait(1s)
  }

  expect calls[..5] == [
    "The Peacock! 253 neighbors fan out across the square.",
    "The Banana! 300 neighbors peel off three ways.",
    "The Peacock! 351 neighbors fan out across the square.",
    "The Long Noodle! 406 neighbors, served with extra oil.",
    "The Carpet! 465 neighbors are rolled out for the guests.",
  ]
  expect tab.has_text(role(:status), "They've done it") and tab.is_visible("pole 0%")
  expect tab.has_text(role(:status), "with 1:43 to spare! Auntie steered, so the kettles are hers.")
  expect tab.count(css(".announcer .kettles")) == 0
  wait(8s)
  develop(tab, () => {
    // The duck is the last prize to start down, under confetti, a firework and a dimmer sky.
    expect is_yellow(look(tab, vec2(2, -64.7)))
    expect [-80.0, -78.0, -76.0, -74.0].sum(y => count_in_row(tab, vec2(22, F32(y)), is_vivid)) >= 1
    expect count_in_row(tab, vec2(61, -72.25), color => color.r > 245 and color.b > 245) >= 2
    expect look(tab, vec2(-20, -90)).b < 200
  })

  wait(35s)
  develop(tab, () => {
    // The clearing has emptied, and the side that the towers fell on is a puddle.
    expect count_in_row(tab, vec2(-13, 0), is_smeared) >= 10
    expect not is_grease(look(tab, vec2(-0.2, -60)))
  })

  expect cramped_windows(tab) == []

  // The keyboard puts the panel away, and its shortcuts still work afterward.
  tab.focus("On to the next square")
  for key in ["tab", "enter", "m"] { tab.press(key) }
  expect tab.count(css(".announcer")) == 0 and is_on(tab, "Sound")
  tab.press("m")
  wait(20s)
  expect tab.is_visible("No. 2, Fountain Place") and tab.is_visible(css(".announcer"))

  // The player neither won the last square nor chose this one.
  expect tab.stored(:local, "records") is none and tab.stored(:local, "square") is none
}

test "a neglected day is lost at sunset, and \"Try again\" starts it afresh" {
  set_time_limit(20m)
  tab = open_square(has_touch_screen: each(false, true))

  // One slide leaves something for the fresh start to undo.
  sweep(tab, 80, -60)
  wait(16s)
  tab.click("Rub out the lanes")
  wait(343s)
  expect tab.is_visible("0:01") and not tab.is_visible("Try again")
  wait(1s)
  expect tab.has_text(role(:status), "The sun's down")
  wait(3s)
  expect tab.is_visible("0:00") and not tab.is_visible("On to the next square")
  expect not tab.is_visible("20,000") and not tab.is_visible("pole 100%")
  expect cramped_windows(tab) == []

  // It's too late to ask Auntie, which would have shown on the scoreboard.
  tab.press("h")
  wait(200ms)
  expect tab.is_disabled("Ask Auntie") and not is_on(tab, "Let Auntie steer")
  expect not tab.is_visible(no_kettles)

  // It gets going even if the player has paused, and the player is still the one who steers.
  tab.press("p")
  tab.click("Try again")
  wait(2500ms)
  expect tab.texts(css("dd")) == ["5:58", "20,000", "0", "firm"]
  expect tab.texts(css(".grease-key b")) == ["pole 100%", "people 0%", "ground 0%"]
  expect tab.is_visible("No. 1, Market Square") and not tab.is_visible("Try again")
  expect tab.has_text(role(:status), "all the way to the pole")
  expect not tab.is_disabled("Ask Auntie")
}

test "on a touch screen, the win's panel leaves room for the finale, and can be put away" {
  set_time_limit(20m)
  tab = open_square(has_touch_screen: true)
  skip_squares(tab, 1)
  win_by_hand(tab)
  expect tab.has_text(role(:status), "with 1:57 to spare! You've earned 2 kettles.")
  expect cramped_windows(tab) == []

  // The party goes on, so the winning tower comes down.
  tab.resize(568, 320)
  tab.tap("Put this away")
  expect tab.count(css(".announcer")) == 0 and tab.texts(css("dd"))[2] != "0"
  expect becomes_true(40s, () => tab.texts(css("dd"))[2] == "0")
  expect tab.count(css(".announcer")) == 0 and shows_square(tab, 2)
  expect tab.stored(:local, "records") == `{"best":[[2,117]]}`

  tab.tap("Next square")
  wait(300ms)
  expect shows_square(tab, 3) and tab.has_text(role(:status), "all the way to the pole")
  expect not tab.is_visible("Put this away")
}
