// The toolbar's buttons, their keys, and the help.
import random
import test_tabs { css, role, wait }
import ./playing { has_both_lanes, hold, is_on, open_square, shows_square }

with test_tabs

test "the buttons and keys pause the day, hand it over, start it again and move on" {
  set_time_limit(480s)
  tab = open_square()
  tab.press("p")
  wait(2s)
  expect tab.is_visible("6:00")
  tab.click("Sound")
  expect is_on(tab, "Sound")
  tab.click("Pause")
  wait(2s)
  tab.click("How to play")
  wait(2s)
  tab.click("Up we go")
  expect tab.is_visible("5:58")

  tab.click("Let Auntie steer")
  wait(100ms)
  expect not is_on(tab, "Let Auntie steer")
  expect has_both_lanes(tab)
  tab.click("Rub out the lanes")
  wait(100ms)
  expect tab.has_text(role(:status), "all the way to the pole")

  tab.click("Start this square over")
  wait(300ms)
  expect tab.is_visible("6:00") and tab.is_visible("No. 1, Market Square")
  tab.click("Next square")
  wait(300ms)
  expect tab.is_visible("No. 2, Fountain Place")
  expect not is_on(tab, "Let Auntie steer")
}

test "holding P down pauses the day once" {
  set_time_limit(480s)
  tab = open_square()
  tab.key_down("p")
  tab.key_repeat("p")
  tab.key_up("p")
  expect is_on(tab, "Pause")
}

test "in any order and however long it's held, each key does its own job once" {
  set_time_limit(480s)
  tab = open_square()
  keys = ["a", "x", "p", "shift+r", "shift+n", "m", "?", "s"]
  var rng = random.new(1)
  var is_auntie_steering = true
  var is_paused = false
  var has_sound = false
  var number = 1
  for _ in 0..60 {
    key = keys[rng.below(keys.size)]
    hold(tab, key, rng.below(3))
    match key {
      "a" => is_auntie_steering = not is_auntie_steering
      "p" => is_paused = not is_paused
      "shift+r" => is_paused = false
      "shift+n" => (number, is_paused) = (number + 1, false)
      "m" => has_sound = not has_sound
      "?" | "s" => tab.press("escape")
      else => {}
    }

    wait(300ms)
    expect ["Let Auntie steer", "Pause", "Sound"].map(tool => is_on(tab, tool))
      == [is_auntie_steering, is_paused, has_sound]
    expect shows_square(tab, number)
  }
}

test "a paused day stays paused when the help is closed" {
  set_time_limit(480s)
  tab = open_square()
  tab.click("Pause")
  tab.click("How to play")
  tab.click("Up we go")
  wait(2s)
  expect tab.is_visible("6:00")
}

test "the help explains walls, hints and kettles" {
  set_time_limit(480s)
  tab = open_square()
  tab.click("How to play")
  expect tab.has_text(css("dialog"), "Walls start at No. 5")
  expect tab.has_text(css("dialog"), "Kettles are for winning")
  expect tab.has_text(css("dialog"), "Ask Auntie with the light bulb or H")
  expect tab.has_text(css("dialog"), "or you ask her, after the first ten seconds")
}
