// Sweeping by pointer and by keyboard, and taking over from Auntie.
import shading { vec2 }
import test_tabs { becomes_true, role, wait }
import ./pixels { develop, is_white, is_yellow, look, shows_arrow, shows_ring }
import ./playing {
  has_both_lanes, hold, is_on, no_kettles, open_square, point_at, sweep, take_over,
}

with test_tabs

test "README.md's first square goes as it says, for a quick reader or a slow one" {
  set_time_limit(480s)
  pause = each(300ms, 20s)
  tab = open_square()
  wait(pause)
  expect tab.is_visible("No. 1, Market Square") and is_on(tab, "Let Auntie steer")
  tab.press("a")
  wait(200ms)
  tab.press("shift+r")
  wait(pause)
  sweep(tab, 100, -100)
  expect not tab.has_text(role(:status), "The Peacock!")
  expect becomes_true(20s, () => tab.has_text(role(:status), "The Peacock!"))
  expect not tab.is_visible(no_kettles)
}

test "a sweep past the pole draws white arrows in and yellow ones out" {
  set_time_limit(480s)
  tab = open_square()
  develop(tab, () => { expect not is_white(look(tab, vec2(-4.7, 0))) })
  sweep(tab, -80, 60)
  point_at(tab, vec2(90, -20))
  develop(tab, () => {
    expect is_white(look(tab, vec2(-4.7, 0))) and is_yellow(look(tab, vec2(5.3, 0)))

    // The ring is under the pointer, even where the ground is foreshortened.
    expect is_white(look(tab, vec2(97, -20))) and is_white(look(tab, vec2(83, -20)))
  })
}

test "the player takes over from Auntie, and is told what to sweep next" {
  set_time_limit(480s)
  tab = open_square()
  sweep(tab, 80, 80)
  wait(100ms)
  expect tab.has_text(role(:status), "Auntie is showing")
  sweep(tab, 80, 60)
  wait(100ms)
  expect tab.has_text(role(:status), "all the way to the pole")
  sweep(tab, 60, 10)
  wait(100ms)
  expect tab.has_text(role(:status), "a way out")
  sweep(tab, -10, -60)
  wait(100ms)
  expect tab.has_text(role(:status), "keep sweeping")
}

test "the keyboard alone lays a lane in and a separate exit, and gets a tower to slide" {
  set_time_limit(480s)
  tab = open_square()

  // The ring starts in the middle of the window, and each step is 5 meters of the picture.
  hold(tab, "down", 3)
  hold(tab, "left", 15)
  wait(100ms)
  expect tab.has_text(role(:status), "Auntie is showing")
  hold(tab, "shift+right", 13)
  wait(100ms)
  expect tab.has_text(role(:status), "a way out")
  hold(tab, "right", 3)
  hold(tab, "shift+right", 9)
  develop(tab, () => {
    expect shows_ring(tab, 700, 360)
    expect shows_arrow(tab, vec2(-12.5, -2), is_white)
      and shows_arrow(tab, vec2(12.5, -2), is_yellow)
    expect not shows_arrow(tab, vec2(-5, -2), is_white)
      and not shows_arrow(tab, vec2(5, -2), is_yellow)
  })

  expect becomes_true(20s, () => tab.has_text(role(:status), "The Peacock!"))
}

test "changing one's mind about Auntie keeps the lanes, unless the day has moved on with her" {
  set_time_limit(480s)
  is_paused = each(true, false)
  tab = open_square()
  take_over(tab)
  if is_paused { tab.press("p") }
  sweep(tab, 90, 5)
  tab.click("Let Auntie steer")
  wait(3s)
  expect is_on(tab, "Let Auntie steer")
  sweep(tab, -10, -90)
  tab.hover("Pause")
  develop(tab, () => {
    leftward = vec2(-1, 0)
    expect shows_arrow(tab, vec2(10, 0), is_white, heading: leftward) == is_paused
    expect shows_arrow(tab, vec2(-12.5, 0), is_yellow, heading: leftward)
  })

  expect has_both_lanes(tab) == is_paused and not is_on(tab, "Let Auntie steer")
}
