// A browser that has no GPU, or loses it.
import shading { vec2 }
import test_tabs { becomes_true, css, open_tab, wait }
import ./pixels { develop, is_grease, look }
import ./playing { open_square }

with test_tabs

test "without a GPU, the page says what it needs" {
  expect open_tab("/").is_visible("This page needs WebGPU.")
}

test "the day waits while the GPU is away, and then goes on" {
  set_time_limit(480s)
  tab = open_square()
  wait(3s)
  tab.lose_gpu()
  expect becomes_true(10s, () => tab.is_visible("This page needs WebGPU."))
  expect becomes_true(10s, () => tab.is_visible("5:57"))
  develop(tab, () => { expect is_grease(look(tab, vec2(-0.5, -60))) })
  expect tab.is_visible("5:57")
}

test "a paused day survives a sleep that takes the GPU away" {
  set_time_limit(480s)
  tab = open_square()
  tab.press("p")
  tab.hide()
  tab.lose_gpu()
  wait(20s)
  tab.show()
  wait(500ms)
  tab.press("p")
  wait(2s)
  expect tab.is_visible("5:58")
}

test "however the GPU is lost, the same day goes on once it's back" {
  set_time_limit(480s)
  tab = open_square()
  for outage in [0s, 5s] {
    for is_hidden in [false, true] {
      for (stop, resume) in [(none, none), (some("p"), some("p")), (some("?"), some("escape"))] {
        clock = tab.texts(css("dd"))[0]
        if stop is some(key) { tab.press(key) }
        if is_hidden { tab.hide() }
        tab.lose_gpu(missing_for: outage)
        wait(outage + 3s)
        if is_hidden { tab.show() }
        wait(200ms)
        if resume is some(key) {
          expect tab.texts(css("dd"))[0] == clock
          tab.press(key)
        }

        wait(1100ms)
        expect tab.texts(css("dd"))[0] < clock
      }
    }
  }
}
