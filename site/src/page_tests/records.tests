// What the browser keeps from one visit to the next: the last square, and the records.
import test_tabs { BrowserTab, css, in_row, role, wait }
import ./layout { cramped_windows }
import ./playing { is_on, open_square, reload, shows_square, skip_squares, sweep, win_by_hand }

with test_tabs

test "a reload starts the morning of the square that was last chosen or steered" {
  set_time_limit(480s)
  tab = open_square()
  skip_squares(tab, 2)
  wait(2s)
  reload(tab)
  expect shows_square(tab, 3) and tab.is_visible("6:00")

  // Another tab chooses a square, which leaves this one playing its own.
  tab.store(:local, "square", "7")
  wait(2s)
  expect shows_square(tab, 3) and tab.stored(:local, "square") == "7"
  sweep(tab, 80, 60)
  wait(200ms)
  reload(tab)
  expect shows_square(tab, 3)
}

test "with nonsense for saved progress, or no room to save any, the game still plays" {
  set_time_limit(480s)
  tab = open_square()
  for nonsense in ["\{]", "0", "-3", "4294967296", `{"best":[[2,"soon"]]}`] {
    for key in ["square", "records"] { tab.store(:local, key, nonsense) }
    reload(tab)
    wait(1s)
    expect shows_square(tab, 1) and tab.is_visible("5:59")
  }

  tab.set_storage_full(true)
  skip_squares(tab, 1)
  sweep(tab, 80, 60)
  wait(1s)
  expect shows_square(tab, 2) and tab.is_visible("5:59")
  tab.click("Squares")
  expect tab.is_visible("This browser isn't saving your progress.")
}

const unreadable = "Some of your saved records can't be read."

// Each time that "Squares" shows, after its square.
fn records_shown(tab: BrowserTab) -> List<Text> {
  rows = tab.texts(css("td")).chunks(4)
  rows.filter(row => row[3] != "–").map(row => "{row[0]}, {row[3]}")
}

test "the list has every record that can be read, and says when anything can't" {
  set_time_limit(480s)
  tab = open_square()
  cases: List<(Text?, List<Text>, Bool)> = [
    (`{"best":[[1,100],[7,95],[3,361]]}`, ["No. 1, 1:40", "No. 7, 1:35"], true),
    (`{"best":[[2,"soon"],[0,50],[5,90]]}`, ["No. 5, 1:30"], true),
    (`{"best":[[5,90]]}`, ["No. 5, 1:30"], false),
    (none, [], false),
    (`{]`, [], true),
  ]
  for is_reloaded in [true, false] {
    for (saved, shown, is_warned) in cases {
      tab.store(:local, "records", saved)
      if is_reloaded { reload(tab) }
      tab.click("Squares")
      expect records_shown(tab) == shown and tab.is_visible(unreadable) == is_warned
      expect tab.stored(:local, "records") == saved
      tab.click("Close")
    }
  }
}

test "of several entries for one square, the list shows the best, and warns of the rest" {
  set_time_limit(480s)
  tab = open_square()
  tab.store(:local, "records", `{"best":[[5,40],[5,90],[5,60]]}`)
  tab.click("Squares")
  expect records_shown(tab) == ["No. 5, 1:30"] and tab.is_visible(unreadable)
  expect tab.is_visible(in_row("No. 5", role(:img, "3 kettles")))
}

test "while the list is open, its warning follows what another tab saves" {
  set_time_limit(480s)
  tab = open_square()
  tab.store(:local, "records", `{"best":[[5,90]]}`)
  tab.click("Squares")
  for (saved, is_warned) in [(`{"best":[[5,90],[3,361]]}`, true), (`{"best":[[5,90]]}`, false)] {
    tab.store(:local, "records", saved)
    expect records_shown(tab) == ["No. 5, 1:30"] and tab.is_visible(unreadable) == is_warned
  }
}

// A win by hand takes minutes to play, so each of these shows all that it can with one. The third
// is on a touch screen in endings.tests, and is the first win that's ever saved.
test "a better win earns kettles, and saves its record with the good ones but not the bad" {
  set_time_limit(20m)
  tab = open_square()
  skip_squares(tab, 1)
  tab.store(:local, "records", `{"best":[[1,100],[2,5],[7,95],[3,361]]}`)
  win_by_hand(tab)
  expect tab.has_text(role(:status), "with 1:57 to spare! You've earned 2 kettles.")
  expect tab.count(css(".announcer .kettles svg")) == 2 and tab.is_disabled("Ask Auntie")
  expect cramped_windows(tab) == []

  for is_reloaded in [false, true] {
    if is_reloaded { reload(tab) }
    expect shows_square(tab, 2) and tab.is_visible("6:00") == is_reloaded
    expect tab.stored(:local, "records") == `{"best":[[1,100],[2,117],[7,95]]}`
    tab.click("Squares")
    expect records_shown(tab) == ["No. 1, 1:40", "No. 2, 1:57", "No. 7, 1:35"]
    expect not tab.is_visible(unreadable)
  }
}

test "a win that doesn't beat another tab's record saves nothing, and the player goes on" {
  set_time_limit(20m)
  (tab, saved) = (open_square(), `{"best":[[2,125],[3,361]]}`)
  skip_squares(tab, 1)
  tab.store(:local, "records", saved)
  win_by_hand(tab)
  expect tab.has_text(role(:status), "with 1:57 to spare! You've earned 2 kettles.")
  expect tab.stored(:local, "records") == saved
  tab.click("Squares")
  expect records_shown(tab) == ["No. 2, 2:05"] and tab.is_visible(unreadable)
  tab.click("Close")

  tab.click("On to the next square")
  wait(300ms)
  expect tab.is_visible("No. 3, Palm Circus") and not is_on(tab, "Let Auntie steer")
  expect tab.texts(css("dd")) == ["6:00", "20,000", "0", "firm"]
  expect tab.stored(:local, "square") == "3"
  reload(tab)
  expect shows_square(tab, 3)
}
