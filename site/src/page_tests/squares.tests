// Picking a square from the list, or typing its number.
import test_tabs { css, role, wait }
import ./playing { is_on, number_field, open_square, shows_square, skip_squares, type_square }

with test_tabs

test "the list has the first twelve squares and those with records, and stops the sun" {
  set_time_limit(480s)
  tab = open_square()
  tab.store(:local, "records", `{"best":[[1000,89],[2,125],[13,0],[5,90]]}`)
  tab.press("s")
  wait(3s)
  expect tab.is_visible("6:00")
  expect tab.texts(css("td button"))
    == (List.filled_by(13, k => k + 1) + [1000]).map(number => "No. {number}")
  cells = tab.texts(css("td"))
  expect cells[..8] == ["No. 1", "Market Square", "", "–", "No. 2", "Fountain Place", "", "2:05"]
  expect cells[48..]
    == ["No. 13", "Cloister Court", "", "0:00", "No. 1000", "Long Terraces", "", "1:29"]
  tab.store(:local, "records", `{"best":[[4294967295,89],[2,125],[13,0],[5,90]]}`)
  for width in [920, 320] {
    tab.resize(width, 480)
    (sheet, rows) = (tab.bounding_box(css("dialog")), tab.bounding_box(css("table")))
    expect rows.x + rows.width <= sheet.x + sheet.width
  }

  expect [0, 1, 2, 3].map(count => tab.count(role(:img, count.with_noun("kettle", "kettles"))))
    == [10, 1, 2, 3]
}

test "three hundred records are listed 25 to a page, and the last can be picked" {
  set_time_limit(480s)
  tab = open_square()
  entries = List.filled_by(300, k => "[{k + 1},60]")
  tab.store(:local, "records", "\{\"best\":[{entries.join(",")}]}")
  tab.click("Squares")
  expect tab.texts(css("td button")) == List.filled_by(25, k => "No. {k + 1}")
  expect tab.is_visible("1–25 of 300")
  tab.click("Page 12")
  expect tab.texts(css("td button")) == List.filled_by(25, k => "No. {k + 276}")
  tab.click("No. 300")
  wait(300ms)
  expect tab.is_visible("No. 300, Long Terraces") and tab.is_visible("6:00")
}

test "a square can be picked by keyboard or by touch, even the one that's being played" {
  set_time_limit(480s)
  tab = open_square(has_touch_screen: true)
  tab.resize(320, 480)
  tab.press("s")

  // Past Close, the field, Play, the table's scrolling box and No. 1.
  for _ in 0..6 { tab.press("tab") }
  expect tab.is_focused("No. 2")
  tab.press("enter")
  wait(2300ms)
  expect shows_square(tab, 2) and tab.is_visible("5:58")
  tab.tap("Squares")
  expect not tab.overflows_horizontally(css("dialog"))
  tab.tap("No. 2")
  wait(300ms)
  expect shows_square(tab, 2) and tab.is_visible("6:00")
  tab.tap("Squares")
  tab.tap("No. 12")
  wait(300ms)
  expect shows_square(tab, 12) and tab.stored(:local, "square") == "12"
}

const refusal = "Type a whole number from 1 to 4,294,967,295."

test "a bad number is refused and leaves the day as it was, and the last square leads to the first" {
  set_time_limit(480s)
  tab = open_square()
  skip_squares(tab, 2)
  wait(2s)
  tab.press("p")
  tab.click("Squares")
  for typed in ["0", "-1", "2.5", "abc", "4294967296", ""] {
    tab.type(number_field, "1")
    expect not tab.is_visible(refusal)
    type_square(tab, typed)
    expect tab.is_visible(refusal)
  }

  tab.click("Close")
  wait(2s)
  expect shows_square(tab, 3) and tab.is_visible("5:58") and is_on(tab, "Pause")

  tab.click("Squares")
  type_square(tab, "4294967295")
  wait(1s)
  expect tab.is_visible("No. 4294967295, Zigzag Alleys") and tab.is_visible("5:59")
  tab.click("Next square")
  wait(300ms)
  expect shows_square(tab, 1)
}

test "a number may have commas, but only between its thousands" {
  set_time_limit(480s)
  tab = open_square()
  tab.click("Squares")
  type_square(tab, "1,00")
  expect tab.is_visible(refusal) and shows_square(tab, 1)
  type_square(tab, "1,000")
  expect tab.is_visible("No. 1000, Long Terraces") and tab.is_visible("6:00")
}
