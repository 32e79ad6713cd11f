import ./helpers { demo_laps }
import ./screens { down, escape, listed, screen_after, up }

test "the list has each lap's time, its loss, and its role or flaw" {
  rows = listed(App.new(demo_laps()))
  expect rows.size == 8
  expect [0, 2, 3, 4, 6].map(i => rows[i]) == [
    "1 1:15.981 +5.247",
    "3 1:10.734 0.000 reference",
    "4 1:12.379 +1.645 compared",
    "5 1:10.631 -0.103 missing samples",
    "7 1:21.289 +10.555 through the pits",
  ]
}

fn title_after(keys: Str) -> Text { screen_after(keys).text().lines()[0] }

test "the list of laps chooses the lap to compare, or the reference" {
  expect title_after("l{up}{up}\r").contains("Lap 2")
  expect title_after("l{up}{up}r").contains("reference lap 2")
  expect not screen_after("l{up}{up}r").text().contains("Esc close")
  expect screen_after("l{down}{escape}").text() == screen_after("").text()
}

test "the list says why it refuses a choice" {
  expect screen_after("l{down}r").text().contains("can't be the reference: missing samples")
  expect screen_after("l{down}{down}r").text().contains("can't be the reference: through the pits")
  expect screen_after("l{up}\r").text().contains("That's the reference")
  expect title_after("l{down}r{escape}") == title_after("")
}

test "on a short screen, the list of laps still says why it refuses a choice" {
  text = screen_after("l{down}r", (80, 8)).text()
  expect text.contains("Lap 5") and text.contains("can't be the reference")
}
