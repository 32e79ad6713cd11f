import ./screens { down, escape, screen_after, up }

fn title_after(keys: Str) -> Text { screen_after(keys).text().lines()[0] }

test "the list of laps chooses the lap to compare, or the reference" {
  expect title_after("l{up}{up}\r").contains("Lap 2")
  expect title_after("l{up}{up}r").contains("reference lap 2")
  expect not screen_after("l{up}{up}r").text().contains("Esc close")
  expect screen_after("l{down}{escape}").text() == screen_after("").text()
}

test "the list says why it refuses a choice" {
  expect screen_after("l{down}r").text().contains("can't be the reference: missing samples")
  expect screen_after("l{down}{down}r").text().contains("can't be the reference: through the pits")
  expect screen_after("l{up}\r").text().contains("That's the reference")
  expect title_after("l{down}r{escape}") == title_after("")
}

test "on a short screen, the list of laps still says why it refuses a choice" {
  text = screen_after("l{down}r", (80, 8)).text()
  expect text.contains("Lap 5") and text.contains("can't be the reference")
}
