import ./helpers { Drive, app_of, file_of, lifted_bend, opened, plain_lap, slow_lap }
import ./screens {
  down, escape, left, mark_columns, right, rows_of, screen_after, screen_of, selected_after, up,
  zoom_covers, zoom_of,
}

test "zooming in marks both braking points, lowest speeds and returns to full throttle" {
  frame = screen_after("\r")
  (reference, lap) = (mark_columns(frame, "Lap 3"), mark_columns(frame, "Lap 4"))
  expect reference.size == 3 and reference.is_sorted() and lap.size == 3 and lap.is_sorted()
  expect lap[0] < reference[0] and lap[2] > reference[2]
  expect frame.text().contains("Turn 4") and frame.text().count("km/h at") == 2
}

test "the zoom splits a corner's loss at the apex, and has its own keys" {
  lines = screen_of(opened(file_of([plain_lap(), slow_lap])), "\r")
    .text()
    .lines()
    .map(line => "{line.trim()}")
  expect lines[1] == "Turn 1  +0.600 s: +0.180 to the apex, +0.420 after it   425 m to 1940 m"
  expect lines[23] == "←→ section  Esc whole lap  w worst  [ ] next lap  l laps  q quit"
}

test "the arrows move between sections while zoomed in, and Esc zooms out" {
  expect screen_after("\r{right}").text().contains("Turn 5")
  expect screen_after("\r{up.repeat(4)}").text().contains("Start")
  expect selected_after("\r{down}{escape}").contains("Turn 5")
}

test "a corner with missing samples has no marks for that lap" {
  frame = screen_after("]{left}\r")
  expect mark_columns(frame, "Lap 3").size == 3 and mark_columns(frame, "Lap 5").is_empty()
  expect frame.text().contains("samples are missing here")
}

test "the zoom takes in an extra lift, and the time that it lost" {
  rows = rows_of(screen_of(app_of(lifted_bend), "\r"))
  expect rows.any(row => row.starts_with("metres") and row.contains("╵1800"))
  expect rows.any(row => row.starts_with("0.30 │"))
}

test "the zoom takes in the whole section, wherever in that an extra lift begins" {
  from = each(8500, 9400, 12_100) + each(0, 10_000, 20_000, 27_400)
  lap = Drive {
    ..plain_lap(),
    off: [(from, from + 500)],
    missing: each([], [(from + 200, from + 300)]),
  }

  expect zoom_covers(zoom_of(app_of(lap)), 425_000, 1_940_000)
}

test "the zoom leaves out most of the straight if no extra lift begins in the section" {
  lap = Drive { ..plain_lap(), off: [each((2000, 3000), (8400, 9400), (26_000, 26_400))] }
  expect zoom_covers(zoom_of(app_of(lap)), 425_000, 657_500)
}
