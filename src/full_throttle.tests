import ./helpers { Drive, file_of, opened, plain_lap }
import ./marks { drive, with_extra }
import ./recording { Reading }
import ./screens { marks_of, rows_of, table_of, zoom_of }

test "a blip or a stab isn't the return to full throttle, and a gear change doesn't move it" {
  lap = drive([], [(6000, 6500), (8200, 8400), (9000, 11_000), (11_100, 16_000)])
  expect lap.marks.full_throttle == lap.at(9000)
}

test "a timing line doesn't show that the throttle was held until then" {
  is_sample = each(false, true)
  points = [(0, 100.0, true), (400, 100.0, is_sample), (500, 0.0, true)].map(row => Point {
    time: row.0,
    position: row.0,
    reading: Reading { speed: 3.6, throttle: row.1, brake: 0.0 },
    is_sample: row.2,
  })

  expect holds_full_throttle(points) == is_sample
}

test "full throttle may come before the lowest speed" {
  lap = drive([], [(0, 5000), (7700, 16_000)])
  expect lap.marks.full_throttle == lap.at(7700)
}

test "full throttle needn't be held if it's an extra lift that cuts it short" {
  found = with_extra([(5000, 7800)], [(0, 5000), (9000, 9100), (10_000, 16_000)], [(9100, 10_000)])
  expect found == drive([(5000, 7800)], [(0, 5000), (9000, 16_000)]).marks
}

fn two_corners(end: Int) -> Drive {
  var lap = plain_lap([(25_000, 180.0), (27_000, 108.0), (31_000, 180.0)], end)
  lap.braking.push((25_000, 27_000))
  lap
}

test "a lap that never gets back to full throttle has no mark for it" {
  eased = Drive { ..two_corners(40_100), off: [(12_000, 25_000)], eased_to: 90.0 }
  app = opened(file_of([two_corners(40_000), eased]))
  expect table_of(app)[1] == "Turn 1 +0.036 no full throttle"
  expect table_of(app, "lr")[1] == "Turn 1 -0.036 reached full throttle"
  zoomed = zoom_of(app)
  expect marks_of(zoomed)[1].ends_with("not reached")
  expect rows_of(zoomed).has("Lap 2 B L")
}
