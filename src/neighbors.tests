// Drives corners that follow each other, and checks that the slowing for one doesn't take the marks
// of the next or the last. Distances are in metres.
import ./comparison { Comparison }
import ./helpers { Drive, two_laps }
import ./wording

fn how(reference: Drive, lap: Drive, section: Size) -> Text {
  all = two_laps(reference, lap)
  if not all[0].can_be_reference() { panic("the test's reference is flawed") }
  wording.how(Comparison.new(all[0], all[1]), section)
}

test "braking early for a hairpin doesn't take the marks of the fast corner before it" {
  fast: List<(Int, F64)> = [(5000, 180.0), (6000, 162.0), (9000, 180.0)]
  reference = Drive {
    speeds: fast + [(20_000, 180.0), (23_000, 72.0), (28_000, 180.0), (30_000, 180.0)],
    braking: [(5000, 6000), (20_000, 23_000)],
  }

  lap = Drive {
    speeds: fast + [(17_200, 180.0), (24_200, 72.0), (29_200, 180.0), (31_200, 180.0)],
    braking: [(5000, 6000), (17_200, 24_200)],
  }

  expect how(reference, lap, 1) == "much the same"
  expect how(reference, lap, 2) == "braked 140 m earlier"
}

// The car is slowest in the first corner at `apex`, and brakes for the second at `second`.
fn chicane(apex: Int, second: Int) -> Drive {
  Drive {
    speeds: [
      (apex - 2000, 180.0),
      (apex, 90.0),
      (second - 1000, 102.0),
      (second, 102.0),
      (second + 1000, 60.0),
      (second + 6000, 180.0),
      (second + 8000, 180.0),
    ],
    braking: [(apex - 2000, apex), (second, second + 1000)],
  }
}

test "braking late for the first corner of a chicane doesn't take the second's braking point" {
  (reference, lap) = (chicane(7000, 11_000), chicane(7500, 10_600))
  expect how(reference, lap, 1) == "braked 25 m later, throttle 25 m later"
  expect how(reference, lap, 2) == "much the same"
}
