// Which press of the brake is the braking point.
import ./helpers { Drive, app_of }
import ./screens { braking_points, table_of, zoom_of }

// It slows by 7.2 km/h at full throttle from 3 s, and brakes for Turn 1 at 502 m.
const uphill_lap = Drive {
  speeds: [
    (3000, 180.0),
    (5000, 172.8),
    (10_300, 172.8),
    (12_300, 108.0),
    (16_300, 180.0),
    (40_300, 180.0),
  ],
  braking: [(10_300, 12_300)],
}

test "a tap of the brake up a hill isn't the braking point, in either lap" {
  tapping = Drive { ..uphill_lap, taps: [(7000, 7200)] }
  (lap, reference) = each((tapping, uphill_lap), (uphill_lap, tapping))
  expect table_of(app_of(lap, reference))[1] == "Turn 1 0.000 much the same"
  expect braking_points(zoom_of(app_of(lap, reference))) == ["502 m", "502 m"]
}

test "a press at full throttle that runs on into the braking is the braking point" {
  lap = Drive { ..uphill_lap, taps: [(10_100, 10_300)] }
  expect table_of(app_of(lap, uphill_lap))[1] == "Turn 1 0.000 braked 10 m earlier"
}

test "a corner that's braked for in two goes keeps the first as its braking point" {
  first: List<(Int, F64)> = [(6000, 180.0), (8000, 144.0), (10_500, 144.0)]
  reference = Drive {
    speeds: first + [(12_500, 108.0), (16_500, 180.0), (40_900, 180.0)],
    braking: [(6000, 8000), (10_500, 12_500)],
  }

  earlier: List<(Int, F64)> = [(5200, 180.0), (7200, 144.0), (10_700, 144.0)]
  lap = Drive {
    speeds: earlier + [(12_700, 108.0), (16_700, 180.0), (41_100, 180.0)],
    braking: [(5200, 7200), (10_700, 12_700)],
  }

  expect table_of(app_of(lap, reference))[1] == "Turn 1 +0.200 braked 40 m earlier"
}

fn two_goes(between: F64) -> Drive {
  first: List<(Int, F64)> = [(8000, 150.0), (10_000, 180.0), (10_300, 170.0), (11_000, between)]
  Drive {
    speeds: first + [(12_500, between), (14_000, 108.0), (18_000, 150.0), (40_000, 150.0)],
    off: [(10_300, 12_500)],
    eased_to: 60.0,
    braking: [(10_000, 10_300), (12_500, 14_000)],
  }
}

test "two laps that brake at the same spot, in two goes, have the same braking point" {
  (reference, lap) = (two_goes(174.0), two_goes(175.0))
  expect braking_points(zoom_of(app_of(lap, reference))) == ["425 m", "425 m"]
  expect table_of(app_of(lap, reference))[1].ends_with("much the same")
}
