// Drives laps whose dip for a corner isn't where the reference's is, or isn't their only one, and
// checks that the marks come from that dip and the braking that leads into it.
import ./comparison { Comparison }
import ./helpers { Drive, app_of, compare, one_lap }
import ./marks { Marks }
import ./screens { marks_of, table_of, zoom_of }
import ./trace { Trace }

// When a lap braked, was slowest and got back to full throttle.
data Taken { braking: Int, bottom: Int, lowest: F64, full_throttle: Int }

fn Taken.marks_on(self, lap: Trace) -> Marks {
  Marks {
    braking: :at(lap.position_at(@braking)),
    lowest_at: lap.position_at(@bottom),
    lowest_speed: @lowest,
    full_throttle: :at(lap.position_at(@full_throttle)),
  }
}

// It's back at 180 km/h by `regained`.
fn Taken.drive(self, regained: Int) -> Drive {
  Drive {
    speeds: [(@braking, 180.0), (@bottom, @lowest), (regained, 180.0)],
    off: [(@braking, @full_throttle)],
    braking: [(@braking, min(@bottom, @full_throttle))],
  }
}

fn compare_drives(reference: Drive, lap: Drive) -> Comparison {
  compare(
    one_lap(60_000, time => reference.reading(time)),
    one_lap(60_000, time => lap.reading(time)),
  )
}

fn expect_as_taken(both: Comparison, taken: Taken) {
  expect both.marks[1]?.lap == taken.marks_on(both.aligned)
}

// Its section starts at 8.5 s.
const usual = Taken { braking: 10_000, bottom: 11_000, lowest: 160.0, full_throttle: 11_000 }

// These count samples, which are 100 ms apart. A lift that began after the apex would be extra.
type Early = Int where -5 <= it <= 40
type Slowing = Int where 3 <= it <= 20
type Lifted = Int where 1 <= it <= 50

type Drop = Int where 10 <= it <= 60

test "a lap's marks are in its own dip, however early that comes" (
  early: Early,
  slowing: Slowing,
  lifted: Lifted,
  drop: Drop,
) {
  braking = 10_000 - early * 100
  (bottom, lowest) = (braking + slowing * 100, F64(180 - drop))

  // A longer lift that was over before the section began would be an extra one.
  is_dab = slowing < 5 and each(true, false)
  full_throttle = if is_dab { bottom } else { max(braking + lifted * 100, 9900) }
  taken = Taken { braking, bottom, lowest, full_throttle }
  expect_as_taken(compare_drives(usual.drive(14_000), taken.drive(16_000)), taken)
}

test "a dab that's over before the car has lost 2 km/h has the marks of the dip that it begins" {
  braking = each(7000, 9000, 10_000)
  taken = Taken { braking, bottom: braking + 1000, lowest: 170.0, full_throttle: braking + 100 }
  expect_as_taken(compare_drives(usual.drive(14_000), taken.drive(16_000)), taken)
}

test "a dab before the section keeps the marks, however slowly the lap regains its speed" {
  taken = Taken { braking: 8300, bottom: 8600, lowest: 170.0, full_throttle: 8600 }
  expect_as_taken(compare_drives(usual.drive(14_000), taken.drive(each(16_000, 40_000))), taken)
}

test "a lap's only dip in the section has the marks, even if it's over before the reference slows" {
  taken = Taken { braking: 8600, bottom: 9000, lowest: 165.0, full_throttle: 9000 }
  expect_as_taken(compare_drives(usual.drive(14_000), taken.drive(9800)), taken)
}

test "a lap that's still gaining speed at the reference's apex has its marks in its own dip" {
  taken = Taken { braking: 12_400, bottom: 12_800, lowest: 192.0, full_throttle: 12_800 }
  lap = Drive {
    ..taken.drive(16_000),
    speeds: [(9000, 180.0), (12_400, 200.0), (12_800, 192.0), (14_000, 200.0), (16_000, 180.0)],
  }

  expect_as_taken(compare_drives(usual.drive(14_000), lap), taken)
}

test "a deeper dip that the lap has left before the reference slows takes no marks" {
  from = each(10..=86) * 100
  var lap = usual.drive(14_000)
  lap.speeds = [(from, 180.0), (from + 400, 150.0), (from + 1200, 180.0)] + lap.speeds
  lap.braking.push((from, from + 400))
  expect_as_taken(compare_drives(usual.drive(14_000), lap), usual)
}

test "a corner has no marks if samples are missing at the bottom of an early dip" {
  taken = Taken { braking: 6000, bottom: 7000, lowest: 150.0, full_throttle: 11_000 }
  lap = Drive { ..taken.drive(16_000), braking: [], missing: [(6900, 7200)] }
  expect compare_drives(usual.drive(14_000), lap).marks[1]?.lap is none
}

// In km/h.
type Gain = Int where 0 <= it <= 60
type Between = Int where 165 <= it <= 185

// These count samples.
type Dab = Int where 2 <= it <= 4
type Wait = Int where 8 <= it <= 25

test "a corner that's braked for in two goes keeps the first, unless the car is faster between" (
  gain: Gain,
  dab: Dab,
  wait: Wait,
  between: Between,
  is_flat_out: Bool,
) {
  released = 10_000 + dab * 100
  second = released + wait * if is_flat_out { 100 } else { 300 }
  bottom = second + 1500
  drive = Drive {
    speeds: [
      // Up a hill, its top speed is long before the corner.
      (2000, each(F64(180 - gain), 187.0 - F64(gain))),
      (8000, F64(180 - gain)),
      (10_000, 180.0),
      (released, 165.0),
      (released + 700, F64(between)),
      (second, F64(between)),
      (bottom, 108.0),
      (bottom + 4000, 180.0),
    ],
    off: if is_flat_out { [] } else { [(released, second)] },
    braking: [(10_000, released), (second, bottom)],
  }

  // A car that's back to its speed at full throttle has left that dip.
  keeps_first = if is_flat_out { between < 180 } else { between <= 180 }
  braking = if keeps_first { 10_000 } else { second }
  reference = Drive { ..drive, speeds: drive.speeds[..4] + [(second, 165.0)] + drive.speeds[6..] }
  expect_as_taken(compare_drives(reference, drive), Taken {
    braking,
    bottom,
    lowest: 108.0,
    full_throttle: bottom,
  })
}

type Fade = Int where 0 <= it <= 7
type DabPlace = Int where 30 <= it <= 60

test "a dab on the straight takes no marks of the next corner, even if the speed fades" (
  fade: Fade,
  place: DabPlace,
  drop: Drop,
) {
  var plain = usual.drive(14_000)
  plain.speeds = [(1000, F64(181 + fade)), (2000, 181.0)] + plain.speeds
  from = place * 100
  dab: List<(Int, F64)> = [(from, 181.0), (from + 400, F64(180 - drop)), (from + 2000, 180.0)]
  lap = Drive {
    ..plain,
    speeds: plain.speeds[..2] + dab + plain.speeds[2..],
    braking: plain.braking + [(from, from + 400)],
  }

  reference = each(plain, usual.drive(14_000))
  expect_as_taken(compare_drives(reference, lap), usual)
  coasting = Drive { ..lap, braking: [(from, from + 400)] }
  expect compare_drives(reference, coasting).marks[1]?.lap?.braking == :absent
}

// What makes a later dip.
type Cause = brake | throttle | tap | hill

// These count samples.
type Recovery = Int where 5 <= it <= 40
type Later = Int where 3 <= it <= 200

// In km/h.
type Shortfall = Int where 0 <= it <= 20

test "once a lap has left a corner's dip, no later one takes its marks" (
  recovery: Recovery,
  shortfall: Shortfall,
  later: Later,
  slowing: Slowing,
  drop: Drop,
) {
  // A lap that never regains its speed has left the dip once it's well along the straight.
  (level, speed) = (11_000 + recovery * 100, F64(180 - each(0, shortfall)))
  from = max(level + later * 100, if speed < 178.0 { 13_700 } else { 0 })
  to = from + each(slowing, 3) * 100
  var lap = usual.drive(level)
  lap.speeds =
    lap.speeds[..2] + [(level, speed), (from, speed), (to, F64(165 - drop)), (to + 3000, 180.0)]
  match each(Cause.all) {
    :brake => lap.braking.push((from, to))
    :throttle => lap.off.push((from, to))
    :tap => lap.taps.push((from, to))
    :hill => {}
  }

  expect_as_taken(compare_drives(usual.drive(14_000), lap), usual)
}

test "a hill at the very start of the straight isn't the lap still slowing for the corner" {
  var lap = usual.drive(14_000)
  lap.speeds =
    lap.speeds[..2] + [(11_500, 163.0), (13_700, 163.0), (14_000, 155.0), (17_000, 180.0)]
  expect_as_taken(compare_drives(usual.drive(14_000), lap), usual)
}

test "a lap that slows again before it has left the dip is slowest at the second bottom" {
  (between, off) = each((170.0, (11_000, 11_500)), (180.0, (11_000, 12_000)))
  lap = Drive {
    speeds: [(10_000, 180.0), (11_000, 160.0), (12_000, between), (12_400, 155.0), (16_000, 180.0)],
    off: [off],
    braking: [(10_000, 11_000), (12_000, 12_400)],
  }

  taken = Taken { braking: 10_000, bottom: 12_400, lowest: 155.0, full_throttle: 12_400 }
  expect_as_taken(compare_drives(usual.drive(14_000), lap), taken)
}

test "a lap that's slowest after the reference has begun to fade keeps its full throttle" {
  var reference = usual.drive(12_000)
  reference.speeds.push((12_500, 175.0))
  taken = Taken { ..usual, bottom: 15_000, lowest: 150.0 }
  expect_as_taken(compare_drives(reference, taken.drive(18_000)), taken)
}

test "a brake that's still down from the last corner isn't the first of two goes" {
  chicane = Drive {
    speeds: [(9000, 220.0), (11_000, 150.0), (12_000, 162.0), (13_500, 100.0), (18_000, 220.0)],
    braking: [(9000, 11_500), (12_000, 13_500)],
  }

  lap = one_lap(20_000, time => chicane.reading(time), interval: 500)
  expect compare(lap, lap).marks[2]?.reference.braking == :at(lap.trace.position_at(12_000))
}

test "an extra lift that ends in the section doesn't hide the dip after it" {
  lap = Drive {
    speeds: [(9400, 180.0), (9800, 170.0), (11_000, 185.0), (16_000, 180.0)],
    off: [(8200, 8900)],
    braking: [(9400, 9800)],
  }

  taken = Taken { braking: 9400, bottom: 9800, lowest: 170.0, full_throttle: 9800 }
  expect_as_taken(compare_drives(usual.drive(14_000), lap), taken)
}

test "an extra lift doesn't hide an early dip, even if the lap is at its fastest by the apex" {
  lap = Drive {
    speeds: [(8800, 180.0), (9200, 170.0), (11_000, 185.0), (16_000, 180.0)],
    off: each([], [(2000, 3000)]),
    braking: [(8800, 9200)],
  }

  taken = Taken { braking: 8800, bottom: 9200, lowest: 170.0, full_throttle: 9200 }
  expect_as_taken(compare_drives(usual.drive(14_000), lap), taken)
}

test "a lap that's slowest before the reference slows is told its own lowest speed" {
  reference = Drive {
    speeds: [(10_000, 180.0), (10_800, 150.0), (13_800, 180.0), (40_000, 180.0)],
    braking: [(10_000, 10_800)],
  }

  lap = Drive {
    speeds: [(8600, 180.0), (9400, 144.0), (13_000, 180.0), (40_100, 180.0)],
    off: [(9400, 10_500)],
    eased_to: 80.0,
    braking: [(8600, 9400)],
  }

  expect table_of(app_of(lap, reference))[1]
    .ends_with(" braked 70 m earlier, 6 km/h slower, throttle 25 m earlier")
  expect marks_of(zoom_of(app_of(lap, reference)))[1].contains(" 144.0 km/h at 466 m")
}

test "a dab of the brake on the next straight takes none of a corner's marks, and isn't told" {
  corner: List<(Int, F64)> = [(10_000, 180.0), (11_000, 165.0), (14_000, 180.0)]
  reference = Drive { speeds: corner + [(40_000, 180.0)], braking: [(10_000, 11_000)] }
  lap = Drive {
    speeds: corner + [(25_000, 180.0), (25_400, 160.0), (29_000, 180.0), (40_200, 180.0)],
    braking: [(10_000, 11_000), (25_000, 25_400)],
  }

  expect table_of(app_of(lap, reference))[1] == "Turn 1 +0.205 much the same"
  alike = "500 m 165.0 km/h at 548 m 548 m"
  expect marks_of(zoom_of(app_of(lap, reference))) == [alike, alike]
}
