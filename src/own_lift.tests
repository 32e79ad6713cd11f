// Which lift is a lap's own for a corner, and so takes that corner's marks.
import ./comparison { CornerMarks }
import ./helpers { Drive, app_of, compare, dab_lap, two_laps }
import ./screens { marks_of, rows_of, table_of, zoom_of }

test "a short dab is the reference's lift for its corner" {
  released = each(10_400, 10_500)
  reference = Drive { ..dab_lap(), braking: [(10_000, released)] }
  lap = Drive {
    speeds: [(9600, 180.0)] + reference.speeds[1..3] + [(17_000, 180.0), (40_800, 180.0)],
    braking: [(9600, released)],
  }

  expect table_of(app_of(lap, reference)).has("Turn 1 +0.100 braked 20 m earlier")
}

// It's back at full throttle before `dab_lap` brakes.
const early_braker = Drive {
  speeds: [(9000, 180.0), (9800, 162.0), (12_600, 144.0), (16_000, 180.0), (40_800, 180.0)],
  braking: [(9000, 9800)],
}

test "braking that's over before the reference's begins is still the corner's" {
  expect table_of(app_of(early_braker, dab_lap()))[1]
    == "Turn 1 +0.100 braked 50 m earlier, throttle 31 m earlier"
  frame = zoom_of(app_of(early_braker, dab_lap()))
  expect marks_of(frame)[1].starts_with("450 m") and marks_of(frame)[1].ends_with("488 m")
  expect not rows_of(frame).any(row => row.starts_with("metres") and row.contains("╵1000"))
}

test "a lift that begins the lap's dip has its return marked, even before the reference slows" {
  reference = Drive { ..dab_lap(), off: [(9500, 10_000)], eased_to: 80.0 }
  expect table_of(app_of(early_braker, reference))[1]
    == "Turn 1 +0.100 braked 50 m earlier, throttle 31 m earlier"
}

test "braking that's over before a corner's section begins stays extra" {
  straight: List<(Int, F64)> = [(2000, 180.0), (2800, 162.0), (6000, 180.0), (10_200, 180.0)]
  lap = Drive {
    speeds: straight + [(10_600, 162.0), (12_600, 144.0), (16_400, 180.0), (40_900, 180.0)],
    braking: [(2000, 2800)],
  }

  expect table_of(app_of(lap, dab_lap()))
    == ["Start +0.200 braked at 100 m", "Turn 1 0.000 no braking, no lift"]
}

fn braking_during(from: Int, to: Int) -> Drive {
  Drive { ..dab_lap(end: 20_000), braking: [(from, to)] }
}

test "braking that overlaps the reference's for a corner is marked, however short that is" {
  dab_end = 10_000 + each(1..=6) * 100
  for from in 9000..dab_end by 100 {
    for to in max(from, 10_000) + 100..=11_500 by 100 {
      all = two_laps(braking_during(10_000, dab_end), braking_during(from, to))
      both = compare(all[0], all[1])
      found = both.marks[1]?.lap else panic("the lap has marks")
      expect found.braking == :at(both.aligned.position_at(from))
      expect found.full_throttle == :at(both.aligned.position_at(to))
    }
  }
}

// What the lap does between its lift and the apex.
type Afterward = slows | speeds_up | regains_and_slows | changes_gear

// These count samples. The lift ends `lead` before the reference's begins.
type Lead = Int where 2 <= it <= 25
type EarlyLength = Int where 5 <= it <= 20
type Drop = Int where 8 <= it <= 30
data Early { lead: Lead, length: EarlyLength, drop: Drop, is_braked: Bool, follows_extra: Bool }

fn expect_early_lift(early: Early, afterward: Afterward) {
  to = 10_000 - early.lead * 100
  (from, slowed) = (to - early.length * 100, F64(180 - early.drop))
  way_in: List<(Int, F64)> = match afterward {
    :slows | :changes_gear => [(12_400, 140.0)]
    :speeds_up => [(12_400, 180.0)]
    :regains_and_slows => [(10_900, 180.0), (12_400, 140.0)]
  }

  var lap = Drive {
    speeds: [(from, 180.0), (to, slowed)] + way_in + [(16_200, 180.0), (20_000, 180.0)],
  }

  if early.follows_extra { lap.off.push((1000, 2000)) }
  if early.is_braked { lap.braking.push((from, to)) } else { lap.off.push((from, to)) }
  if afterward is :changes_gear { lap.off.push((11_000, 11_100)) }

  all = two_laps(dab_lap(end: 20_000), lap)
  both = compare(all[0], all[1])
  (start, end) = (both.aligned.position_at(from), both.aligned.position_at(to))
  is_own = end > both.layout.sections[1].start and afterward is not :changes_gear
  notable = both.notable_lifts_in(0) + both.notable_lifts_in(1)
  expect notable.any(each => each.start == start) == not is_own
  found = both.marks[1]?.lap else panic("the lap has marks")
  expect found.braking == if is_own and early.is_braked { :at(start) } else { :absent }
  if not is_own { return }
  expect found.full_throttle == :at(end)
  expect found.lowest_speed == if afterward is :speeds_up { slowed } else { 140.0 }
}

test "a lift that ends in a corner's section, and is the last before its apex, takes its marks" (
  early: Early,
) {
  expect_early_lift(early, each(Afterward.all))
}

test "a lift that ends just at the start of a corner's section stays extra" {
  to = each(8500, 8600)
  reference = dab_lap(end: 20_000)
  all = two_laps(reference, Drive { ..reference, braking: [(7500, to)] })
  both = compare(all[0], all[1])
  expect both.aligned.position_at(8500) == both.layout.sections[1].start
  expect both.has_notable_lift(0) == (to == 8500)
}

test "a corner has no marks if samples are missing in its own lift, even before its section" {
  reference = dab_lap(end: 20_000)
  all = two_laps(reference, Drive {
    ..reference,
    braking: [],
    off: [(7500, 9000)],
    missing: [(7800, 8000)],
  })

  expect compare(all[0], all[1]).marks[1] is some(CornerMarks { lap: none, .. })
}

test "a lift stays extra if the next one begins at the apex, but not if that begins after it" {
  from = each(12_300, 12_400)
  reference = dab_lap(end: 20_000)
  all = two_laps(reference, Drive { ..reference, braking: [(9000, 9800)], off: [(from, 12_700)] })
  both = compare(all[0], all[1])
  expect [both.aligned.position_at(12_300)] == both.layout.apexes()
  expect both.has_notable_lift(1) == (from == 12_300)
}
