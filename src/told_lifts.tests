// Which extra and shared lifts the table and the zoom tell, and in what words. lift_model.tests
// checks the same against a model.
import ./helpers {
  Drive, app_of, bend_lap, braked_bend, early_bend_lap, early_dab_lap, lifted_bend, light_bend,
  plain_lap,
}
import ./screens { rows_of, screen_of, table_of, zoom_covers, zoom_of }
import ./wording

test "a lift where the reference is flat out is told in the table and in the zoom" {
  expect table_of(app_of(lifted_bend)) == ["Start 0.000", "Turn 1 +0.300 lifted at 1240 m"]
  expect rows_of(screen_of(app_of(lifted_bend), "\r")).has("lifted at 1240 m")
}

test "an extra lift is told in a section that isn't a corner" {
  lift: List<(Int, F64)> = [(0, 180.0), (2000, 180.0), (3000, 162.0), (6000, 180.0)]
  lap = Drive {
    speeds: lift + [(10_200, 180.0), (12_200, 108.0), (16_200, 180.0), (40_200, 180.0)],
    off: [(2000, 3000)],
    braking: [(10_200, 12_200)],
  }

  expect table_of(app_of(lap)) == ["Start +0.200 lifted at 100 m", "Turn 1 0.000 much the same"]
  expect rows_of(screen_of(app_of(lap), "\r")).has("lifted at 100 m")
}

test "extra lifts are told in track order, with or without the brake" {
  first: List<(Int, F64)> = [(20_000, 180.0), (21_000, 162.0), (24_000, 180.0)]
  lap = Drive {
    ..plain_lap(first + [(30_000, 180.0), (31_000, 162.0), (34_000, 180.0)], end: 40_400),
    off: [(20_000, 21_000)],
    braking: [(10_000, 12_000), (30_000, 31_000)],
  }

  expect table_of(app_of(lap))[1] == "Turn 1 +0.400 lifted at 940 m, braked at 1430 m"
}

test "a lift lasts at least half a second" {
  (short, long) = ([(26_000, 26_400)], [(26_000, 26_500)])
  expect table_of(app_of(Drive { ..plain_lap(), off: short }))[1] == "Turn 1 0.000 much the same"
  expect table_of(app_of(Drive { ..plain_lap(), off: long }))[1] == "Turn 1 0.000 lifted at 1240 m"
}

test "a lift isn't extra where the reference lifts too, but is where it only changes gear" {
  lifting = Drive { ..plain_lap(), off: [(27_000, 28_000)] }
  changing_gear = Drive { ..plain_lap(), off: [(27_000, 27_200)] }
  expect table_of(app_of(lifted_bend, lifting))[1] == "Turn 1 +0.300 slowed 18 km/h more at 1240 m"
  expect table_of(app_of(lifted_bend, changing_gear))[1] == "Turn 1 +0.300 lifted at 1240 m"
}

test "a corner with missing samples tells no lift, whether or not that touches them" {
  lap = Drive { ..lifted_bend, missing: [each((26_500, 27_500), (35_000, 36_000))] }
  expect table_of(app_of(lap))[1] == "Turn 1 +0.300 samples are missing here"
}

test "extra lifts aren't cut off when the words are too long for one row" {
  slow: List<(Int, F64)> = [(0, 180.0), (9000, 180.0), (12_000, 90.0), (17_000, 180.0)]
  lap = Drive {
    speeds: slow + [(41_000, 180.0)],
    off: [(12_000, 13_000), (20_000, 21_000)],
    braking: [(9000, 12_000), (30_000, 31_000)],
  }

  app = app_of(lap)
  how = wording.how(app.comparison, 1)
  expect how.size > 80 and how.ends_with("braked at 1393 m")
  text = rows_of(screen_of(app, each("", "\r"), (each(60, 80, 100), 24))).join(" ")
  expect text.contains(how) and text.contains("w worst")
}

test "a shared lift says how much more it slowed, and the zoom takes in its whole section" {
  expect table_of(app_of(braked_bend, light_bend))[1]
    == "Turn 1 +1.400 slowed 83 km/h more at 1240 m"
  expect zoom_covers(zoom_of(app_of(braked_bend, light_bend)), 425_000, 1_940_000)
}

test "a shared lift is told in the section where it begins, in the table and in the zoom" {
  words = "slowed 11 km/h more at 100 m"
  expect table_of(app_of(early_dab_lap, early_bend_lap))[0] == "Start +0.357 {words}"
  expect rows_of(screen_of(app_of(early_dab_lap, early_bend_lap), "\r")).has(words)
}

test "a shared lift is only told, and only widens the zoom, from 2 km/h more" {
  close = bend_lap(171.0, until: 27_000, regained: 30_000, end: 40_100)
  expect table_of(app_of(close, light_bend))[1] == "Turn 1 0.000 much the same"
  expect zoom_covers(zoom_of(app_of(close, light_bend)), 425_000, 657_500)
  deeper = bend_lap(169.2, until: 27_000, regained: 36_000, end: 40_300)
  expect table_of(app_of(deeper, light_bend))[1] == "Turn 1 +0.200 slowed 4 km/h more at 1240 m"
  just = bend_lap(170.8, until: 27_000, regained: 33_800, end: 40_200)
  expect table_of(app_of(just, light_bend))[1].ends_with("slowed 2 km/h more at 1240 m")
}

test "a light lift where the lap is flat out isn't told, and leaves the zoom as it is" {
  lap = plain_lap([(26_000, 180.0), (28_000, 171.0), (34_000, 180.0)], end: 40_200)
  expect table_of(app_of(lap, light_bend))[1] == "Turn 1 +0.100 much the same"
  expect zoom_covers(zoom_of(app_of(lap, light_bend)), 425_000, 657_500)
}

test "a shared lift that touches missing samples isn't told" {
  lap = Drive { ..early_dab_lap, missing: [(2300, each(2500, 2600))] }
  expect table_of(app_of(lap, early_bend_lap)) == ["Start +0.357", "Turn 1 +0.043 much the same"]
}

test "shared lifts aren't cut off when the words are too long for one row" {
  slow: List<(Int, F64)> = [(9000, 180.0), (12_000, 90.0), (17_000, 180.0), (26_000, 180.0)]
  lap = Drive {
    speeds: slow + [(28_000, 162.0), (32_000, 180.0), (41_300, 180.0)],
    off: [(12_000, 13_000), (26_000, 28_000)],
    braking: [(9000, 12_000)],
  }

  app = app_of(lap, light_bend)
  how = wording.how(app.comparison, 1)
  expect how.size > 80 and how.ends_with("slowed 11 km/h more at 1194 m")
  expect rows_of(screen_of(app, each("", "\r"))).join(" ").contains(how)
}

// It brakes for 1 s, and sheds 18 km/h.
const dabbed_bend = bend_lap(162.0, until: 27_000, regained: 30_000, end: 40_200, is_braked: true)

test "a wheel that locks in a bend isn't what the lap shed" {
  lap = Drive { ..dabbed_bend, misread: [(26_500, 81.0)] }
  expect table_of(app_of(lap, light_bend))[1] == "Turn 1 +0.111 slowed 11 km/h more at 1242 m"
}

test "a wheel that locks in the reference's bend doesn't hide what the lap lost" {
  reference = Drive { ..light_bend, misread: [(26_500, 86.4)] }
  expect table_of(app_of(dabbed_bend, reference))[1]
    == "Turn 1 +0.089 slowed 11 km/h more at 1238 m"
}
