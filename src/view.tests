// A Session runs the view with no terminal.
import ./file_pair { Names }
import ./helpers {
  Drive, app_of, dab_lap, demo_laps, file_of, opened, plain_lap, record, with_teammate,
}
import ./laps
import ./recording { Line, Reading, Recording, SpeedScale }
import ./screens {
  braking_points, down, end_key, escape, home_key, left, marks_of, render, right, rows_after,
  rows_of, screen_after, screen_of, selected_after, table_of, titled, up, zoom_of,
}

test "the arrows choose a section, and w goes back to the worst" {
  expect selected_after(down).contains("Turn 5") and selected_after(right).contains("Turn 5")
  expect selected_after(up).contains("Turn 3") and selected_after(left).contains("Turn 3")
  expect selected_after(right.repeat(3)).contains("Start")
  expect selected_after("{up}{up}w").contains("Turn 4")
}

test "q quits from every screen" {
  var viewer = Viewer.new(App.new(demo_laps())), session = ui.Session.new((80, 24))
  session.send_keys(each("q", "\rq", "lq", "tq"))
  _ = render(edit session, edit viewer)
  expect session.has_quit()
}

type LostSamples = Int where 0 <= it <= 40

// Speeds are random, and one lap has a pit stop and a stretch without samples.
fn odd_recording(speeds: [u8], lost: LostSamples) -> Recording {
  lines: List<(Int, Line)> = [
    (0, :finish),
    (4000, :sector(1)),
    (8000, :finish),
    (9000, :pit_in),
    (10_000, :pit_out),
    (11_000, :sector(1)),
    (15_000, :finish),
    (23_000, :finish),
  ]

  record(23_000, lines, time => {
    if 10_000 <= time < 10_000 + lost * 100 { return none }
    value = if speeds.is_empty() { 0 } else { Int(speeds[time / 600 % speeds.size]) }
    Reading { speed: F64(value), throttle: F64(value % 2 * 100), brake: F64(value % 3 * 50) }
  })
}

fn odd_session(speeds: [u8], lost: LostSamples) -> List<Lap> {
  laps.split(odd_recording(speeds, lost))
}

// Each choice picks one of the keys that the screen takes. Lap 2 is the one through the pits.
fn expect_no_panic(app: App, size: (u8, u8), choices: [u8]) {
  var viewer = Viewer.new(app)
  var session = ui.Session.new((Int(size.0), Int(size.1) % 64))
  _ = render(edit session, edit viewer)
  for choice in choices.first_items(30) {
    events = session.active_events()
    session.send_event(events[choice % events.size])
    _ = render(edit session, edit viewer)
    expect viewer.app.comparison.reference.number != 2
  }
}

test "no session, screen size or keys make the view panic" (
  speeds: List<u8>,
  lost: LostSamples,
  size: (u8, u8),
  choices: List<u8>,
) {
  expect_no_panic(App.new(odd_session(speeds, lost)), size, choices)
}

// In tenths of a percent.
type Gain = Int where 960 <= it <= 1040

test "no two files, screen size or keys make the view panic, or a pit lap the reference" (
  speeds: List<u8>,
  lost: LostSamples,
  gain: Gain,
  size: (u8, u8),
  choices: List<u8>,
) {
  own = laps.split(odd_recording(speeds, 0), :file_a)
  other = odd_recording(speeds, lost).scaled(SpeedScale { to: gain, from: 1000 })
  expect_no_panic(App.against(own, other, Names { a: "a.csv", b: "b.csv" }), size, choices)
}

test "a lap can be slowest before the reference's top speed ends" {
  expect screen_of(App.new(odd_session([0, 0, 60, 57], lost: 0))).text().contains("Total")
}

test "a screen with no room for the charts still has the title" {
  expect screen_after(each("", "\r"), (80, each(1..10))).text().starts_with(" Lap 4")
}

test "a short dab is the reference's lift for its corner" {
  released = each(10_400, 10_500)
  reference = Drive { ..dab_lap(), braking: [(10_000, released)] }
  lap = Drive {
    speeds: [(9600, 180.0)] + reference.speeds[1..3] + [(17_000, 180.0), (40_800, 180.0)],
    braking: [(9600, released)],
  }

  expect table_of(app_of(lap, reference)).has("Turn 1 +0.100 braked 20 m earlier")
}

test "a corner that's braked for in two goes keeps the first as its braking point" {
  first: List<(Int, F64)> = [(6000, 180.0), (8000, 144.0), (10_500, 144.0)]
  reference = Drive {
    speeds: first + [(12_500, 108.0), (16_500, 180.0), (40_900, 180.0)],
    braking: [(6000, 8000), (10_500, 12_500)],
  }

  earlier: List<(Int, F64)> = [(5200, 180.0), (7200, 144.0), (10_700, 144.0)]
  lap = Drive {
    speeds: earlier + [(12_700, 108.0), (16_700, 180.0), (41_100, 180.0)],
    braking: [(5200, 7200), (10_700, 12_700)],
  }

  expect table_of(app_of(lap, reference))[1] == "Turn 1 +0.200 braked 40 m earlier"
}

// It's back at full throttle before `dab_lap` brakes.
const early_braker = Drive {
  speeds: [(9000, 180.0), (9800, 162.0), (12_600, 144.0), (16_000, 180.0), (40_800, 180.0)],
  braking: [(9000, 9800)],
}

test "braking that's over before the reference's begins is still the corner's" {
  expect table_of(app_of(early_braker, dab_lap()))[1]
    == "Turn 1 +0.100 braked 50 m earlier, throttle 31 m earlier"
  frame = zoom_of(app_of(early_braker, dab_lap()))
  expect marks_of(frame)[1].starts_with("450 m") and marks_of(frame)[1].ends_with("488 m")
  expect not rows_of(frame).any(row => row.starts_with("metres") and row.contains("╵1000"))
}

test "braking that's over before a corner's section begins stays extra" {
  straight: List<(Int, F64)> = [(2000, 180.0), (2800, 162.0), (6000, 180.0), (10_200, 180.0)]
  lap = Drive {
    speeds: straight + [(10_600, 162.0), (12_600, 144.0), (16_400, 180.0), (40_900, 180.0)],
    braking: [(2000, 2800)],
  }

  expect table_of(app_of(lap, dab_lap()))
    == ["Start +0.200 braked at 100 m", "Turn 1 0.000 no braking, no lift"]
}

// It slows by 7.2 km/h at full throttle from 3 s, and brakes for Turn 1 at 502 m.
const uphill_lap = Drive {
  speeds: [
    (3000, 180.0),
    (5000, 172.8),
    (10_300, 172.8),
    (12_300, 108.0),
    (16_300, 180.0),
    (40_300, 180.0),
  ],
  braking: [(10_300, 12_300)],
}

test "a tap of the brake up a hill isn't the braking point, in either lap" {
  tapping = Drive { ..uphill_lap, taps: [(7000, 7200)] }
  (lap, reference) = each((tapping, uphill_lap), (uphill_lap, tapping))
  expect table_of(app_of(lap, reference))[1] == "Turn 1 0.000 much the same"
  expect braking_points(zoom_of(app_of(lap, reference))) == ["502 m", "502 m"]
}

test "a press at full throttle that runs on into the braking is the braking point" {
  lap = Drive { ..uphill_lap, taps: [(10_100, 10_300)] }
  expect table_of(app_of(lap, uphill_lap))[1] == "Turn 1 0.000 braked 10 m earlier"
}

fn choices_of(viewer: Viewer) -> (Size, Size, Size) {
  (viewer.app.compared, viewer.app.reference, viewer.app.section)
}

// Two viewers get the same keys, and one also gets a t before some of them.
test "t never changes the laps or the section, or what the other keys choose" (
  size: (u8, u8),
  steps: List<(Bool, u8)>,
) {
  keys = [up, down, left, right, home_key, end_key, "\r", escape, "w", "[", "]", "l", "r"]
  app = each(App.new(demo_laps()), with_teammate())
  screen = (Int(size.0), Int(size.1) % 32)
  var plain = Viewer.new(app), plain_session = ui.Session.new(screen)
  var viewer = Viewer.new(app), session = ui.Session.new(screen)
  for (switches, choice) in steps.first_items(20) {
    if switches {
      session.send_keys("t")
      _ = render(edit session, edit viewer)
      expect choices_of(viewer) == choices_of(plain)
    }

    key = keys[choice % keys.size]
    plain_session.send_keys(key, uses_alt: false)
    _ = render(edit plain_session, edit plain)
    session.send_keys(key, uses_alt: false)
    _ = render(edit session, edit viewer)
    expect choices_of(viewer) == choices_of(plain)
  }
}

test "a poor exit is its own corner's loss, though the reference fades on the straight" {
  first: List<(Int, F64)> = [(10_000, 180.0), (12_000, 108.0)]
  fading: List<(Int, F64)> = [(16_000, 180.0), (17_000, 180.0), (18_000, 177.0), (35_000, 177.0)]
  reference = Drive {
    speeds: first + fading + [(37_000, 108.0), (41_000, 180.0), (50_000, 180.0)],
    off: each([], [(25_000, 25_200)]),
    braking: [(10_000, 12_000), (35_000, 37_000)],
  }

  gaining: List<(Int, F64)> = [(16_000, 160.0), (36_200, 177.0)]
  lap = Drive {
    speeds: first + gaining + [(38_200, 108.0), (42_200, 180.0), (51_200, 180.0)],
    off: [(12_000, 13_000)],
    eased_to: 70.0,
    braking: [(10_000, 12_000), (36_200, 38_200)],
  }

  app = opened(file_of([reference, lap]))
  expect table_of(app)
    == ["Start -0.004", "Turn 1 +1.206 throttle 32 m later", "Turn 2 -0.002 much the same"]
  expect rows_after(app).has("Total +1.200")
  expect ui.highlighted_text(screen_of(app)).contains("Turn 1")
  expect rows_after(app, "{down}\r")[1].contains("1602 m to")
}

test "a piece of the slowest lap isn't the reference, after a false finish beacon" {
  var drives = [80_000, 80_100, 81_300, 80_200, 80_100].map(time => plain_lap(end: time))
  drives[2].lines = [(each(79_300, 2000), :finish)]
  app = opened(file_of(drives))
  expect rows_after(app)[0] == "Lap 2 1:20.100 against reference lap 1 1:20.000 +0.100 s"
  expect app.laps.map(lap => lap.flaw())
    == [none, none, :not_one_circuit, :not_one_circuit, none, none]
}

test "a lap that's slowest before the reference slows is told its own lowest speed" {
  reference = Drive {
    speeds: [(10_000, 180.0), (10_800, 150.0), (13_800, 180.0), (40_000, 180.0)],
    braking: [(10_000, 10_800)],
  }

  lap = Drive {
    speeds: [(8600, 180.0), (9400, 144.0), (13_000, 180.0), (40_100, 180.0)],
    off: [(9400, 10_500)],
    eased_to: 80.0,
    braking: [(8600, 9400)],
  }

  expect table_of(app_of(lap, reference))[1]
    .ends_with(" braked 70 m earlier, 6 km/h slower, throttle 25 m earlier")
  expect marks_of(zoom_of(app_of(lap, reference)))[1].contains(" 144.0 km/h at 466 m")
}

fn two_goes(between: F64) -> Drive {
  first: List<(Int, F64)> = [(8000, 150.0), (10_000, 180.0), (10_300, 170.0), (11_000, between)]
  Drive {
    speeds: first + [(12_500, between), (14_000, 108.0), (18_000, 150.0), (40_000, 150.0)],
    off: [(10_300, 12_500)],
    eased_to: 60.0,
    braking: [(10_000, 10_300), (12_500, 14_000)],
  }
}

test "two laps that brake at the same spot, in two goes, have the same braking point" {
  (reference, lap) = (two_goes(174.0), two_goes(175.0))
  expect braking_points(zoom_of(app_of(lap, reference))) == ["425 m", "425 m"]
  expect table_of(app_of(lap, reference))[1].ends_with("much the same")
}

test "a dab of the brake on the next straight takes none of a corner's marks, and isn't told" {
  corner: List<(Int, F64)> = [(10_000, 180.0), (11_000, 165.0), (14_000, 180.0)]
  reference = Drive { speeds: corner + [(40_000, 180.0)], braking: [(10_000, 11_000)] }
  lap = Drive {
    speeds: corner + [(25_000, 180.0), (25_400, 160.0), (29_000, 180.0), (40_200, 180.0)],
    braking: [(10_000, 11_000), (25_000, 25_400)],
  }

  expect table_of(app_of(lap, reference))[1] == "Turn 1 +0.205 much the same"
  alike = "500 m 165.0 km/h at 548 m 548 m"
  expect marks_of(zoom_of(app_of(lap, reference))) == [alike, alike]
}

test "a lap whose speed signal was lost isn't the reference, and makes no corner" {
  lost = Drive { ..plain_lap(), misread: List.filled_by(5, i => (25_000 + i * 100, 0.0)) }
  app = opened(file_of([lost, plain_lap(end: 40_100), plain_lap(end: 40_200)]))
  expect app.laps[0].flaw() == :missing_samples and titled(app) == "3 against 2"
  expect table_of(app) == ["Start +0.022", "Turn 1 +0.078 much the same"]
  expect app.comparison.timings.size == 2
}

test "a real stop isn't a lost signal" {
  stop: List<(Int, F64)> = [(13_000, 126.0), (15_000, 0.0), (18_000, 0.0), (26_000, 180.0)]
  lap = Drive {
    speeds: [(10_000, 180.0), (12_000, 108.0)] + stop + [(47_900, 180.0)],
    braking: [(10_000, 12_000), (13_000, 18_000)],
  }

  app = opened(file_of([plain_lap(), lap]))
  expect app.laps[1].flaw() is none and table_of(app)[1] == "Turn 1 +7.889 braked at 612 m"
}

test "a lift that begins the lap's dip has its return marked, even before the reference slows" {
  reference = Drive { ..dab_lap(), off: [(9500, 10_000)], eased_to: 80.0 }
  expect table_of(app_of(early_braker, reference))[1]
    == "Turn 1 +0.100 braked 50 m earlier, throttle 31 m earlier"
}
