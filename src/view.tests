// A Session runs the view with no terminal.
import ./file_pair { Names }
import ./helpers { demo_laps, record, with_teammate }
import ./laps
import ./recording { Line, Reading, Recording, SpeedScale }
import ./screens {
  down, end_key, escape, home_key, left, render, right, screen_after, screen_of, selected_after, up,
}

test "the arrows choose a section, and w goes back to the worst" {
  expect selected_after(down).contains("Turn 5") and selected_after(right).contains("Turn 5")
  expect selected_after(up).contains("Turn 3") and selected_after(left).contains("Turn 3")
  expect selected_after(right.repeat(3)).contains("Start")
  expect selected_after("{up}{up}w").contains("Turn 4")
}

test "q quits from every screen" {
  var viewer = Viewer.new(App.new(demo_laps())), session = ui.Session.new((80, 24))
  session.send_keys(each("q", "\rq", "lq", "tq"))
  _ = render(edit session, edit viewer)
  expect session.has_quit()
}

type LostSamples = Int where 0 <= it <= 40

// Speeds are random, and one lap has a pit stop and a stretch without samples.
fn odd_recording(speeds: [u8], lost: LostSamples) -> Recording {
  lines: List<(Int, Line)> = [
    (0, :finish),
    (4000, :sector(1)),
    (8000, :finish),
    (9000, :pit_in),
    (10_000, :pit_out),
    (11_000, :sector(1)),
    (15_000, :finish),
    (23_000, :finish),
  ]

  record(23_000, lines, time => {
    if 10_000 <= time < 10_000 + lost * 100 { return none }
    value = if speeds.is_empty() { 0 } else { Int(speeds[time / 600 % speeds.size]) }
    Reading { speed: F64(value), throttle: F64(value % 2 * 100), brake: F64(value % 3 * 50) }
  })
}

fn odd_session(speeds: [u8], lost: LostSamples) -> List<Lap> {
  laps.split(odd_recording(speeds, lost))
}

// Each choice picks one of the keys that the screen takes. Lap 2 is the one through the pits.
fn expect_no_panic(app: App, size: (u8, u8), choices: [u8]) {
  var viewer = Viewer.new(app)
  var session = ui.Session.new((Int(size.0), Int(size.1) % 64))
  _ = render(edit session, edit viewer)
  for choice in choices.first_items(30) {
    events = session.active_events()
    session.send_event(events[choice % events.size])
    _ = render(edit session, edit viewer)
    expect viewer.app.comparison.reference.number != 2
  }
}

test "no session, screen size or keys make the view panic" (
  speeds: List<u8>,
  lost: LostSamples,
  size: (u8, u8),
  choices: List<u8>,
) {
  expect_no_panic(App.new(odd_session(speeds, lost)), size, choices)
}

// In tenths of a percent.
type Gain = Int where 960 <= it <= 1040

test "no two files, screen size or keys make the view panic, or a pit lap the reference" (
  speeds: List<u8>,
  lost: LostSamples,
  gain: Gain,
  size: (u8, u8),
  choices: List<u8>,
) {
  own = laps.split(odd_recording(speeds, 0), :file_a)
  other = odd_recording(speeds, lost).scaled(SpeedScale { to: gain, from: 1000 })
  expect_no_panic(App.against(own, other, Names { a: "a.csv", b: "b.csv" }), size, choices)
}

test "a lap can be slowest before the reference's top speed ends" {
  expect screen_of(App.new(odd_session([0, 0, 60, 57], lost: 0))).text().contains("Total")
}

test "a screen with no room for the charts still has the title" {
  expect screen_after(each("", "\r"), (80, each(1..10))).text().starts_with(" Lap 4")
}

fn choices_of(viewer: Viewer) -> (Size, Size, Size) {
  (viewer.app.compared, viewer.app.reference, viewer.app.section)
}

// Two viewers get the same keys, and one also gets a t before some of them.
test "t never changes the laps or the section, or what the other keys choose" (
  size: (u8, u8),
  steps: List<(Bool, u8)>,
) {
  keys = [up, down, left, right, home_key, end_key, "\r", escape, "w", "[", "]", "l", "r"]
  app = each(App.new(demo_laps()), with_teammate())
  screen = (Int(size.0), Int(size.1) % 32)
  var plain = Viewer.new(app), plain_session = ui.Session.new(screen)
  var viewer = Viewer.new(app), session = ui.Session.new(screen)
  for (switches, choice) in steps.first_items(20) {
    if switches {
      session.send_keys("t")
      _ = render(edit session, edit viewer)
      expect choices_of(viewer) == choices_of(plain)
    }

    key = keys[choice % keys.size]
    plain_session.send_keys(key, uses_alt: false)
    _ = render(edit plain_session, edit plain)
    session.send_keys(key, uses_alt: false)
    _ = render(edit session, edit viewer)
    expect choices_of(viewer) == choices_of(plain)
  }
}
