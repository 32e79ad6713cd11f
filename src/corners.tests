import extra/term_ui as ui
import ./demo
import ./helpers { Drive, coasting, demo_laps, file_of, one_lap, opened, ramp }
import ./screens { down, rows_after, screen_of, table_of }

fn layout_for(speeds: [(Int, F64)]) -> Layout {
  find_layout(one_lap(speeds[speeds.size - 1].0, time => coasting(ramp(speeds, time))))
}

fn names(speeds: [(Int, F64)]) -> Text {
  layout_for(speeds).sections.map(section => section.name()).join(", ")
}

fn corners_of(layout: Layout) -> List<Corner> {
  layout.sections.filter_map(section => if section.part is :corner(found) { found } else { none })
}

test "the demo's corners are found where the track has them" {
  found = corners_of(find_layout(demo_laps()[2]))
  expect found.size == demo.bends.size

  // The slow part of a bend is 10 m long, and the sensor's drift is up to 0.5%.
  for i, corner in found {
    apex = demo.bends[i].apex
    expect (F64(corner.apex) / 1000.0 - apex - 5.0).abs() <= 10.0 + apex * 0.005
  }
}

test "a section starts 1.5 s before the car slows" {
  layout = layout_for([(0, 180.0), (10_000, 180.0), (12_000, 72.0), (20_000, 180.0)])
  expect layout.sections.map(section => section.start) == [0, 425_000]
}

test "a small lift, or a wheel that locks for a moment, isn't a corner" {
  expect names([(0, 200.0), (5000, 193.0), (10_000, 200.0)]) == "Start"
  expect names([(0, 200.0), (4900, 200.0), (5000, 20.0), (5200, 200.0), (9000, 200.0)]) == "Start"
}

test "two dips are two corners only if the car speeds up between them" {
  between = each(85.0, 100.0)
  expect names([
    (0, 200.0),
    (5000, 200.0),
    (7000, 80.0),
    (9000, between),
    (11_000, 78.0),
    (18_000, 200.0),
  ]) == if between == 85.0 { "Start, Turn 1" } else { "Start, Turn 1, Turn 2" }
}

test "a corner is found once when the finish line is in it" {
  expect names([(0, 84.0), (1000, 80.0), (9000, 200.0), (12_000, 84.0)]) == "Turn 1, Finish"
  expect names([(0, 84.0), (8000, 200.0), (11_000, 80.0), (12_000, 84.0)]) == "Start, Turn 1"
}

test "a standing start isn't a corner" { expect names([(0, 0.0), (10_000, 200.0)]) == "Start" }

test "on any trace, each corner's apex is in its own section" (speeds: List<u8>) {
  knots =
    List.filled_by(speeds.size, i => (i * 400, F64(speeds[i]))) + [(speeds.size * 400 + 1000, 0.0)]
  for section in layout_for(knots).sections {
    if section.part is :corner(corner) {
      expect corner.approach <= section.start <= corner.entry <= corner.apex <= section.end
      expect corner.apex <= corner.exit_end
    }
  }
}

// Returns when the lap reaches the start of this section.
fn start_of(name: Str, drive: Drive, interval: Int = 100) -> Int {
  lap = one_lap(drive.end(), time => drive.reading(time), interval)
  layout = find_layout(lap)
  section = layout.sections.first_where(each => each.name() == name) else panic("it has no {name}")
  lap.trace.time_at(section.start)
}

// What the driver does first for a corner.
type Slowing = lifts | brakes | dabs | brakes_before_lifting

// Where the finish line is.
type Place = before_both | early_on_straight | in_second_corner

// These count steps of 100 ms, and each comes after one at full throttle.
type Brief = Int where 1 <= it <= 4
type Step = cruises(Brief) | changes_gear(Brief) | taps(Brief)
type Fade = Int where 0 <= it <= 40

test "a straight that's flat out stays out of the next section, however its speed fades" (
  straight: List<Step>,
  fade: Fade,
  slowing: Slowing,
  place: Place,
) {
  var drive = Drive { speeds: [] }, time = 7100
  for step in straight {
    (:cruises(length) | :changes_gear(length) | :taps(length)) = step
    period = (time, time + length * 100)
    if step is :changes_gear(_) { drive.off.push(period) }
    if step is :taps(_) { drive.taps.push(period) }
    time = period.1 + 100
  }

  match slowing {
    :lifts => drive.off.push((time, time + 500))
    :brakes => drive.braking.push((time, time + 2000))
    :dabs => drive.braking.push((time, time + 100))
    :brakes_before_lifting => {
      drive.taps.push((time, time + 300))
      drive.braking.push((time + 300, time + 2000))
    }
  }

  if place is not :early_on_straight {
    drive.speeds = [(2000, 180.0), (4000, 108.0), (6000, 180.0)]
    drive.braking.push((2000, 4000))
  }

  faded = F64(180 - fade)
  drive.speeds += [(6500, 180.0), (7000, faded), (time, faded), (time + 2000, 108.0)]
  if place is not :in_second_corner { drive.speeds.push((time + 6000, 180.0)) }
  name = match place {
    :before_both => "Turn 2"
    :early_on_straight => "Turn 1"
    :in_second_corner => "Finish"
  }

  lead = time - start_of(name, drive, each(20, 100))
  expect 1500 <= lead <= 2500
  if time > 8000 { expect lead == 1500 }
}

// It's slowest in Turn 1 at 4 s. Its top speed ends at `top`, and it slows for Turn 2 at `slows`.
fn fading(top: Int, slows: Int) -> Drive {
  first: List<(Int, F64)> = [(2000, 180.0), (4000, 108.0), (4400, 108.0), (4600, 130.0)]
  Drive {
    speeds: first
      + [(top, 130.0), (top + 100, 127.0), (slows, 127.0), (slows + 2000, 80.0), (20_000, 180.0)],
    braking: [(2000, 4000), (slows, slows + 2000)],
  }
}

test "a section only starts later if the car is flat out for over a second after its top speed" {
  expect start_of("Turn 2", fading(10_000, 11_000)) == 8500
  expect start_of("Turn 2", fading(10_000, 11_100)) == 9600
  expect start_of("Turn 2", fading(10_000, 11_020), interval: 20) == 9520
}

test "after a short straight that fades, a section starts halfway from the last apex" {
  expect start_of("Turn 2", fading(5000, 6400)) == 5200
}

test "a section starts before the first lift after the top speed, even if that's for a bend" {
  expect start_of("Turn 2", Drive { ..fading(7000, 14_000), off: [(10_000, 10_500)] }) == 8500
  expect start_of("Turn 2", Drive { ..fading(7000, 14_000), off: [(6600, 7100)] }) == 5500
}

test "if the car is flat out to the apex or the line, the section goes by its top speed" {
  flat = Drive { ..fading(10_000, 14_000), braking: [(2000, 4000)], off: [(17_000, 18_000)] }
  expect start_of("Turn 2", flat) == 8500
  expect start_of("Finish", Drive { ..flat, speeds: flat.speeds[..flat.speeds.size - 1] }) == 8500
}

test "a poor exit is its own corner's loss, though the reference fades on the straight" {
  first: List<(Int, F64)> = [(10_000, 180.0), (12_000, 108.0)]
  fading: List<(Int, F64)> = [(16_000, 180.0), (17_000, 180.0), (18_000, 177.0), (35_000, 177.0)]
  reference = Drive {
    speeds: first + fading + [(37_000, 108.0), (41_000, 180.0), (50_000, 180.0)],
    off: each([], [(25_000, 25_200)]),
    braking: [(10_000, 12_000), (35_000, 37_000)],
  }

  gaining: List<(Int, F64)> = [(16_000, 160.0), (36_200, 177.0)]
  lap = Drive {
    speeds: first + gaining + [(38_200, 108.0), (42_200, 180.0), (51_200, 180.0)],
    off: [(12_000, 13_000)],
    eased_to: 70.0,
    braking: [(10_000, 12_000), (36_200, 38_200)],
  }

  app = opened(file_of([reference, lap]))
  expect table_of(app)
    == ["Start -0.004", "Turn 1 +1.206 throttle 32 m later", "Turn 2 -0.002 much the same"]
  expect rows_after(app).has("Total +1.200")
  expect ui.highlighted_text(screen_of(app)).contains("Turn 1")
  expect rows_after(app, "{down}\r")[1].contains("1602 m to")
}

test "a fall and a rise of just 8 km/h make a corner" {
  expect find_apexes([180.0, 172.0, 180.0]) == [1]
  expect find_apexes([180.0, 172.1, 180.0]).is_empty()
}
