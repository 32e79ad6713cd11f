import ./demo
import ./helpers { coasting, demo_laps, one_lap, ramp }

fn layout_for(speeds: [(Int, F64)]) -> Layout {
  find_layout(one_lap(speeds[speeds.size - 1].0, time => coasting(ramp(speeds, time))).trace)
}

fn names(speeds: [(Int, F64)]) -> Text {
  layout_for(speeds).sections.map(section => section.name()).join(", ")
}

fn corners_of(layout: Layout) -> List<Corner> {
  layout.sections.filter_map(section => if section.part is :corner(found) { found } else { none })
}

test "the demo's corners are found where the track has them" {
  found = corners_of(find_layout(demo_laps()[2].trace))
  expect found.size == demo.bends.size

  // The slow part of a bend is 10 m long, and the sensor's drift is up to 0.5%.
  for i, corner in found {
    apex = demo.bends[i].apex
    expect (F64(corner.apex) / 1000.0 - apex - 5.0).abs() <= 10.0 + apex * 0.005
  }
}

test "a section starts 1.5 s before the car slows" {
  layout = layout_for([(0, 180.0), (10_000, 180.0), (12_000, 72.0), (20_000, 180.0)])
  expect layout.sections.map(section => section.start) == [0, 425_000]
}

test "a small lift, or a wheel that locks for a moment, isn't a corner" {
  expect names([(0, 200.0), (5000, 193.0), (10_000, 200.0)]) == "Start"
  expect names([(0, 200.0), (4900, 200.0), (5000, 20.0), (5200, 200.0), (9000, 200.0)]) == "Start"
}

test "two dips are two corners only if the car speeds up between them" {
  between = each(85.0, 100.0)
  expect names([
    (0, 200.0),
    (5000, 200.0),
    (7000, 80.0),
    (9000, between),
    (11_000, 78.0),
    (18_000, 200.0),
  ]) == if between == 85.0 { "Start, Turn 1" } else { "Start, Turn 1, Turn 2" }
}

test "a corner is found once when the finish line is in it" {
  expect names([(0, 84.0), (1000, 80.0), (9000, 200.0), (12_000, 84.0)]) == "Turn 1, Finish"
  expect names([(0, 84.0), (8000, 200.0), (11_000, 80.0), (12_000, 84.0)]) == "Start, Turn 1"
}

test "a standing start isn't a corner" { expect names([(0, 0.0), (10_000, 200.0)]) == "Start" }

test "on any trace, each corner's apex is in its own section" (speeds: List<u8>) {
  knots =
    List.filled_by(speeds.size, i => (i * 400, F64(speeds[i]))) + [(speeds.size * 400 + 1000, 0.0)]
  for section in layout_for(knots).sections {
    if section.part is :corner(corner) {
      expect corner.approach <= section.start <= corner.entry <= corner.apex <= section.end
      expect corner.apex <= corner.exit_end
    }
  }
}
