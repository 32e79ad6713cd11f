import ./app { App }
import ./helpers { demo_laps }

test "a lap's line is broken only where its samples are missing" {
  var app = App.new(demo_laps())
  app.compare(4)

  // The demo's logger drops out from 1,380 m to 1,450 m.
  positions: List<Size> = [0, 1_360_000, 1_400_000, 1_430_000, 1_470_000]
  [reference, lap] = channel(app.comparison, positions, reading => reading.speed)
  expect reference.all(dot => dot is not none)
  expect lap.map(dot => dot is none) == [false, false, true, true, false]
}

test "time that's being lost is red, and time that's being gained is green" {
  losses = [0, 20, 40, 40, 40, 41, 40, 10]
  expect [0, 4, 6].map(dot => trend_color(losses, dot)) == [:red, :usual, :green]
}
