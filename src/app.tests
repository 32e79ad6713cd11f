import ./helpers { demo_laps, steady }
import ./laps { Source }
import ./recording { Line }

fn numbers(app: App) -> (Int, Int) { (app.comparison.reference.number, app.comparison.lap.number) }

test "it opens on the two best sound laps, at the worst corner" {
  app = App.new(demo_laps())
  expect numbers(app) == (3, 4) and app.section == 4
}

test "a flawed lap can be compared, but can't be the reference" {
  var app = App.new(demo_laps())
  expect app.set_reference(4) fails :missing_samples
  expect app.set_reference(5) fails :pits
  app.compare(5)
  expect app.set_reference(5) fails :pits
  expect numbers(app) == (3, 6)
}

test "making the compared lap the reference swaps them" {
  var app = App.new(demo_laps())
  lost = app.comparison.total_loss()
  app.set_reference(3)
  expect numbers(app) == (4, 3) and app.comparison.total_loss() == -lost
}

test "stepping through the laps skips the reference, and keeps the boundaries" {
  var app = App.new(demo_laps()), seen = List<Int>()
  layout = app.comparison.layout
  for _ in 0..7 {
    app.compare_next(is_forward: true)
    seen.push(app.comparison.lap.number)
    expect app.comparison.layout == layout and app.section == 4
  }

  expect seen == [5, 6, 7, 8, 1, 2, 4]
  app.compare_next(is_forward: false)
  expect numbers(app) == (3, 2)
}

test "one sound lap is compared with its neighbor, and none is refused" {
  all = demo_laps()
  expect numbers(App.new(copy all[3..6])) == (4, 5)
  expect numbers(App.new(copy all[5..])) == (8, 7)
  expect App.new(copy all[4..7]) fails :no_sound_lap(2, 1, 0)
  expect App.new(copy all[..1]) fails :too_few_laps(1)
}

fn names(app: App) -> (Text, Text) { (app.comparison.reference.name(), app.comparison.lap.name()) }

// Each lap takes 10 s.
fn laps_from(source: Source, count: Size) -> List<Lap> {
  finishes = List.filled_by(count + 1, i => (i * 10_000, Line.finish))
  laps.split(steady(count * 10_000, finishes), source)
}

test "stepping goes round the compared lap's own file, past the reference" {
  var app = App.new(laps_from(:file_a, 3) + laps_from(:file_b, 3)), seen = List<Text>()
  (start, is_forward, expected) = each(
    (1, true, "A3 A2 A3"),
    (1, false, "A3 A2 A3"),
    (3, true, "B2 B3 B1"),
    (3, false, "B3 B2 B1"),
  )

  app.compare(start)
  for _ in 0..3 {
    app.compare_next(is_forward)
    seen.push(app.comparison.lap.name())
  }

  expect seen.join(" ") == expected and names(app).0 == "A1"
}

test "stepping changes nothing if the compared lap's file has no other lap" {
  var app = App.new(laps_from(:file_a, 2) + laps_from(:file_b, 1))
  (index, name) = each((1, "A2"), (2, "B1"))
  app.compare(index)
  app.compare_next(is_forward: each(true, false))
  expect names(app) == ("A1", "{name}")
}
