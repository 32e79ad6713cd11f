// Drives two laps that take each corner alike, with pedals that travel and sensors that are noisy.
// Unlike the laps in other_lifts.tests, these have no sample in common, so each lap's marks are
// checked against where it was driven. Distances are in metres.
import random
import ./comparison { Comparison }
import ./helpers { add_crossing, add_sample, compare, ramp }
import ./laps
import ./marks { Marks, Onset }
import ./recording { Reading, Recording, Sample }

const top_speed = 200
const interval_ms = 40

// Each leg is a straight, a corner that the driver lifts for at `turn_in`, and the start of the
// next straight. She may tap the brake at `tap`, which doesn't slow the car.
const tap = 360
const turn_in = 400
const leg_length = 900

type Percent = Int where 0 <= it <= 90
type Short = Int where 0 <= it <= 30
type Travel = Int where 1 <= it <= 15
type Delay = Int where -10 <= it <= 15

table Pressure | percent: Int {
  hard         | 100
  gentle       | 20
  unused       | 0
}

// The throttle comes up to `throttle` and the brake goes down to `brake`, each over `travel`. The
// brake moves `delay` after the throttle, or before it.
data Footwork { throttle: Percent, brake: Pressure, travel: Travel, delay: Delay }

type Lowest = Int where 50 <= it <= 165
type Slowing = Int where 50 <= it <= 120

// The car slows over `slowing`, and stays at its `lowest` for `plateau`. The brake is released
// `coast` before that, and the throttle goes down `wait` after it.
data Shape {
  lowest: Lowest,
  slowing: Slowing,
  plateau: Short,
  coast: Short,
  wait: Short,
  feet: Footwork,
}

fn Shape.apex(self) -> Int { turn_in + @slowing }
fn Shape.full_throttle(self) -> Int { @apex() + @plateau + @wait + @feet.travel }

type Gap = Int where 0 <= it <= 200
type Length = Int where 50 <= it <= 80
type Recovery = Int where 10 <= it <= 150

// A lift that isn't for a corner, which begins `gap` after whatever is before it. The car goes on
// slowing for `lag` after it, and regains the speed over `recovery`, or not before the corner.
data Bend {
  gap: Gap,
  length: Length,
  depth: Percent,
  lag: Short,
  recovery: Recovery?,
  feet: Footwork,
}

type Bends = List<Bend> where it.size <= 2

// One lap's bends, before and after a corner.
data Line { before: Bends, after: Bend? }
data Leg { shape: Shape, has_tap: Bool, reference: Line, lap: Line }

// One stretch off the throttle, where the brake is released, and the km/h that it costs on the way.
data Move { from: Int, to: Int, released: Int, feet: Footwork, loss: List<(Int, F64)> }

// How far a pedal has gone, from 0 to 1, if it starts to move at `from` and is back by `to`.
fn traveled(from: Int, to: Int, travel: Int, position: F64) -> F64 {
  (min(position - F64(from), F64(to) - position) / F64(travel)).clamp(0.0, 1.0)
}

fn Move.throttle(self, position: F64) -> F64 {
  100.0 - F64(100 - @feet.throttle) * traveled(@from, @to, @feet.travel, position)
}

fn Move.brake(self, position: F64) -> F64 {
  F64(@feet.brake.percent) * traveled(@from + @feet.delay, @released, @feet.travel, position)
}

fn Move.loss_at(self, position: F64) -> F64 {
  whole = position.floor().to_int() else panic("it's on the track")
  (before, after) = (ramp(@loss, whole), ramp(@loss, whole + 1))
  before + (after - before) * (position - F64(whole))
}

fn Shape.move(self) -> Move {
  (drop, exit) = (F64(top_speed - @lowest), @apex() + @plateau)
  Move {
    from: turn_in,
    to: @full_throttle(),
    released: max(@apex() - @coast, turn_in + @feet.delay + 2 * @feet.travel),
    feet: @feet,
    loss: [(turn_in, 0.0), (@apex(), drop), (exit, drop), (exit + 120, 0.0)],
  }
}

fn Bend.move(self, from: Int, is_reference: Bool, shape: Shape) -> Move {
  (to, is_after) = (from + @length, from > turn_in)
  slowest = to + @lag
  recovery = if is_after { some(@recovery else 100) } else { @recovery }

  // The reference's bends have to be light, and mustn't regain the 8 km/h that would make a corner.
  // Either lap has to arrive at the corner faster than it goes round.
  room = F64(top_speed - shape.lowest - 10) / 2.0
  limit = match (is_reference, recovery) {
    (true, some(_)) => 2.5
    (true, none) => min(17.0, room)
    (false, some(length)) if is_after or slowest + length < turn_in => 75.0
    (false, _) => room
  }

  shed = limit * F64(@depth) / 90.0
  var loss: List<(Int, F64)> = [(from, 0.0), (slowest, shed)]
  if recovery is none { loss.push((shape.apex() - 1, shed)) }
  loss.push(
    (
      min(slowest + (recovery else leg_length), if is_after { leg_length } else { shape.apex() }),
      0.0,
    )
  )
  Move { from, to, released: to + @feet.delay, feet: @feet, loss }
}

// The reference's lifts are half a second apart, or they wouldn't be light. The lap's needn't be.
fn Leg.bends(self, is_reference: Bool) -> List<Move> {
  (line, clearance) = if is_reference { (@reference, 35) } else { (@lap, 20) }
  end = (if @has_tap { tap - 15 } else { turn_in }) + min(@shape.feet.delay, 0) - clearance
  var moves = List<Move>(), free = 20
  for bend in line.before {
    from = min(free + bend.gap, end - bend.length - max(bend.feet.delay, 0))
    if from < free { break }

    // A car that's gaining speed at full throttle doesn't start to lose it again.
    to = F64(from + bend.length)
    lag = if moves.any(move => move.loss_at(to + 1.0) < move.loss_at(to)) { 0 } else { bend.lag }
    moves.push(Bend { ..bend, lag }.move(from, is_reference, @shape))
    free = from + bend.length + clearance
  }

  if line.after is some(bend) {
    moves.push(bend.move(@shape.full_throttle() + clearance + bend.gap / 2, is_reference, @shape))
  }

  moves
}

fn reading_at(position: F64, corner: Move, bends: [Move], has_tap: Bool) -> Reading {
  var (throttle, brake, lost) = (corner.throttle(position), corner.brake(position), 0.0)
  if has_tap and F64(tap) <= position < F64(tap + 8) { brake = 30.0 }
  for bend in bends {
    throttle = min(throttle, bend.throttle(position))
    brake = max(brake, bend.brake(position))
    lost += bend.loss_at(position)
  }

  // However fast it arrives, the car slows to the same speed.
  (cornering, (apex, drop)) = (corner.loss_at(position), corner.loss[1])
  kept = if position < F64(apex) { 1.0 - cornering / drop } else { 1.0 }
  Reading { speed: F64(top_speed) - cornering - kept * lost, throttle, brake }
}

// The speed is off by up to `noise` km/h, and each pedal by up to twice as many percent.
fn with_noise(exact: Reading, noise: F64, edit rng: random.Rng) -> Reading {
  errors = List.filled_by(3, _ => noise * (2.0 * rng.float() - 1.0))
  Reading {
    speed: exact.speed + errors[0],
    throttle: exact.throttle + 2.0 * errors[1],
    brake: exact.brake + 2.0 * errors[2],
  }
}

fn drive(legs: [Leg], noise: F64, seed: u64) -> Comparison {
  var session = Recording.new(), rng = random.new(seed), time = 0, position = 0.0
  add_crossing(edit session, 0, :finish)
  for is_reference in [true, false] {
    for leg in legs {
      (corner, bends) = (leg.shape.move(), leg.bends(is_reference))
      while position < F64(leg_length) {
        exact = reading_at(position, corner, bends, leg.has_tap)
        add_sample(edit session, Sample { time, reading: with_noise(exact, noise, edit rng) })
        position += exact.speed / 3600.0 * F64(interval_ms)
        time += interval_ms
      }

      position -= F64(leg_length)
    }

    overshoot = (position / F64(top_speed) * 3600.0).to_int_clamped(0, interval_ms)
    add_crossing(edit session, time - overshoot, :finish)
  }

  all = laps.split(session)
  compare(all[0], all[1])
}

// The viewer calls anything under 5 m the same.
fn is_near(mark: Onset, metres: F64) -> Bool {
  mark is :at(position) and (F64(position) / 1000.0 - metres).abs() < 5.0
}

fn expect_as_driven(found: Marks, shape: Shape, start: Int, noise: F64) {
  feet = shape.feet
  if feet.brake is :unused {
    expect found.braking == :absent
  } else {
    pressed = F64(feet.travel) * 5.0 / F64(feet.brake.percent)
    expect is_near(found.braking, F64(start + turn_in + feet.delay) + pressed)
  }

  early = F64(feet.travel) * 5.0 / F64(100 - feet.throttle)
  expect is_near(found.full_throttle, F64(start + shape.full_throttle()) - early)
  expect (found.lowest_speed - F64(shape.lowest)).abs() <= noise + 1.5
  expect shape.apex() - 10 <= found.lowest_at / 1000 - start <= shape.apex() + shape.plateau + 10
}

fn expect_marks_as_driven(legs: [Leg], noise: F64, seed: u64) {
  found = drive(legs, noise, seed).marks.filter_map(corner => corner)
  expect found.size == legs.size
  for i, corner in found {
    expect_as_driven(corner.reference, legs[i].shape, i * leg_length, noise)
    lap = corner.lap else panic("no sample is missing")
    expect_as_driven(lap, legs[i].shape, i * leg_length, noise)
  }
}

type Tenths = Int where 0 <= it <= 8

test "a corner of any shape keeps its marks, whatever the bends and the noise" (
  first: Leg,
  second: Leg,
  noise: Tenths,
  seed: u64,
) {
  expect_marks_as_driven([first, second], F64(noise) / 10.0, seed)
}

// Drawn laps seldom have a slow throttle, the brake and much noise all at once.
test "a corner keeps its marks when a pedal flickers at either end of a bend" {
  (delay, has_tap) = (each(-7, 0, 14), each(false, true))
  feet = Footwork { throttle: 90, brake: :gentle, travel: 15, delay }
  bend = Bend { gap: 30, length: 60, depth: 70, lag: 30, recovery: none, feet }
  shape = Shape { lowest: 100, slowing: 80, plateau: 10, coast: 10, wait: 10, feet }
  line = Line { before: [bend, bend], after: bend }
  for seed in 0..60 {
    reference = Line { ..line, before: List.filled(seed % 3, bend) }
    expect_marks_as_driven([Leg { shape, has_tap, reference, lap: line }], 0.8, u64(seed))
  }
}

test "a sharp apex and a noisy sensor aren't a locked wheel" {
  feet = Footwork { throttle: 0, brake: :hard, travel: 1, delay: 0 }
  shape = Shape { lowest: each(50, 80, 110), slowing: 50, plateau: 0, coast: 0, wait: 0, feet }
  line = Line { before: [], after: none }
  for seed in 0..60 {
    expect_marks_as_driven(
      [Leg { shape, has_tap: false, reference: line, lap: line }],
      0.8,
      u64(seed),
    )
  }
}
