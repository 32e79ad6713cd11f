// Simulates a practice session, and writes it as a logger would. It gives a newcomer something to
// look at, and gives the tests a session in which the truth is known.
import random

// Distances here are in metres, speeds in m/s and times in seconds.
const track_length = 3900.0
const top_speed = 78.0
const best_acceleration = 11.0
const best_braking = 17.0
const step_ms = 10
const sample_interval_ms = 50

// The car is at its slowest from `apex` for `length` metres.
pub data Bend { apex: F64, speed: F64, length: F64 = 10.0 }

pub const bends = [
  Bend { apex: 560.0, speed: 24.0 },
  Bend { apex: 1000.0, speed: 43.0 },
  Bend { apex: 1480.0, speed: 31.0 },
  Bend { apex: 2300.0, speed: 17.0 },
  Bend { apex: 2800.0, speed: 50.0 },
  Bend { apex: 3400.0, speed: 28.0 },
]

// The finish line crosses the pit lane.
const pit_lane = Bend { apex: 3750.0, speed: 22.0, length: 350.0 }

// How one bend is driven, compared with the ideal. A driver who brakes early brakes more gently.
data Habit { braking_lost: F64 = 0.0, speed_lost: F64 = 0.0, throttle_late_by: F64 = 0.0 }

table habit(lap: Int, bend: Int) -> Habit {
  3 | 2 => Habit { speed_lost: 1.0 }
  3 | _ => Habit {}
  4 | 0 => Habit { braking_lost: 3.0 }
  4 | 1 => Habit { speed_lost: 1.5 }
  4 | 3 => Habit { braking_lost: 1.5, speed_lost: 1.0, throttle_late_by: 18.0 }
  4 | 5 => Habit { throttle_late_by: 12.0 }
  4 | _ => Habit {}
  // The lap with missing samples is the fastest.
  5 | _ => Habit {}
  1 | _ => Habit { braking_lost: 4.0, speed_lost: 2.5, throttle_late_by: 15.0 }
  _ | _ => Habit { braking_lost: 2.0, speed_lost: 1.0, throttle_late_by: 5.0 }
}

const lap_with_dropout = 5
const lap_into_pits = 6
const last_lap = 8

// The position counts from the start of lap 0, which is the lap out of the garage.
type Car { position: F64, speed: F64, throttle: F64 = 0.0, brake: F64 = 0.0 }

// A bend as it's driven on one lap, with its apex counted from the start of lap 0.
type Target { bend: Bend, habit: Habit }

type Beacon { position: F64, name: Str }

fn on_lap(lap: Int, position: F64) -> F64 { F64(lap) * track_length + position }

fn targets() -> List<Target> {
  var all = List<Target>()
  for lap in 0..=last_lap + 1 {
    for index, bend in bends {
      apex = on_lap(lap, bend.apex)
      all.push(Target { bend: Bend { ..bend, apex }, habit: habit(lap, index) })
    }

    if lap == lap_into_pits {
      apex = on_lap(lap, pit_lane.apex)
      all.push(Target { bend: Bend { ..pit_lane, apex }, habit: Habit {} })
    }
  }

  all
}

fn beacons() -> List<Beacon> {
  var all: List<Beacon> = [
    Beacon { position: 200.0, name: "pit_out" },
    Beacon { position: on_lap(lap_into_pits, pit_lane.apex), name: "pit_in" },
    Beacon { position: on_lap(lap_into_pits, pit_lane.apex + pit_lane.length), name: "pit_out" },
  ]
  for lap in 0..=last_lap {
    for (position, name) in [(1250.0, "s1"), (2600.0, "s2"), (track_length, "finish")] {
      all.push(Beacon { position: on_lap(lap, position), name })
    }
  }

  all.sorted_by(beacon => beacon.position)
}

fn Car.step(edit self, target: Target) {
  seconds = F64(step_ms) / 1000.0
  slowest = target.bend.speed - target.habit.speed_lost
  to_apex = target.bend.apex - @position
  braking = best_braking - target.habit.braking_lost
  limit = (slowest * slowest + 2.0 * braking * max(to_apex, 0.0)).sqrt()
  if to_apex <= 0.0 {
    (@speed, @throttle, @brake) = (slowest, 20.0, 0.0)
  } else if @speed >= limit {
    // The driver eases off the pedal toward the apex.
    (@speed, @throttle, @brake) = (limit, 0.0, min(20.0 + to_apex * 1.5, braking * 5.5))
  } else {
    (@throttle, @brake) = (min(@throttle + 120.0 * seconds, 100.0), 0.0)
    @speed += best_acceleration * (@throttle / 100.0 - (@speed / top_speed).powi(2)) * seconds
  }

  @position += @speed * seconds
}

fn Target.exit(self) -> F64 { @bend.apex + @bend.length + @habit.throttle_late_by }

pub fn session() -> Text {
  var text = "time,speed,throttle,brake,line\n", noise = random.new(7)
  var car = Car { position: 150.0, speed: 22.0 }, time_ms = 0
  var ahead = targets().reversed(), lines = beacons().reversed(), sensor_scale = 1.0
  while car.position < on_lap(last_lap + 1, 300.0) {
    is_dropout = 0.0 < car.position - on_lap(lap_with_dropout, 1380.0) < 70.0
    if time_ms % sample_interval_ms == 0 and not is_dropout {
      speed = car.speed * 3.6 * sensor_scale + 0.15 * noise.normal()
      pedals = "{car.throttle.to_fixed(0)},{car.brake.to_fixed(0)}"
      text.add("{in_seconds(F64(time_ms))},{speed.to_fixed(1)},{pedals},\n")
    }

    if car.position > ahead[ahead.size - 1].exit() { _ = ahead.pop() }
    before = car.position
    car.step(ahead[ahead.size - 1])
    if lines.last() is some(beacon) and beacon.position <= car.position {
      share = (beacon.position - before) / (car.position - before)
      text.add("{in_seconds(F64(time_ms) + share * F64(step_ms))},,,,{beacon.name}\n")
      _ = lines.pop()

      // The speed sensor is off by up to half a percent, and differently in each sector.
      sensor_scale = 0.995 + 0.01 * noise.float()
    }

    time_ms += step_ms
  }

  text
}

fn in_seconds(milliseconds: F64) -> Text { (milliseconds / 1000.0).to_fixed(3) }
