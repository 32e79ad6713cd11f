expect [0, 7, -7, 1234, -60_000].map(loss) == ["0.000", "+0.007", "-0.007", "+1.234", "-60.000"]

expect [999, 59_999, 60_000, 3_723_004].map(lap_time)
  == ["0:00.999", "0:59.999", "1:00.000", "62:03.004"]

expect metres(499) == "0 m" and metres(1_234_500) == "1235 m"

test "a printed loss keeps every millisecond" (ms: i32) {
  expect loss(ms).replace(".", "").to_int() == Int(ms)
}

const usual = Marks {
  braking: :at(100_000),
  lowest_at: 200_000,
  lowest_speed: 80.0,
  full_throttle: :at(250_000),
}

test "differences are told from the lap's side" {
  timid = Marks { ..usual, braking: :at(86_000), lowest_speed: 76.2, full_throttle: :at(272_000) }
  expect differences(usual, timid)
    == ["braked 14 m earlier", "4 km/h slower", "throttle 22 m later"]
  expect differences(timid, usual)
    == ["braked 14 m later", "4 km/h faster", "throttle 22 m earlier"]
}

test "a difference that may be noise isn't told" {
  close = Marks { ..usual, braking: :at(95_001), lowest_speed: 81.9, full_throttle: :at(254_999) }
  expect differences(usual, close).is_empty()
}

test "a difference of just 2 km/h is told" {
  expect speed_difference(126.2 - 128.2) == "2 km/h slower"
}

test "the same difference in speed has the same words, whatever the speeds" {
  for (tenths, words) in [(19, ""), (20, "2"), (24, "2"), (25, "3"), (35, "4")] {
    for low in 0..4000 {
      (slow, fast) = (F64(low) / 10.0, F64(low + tenths) / 10.0)
      expect speed_difference(slow - fast) == if words == "" { none } else { "{words} km/h slower" }
      expect speed_difference(fast - slow) == if words == "" { none } else { "{words} km/h faster" }
    }
  }
}

test "a corner that only one lap took flat out" {
  flat = Marks { ..usual, braking: :absent, full_throttle: :already }
  expect differences(usual, flat) == ["no braking", "no lift"]
  expect differences(flat, usual) == ["extra braking", "lifted"]
  expect differences(flat, flat).is_empty()
}

// lift_model.tests takes a corner's own differences as given.
pub fn corner_differences(reference: Marks, lap: Marks) -> List<Text> {
  differences(reference, lap)
}
