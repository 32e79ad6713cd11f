// What the claims in lifts.stet say of a lap's lifts, given its samples.
// None of this may be merged with the code that it checks.
part of lifts

// Whether the samples of the lap from `start` to `end` show this lift, no longer and no shorter.
pub spec fn is_in_samples(lift: Lift, samples: [Sample], start: Int, end: Int) -> Bool {
  (from, to) = (start + lift.from, start + lift.to)
  from < to <= end
    and any i in 0..samples.size {
      samples[i].time == from
        and (i == 0 or samples[i - 1].time < start or samples[i - 1].reading.throttle >= 95.0)
    }
    and every sample in samples {
      not (from <= sample.time < to and sample.reading.throttle >= 95.0)
    }
    and (to == end
      or any sample in samples { sample.time == to and sample.reading.throttle >= 95.0 })
    and lift.is_braked
      == any sample in samples { from <= sample.time < to and sample.reading.brake >= 5.0 }
}

// Whether the lift of the lap from `start` sheds what its samples show, apart from those whose
// times in the lap are `left_out`.
pub spec fn is_shed_in(lift: Lift, samples: [Sample], start: Int, left_out: Set<Int>) -> Bool {
  any first in 0..samples.size {
    samples[first].time == start + lift.from and any last in first..samples.size {
      samples[last].time <= start + lift.to
        and (last == samples.size - 1 or start + lift.to < samples[last + 1].time)
        and is_shed_over(lift.shed, samples, first, last, start, left_out)
    }
  }
}

// If either end is left out, the nearest sample beyond it that isn't stands in.
spec fn is_shed_over(
  shed: Int,
  samples: [Sample],
  first: Int,
  last: Int,
  start: Int,
  left_out: Set<Int>,
) -> Bool {
  0 <= first <= last < samples.size and any from in 0..first + 1 {
    any to in last..samples.size {
      not left_out.has(samples[from].time - start)
        and not left_out.has(samples[to].time - start)
        and every i in from + 1..first + 1 { left_out.has(samples[i].time - start) }
        and every i in last..to { left_out.has(samples[i].time - start) }
        and is_fall_to_lowest(shed, samples[from..to + 1], start, left_out)
    }
  }
}

spec fn is_fall_to_lowest(shed: Int, samples: [Sample], start: Int, left_out: Set<Int>) -> Bool {
  any j in 0..samples.size {
    not left_out.has(samples[j].time - start)
      and every sample in samples {
        left_out.has(sample.time - start) or not (sample.reading.speed < samples[j].reading.speed)
      }
      and is_fall(shed, samples[0].reading.speed, samples[j].reading.speed)
  }
}

// Whether every sample of the lap that's off full throttle is in one of these lifts.
pub spec fn miss_no_sample(all: [Lift], samples: [Sample], start: Int, end: Int) -> Bool {
  every sample in samples {
    not (start <= sample.time < end)
      or sample.reading.throttle >= 95.0
      or any lift in all { lift.from <= sample.time - start < lift.to }
  }
}

// Whether `shed` is the fall from one speed to another, to the nearest millionth of a km/h.
spec fn is_fall(shed: Int, from: F64, to: F64) -> Bool {
  ((from - to) * 1_000_000.0).round().to_int() == shed
}

pub spec fn are_in_order(all: [Lift]) -> Bool {
  every i in 0..all.size {
    all[i].from < all[i].to and every j in 0..i { all[j].to <= all[i].from }
  }
}
