// Proofs that tie a comparison to the recordings that its two laps came from.
part of comparison

// A lap of a recording, counted from 0. If it's B's, the recording is the one on A's scale.
pub spec data Origin { session: Recording, index: Size }

spec fn Origin.start(self) -> Int { @session.finishes.get(@index) else 0 }

// Whether the comparison is of these two laps, which may be from one recording or from two.
// `laps.split` and `App.against` claim this of every lap that they make.
spec fn compares(both: Comparison, first: Origin, second: Origin) -> Bool {
  laps.is_measured_from(both.reference, first.session, first.index)
    and laps.is_measured_from(both.lap, second.session, second.index)
}

// Whether the lap from `start` took this sample at this track position.
spec fn is_taken_at(sample: Sample, position: Int, points: [Point], start: Int) -> Bool {
  any point in points {
    start + point.time == sample.time and point.position == position
  }
}

spec fn brakes_at(position: Int, points: [Point], samples: [Sample], start: Int) -> Bool {
  any k in 1..samples.size {
    is_taken_at(samples[k], position, points, start)
      and samples[k].reading.brake >= 5.0
      and not (samples[k - 1].reading.brake >= 5.0)
  }
}

spec fn opens_throttle_at(position: Int, points: [Point], samples: [Sample], start: Int) -> Bool {
  any k in 1..samples.size {
    is_taken_at(samples[k], position, points, start)
      and samples[k].reading.throttle >= 95.0
      and not (samples[k - 1].reading.throttle >= 95.0)
  }
}

spec fn are_in_samples(found: Marks, points: [Point], samples: [Sample], start: Int) -> Bool {
  (found.braking is not :at(braking) or brakes_at(braking, points, samples, start))
    and (found.full_throttle is not :at(full) or opens_throttle_at(full, points, samples, start))
    and any sample in samples {
      is_taken_at(sample, found.lowest_at, points, start)
        and identical(sample.reading.speed, found.lowest_speed)
    }
}

// A braking point is the first sample of a press, a return to full throttle is the first sample
// that has it, and a lowest speed is a sample's own.
pub proof fn marks_are_in_samples(both: Comparison, first: Origin, second: Origin) {
  require compares(both, first, second)
  claim every corner in both.marks {
    if corner is some(each) {
      are_in_samples(
        each.reference,
        both.reference.trace.points,
        first.session.samples,
        first.start(),
      )
        and (each.lap is not some(found)
          or are_in_samples(found, both.aligned.points, second.session.samples, second.start()))
    }
  } by {
    if corner is some(each) {
      // The two laps' marks go the same way.
      shown_is_in_samples(each.reference, both.reference.trace, first.session, first.start())
      if each.lap is some(found) {
        shown_is_in_samples(found, both.aligned, second.session, second.start())
      }
    }
  }

  // Each trace follows its samples.
  prove follows_samples(both.reference.trace.points, first.session.samples, first.start())

  // Aligning a lap only moves its points along the track.
  prove follows_samples(both.lap.trace.points, second.session.samples, second.start())
}

proof fn shown_is_in_samples(found: Marks, lap: Trace, session: Recording, start: Int) {
  require marks.are_shown(found, lap.points), follows_samples(lap.points, session.samples, start)
  claim are_in_samples(found, lap.points, session.samples, start)

  // If a pedal differs between two points, they're read from two samples in a row.
  prove every i in 1..lap.points.size {
    if lap.points[i].reading.brake >= 5.0 and not (lap.points[i - 1].reading.brake >= 5.0) {
      brakes_at(lap.points[i].position, lap.points, session.samples, start)
    }
  } by {
    // The prover finds this by itself, but it's the reason.
    follow_on(lap, session, start, i)
  }

  // The same goes for the throttle.
  prove every i in 1..lap.points.size {
    if lap.points[i].reading.throttle >= 95.0 and not (lap.points[i - 1].reading.throttle >= 95.0) {
      opens_throttle_at(lap.points[i].position, lap.points, session.samples, start)
    }
  } by {
    follow_on(lap, session, start, i)
  }
}

// Two points in a row are read from one sample, or the second is the very next sample.
proof fn follow_on(lap: Trace, session: Recording, start: Int, i: Int) {
  require 1 <= i < lap.points.size, follows_samples(lap.points, session.samples, start)
  claim {
    before = trace.latest_index(session.samples, start + lap.points[i - 1].time)
    after = trace.latest_index(session.samples, start + lap.points[i].time)
    after == before
      or (after == before + 1 and session.samples[after].time == start + lap.points[i].time)
  }
}

// Whether the gap is `taken - expected`, at the place that the reference reached at `expected`.
spec fn shows_gap(both: Comparison, expected: Int, taken: Int) -> Bool {
  any point in both.reference.trace.points {
    point.time == expected
      and point.position <= both.layout.length
      and both.reference.trace.time_at(point.position) == expected
      and both.loss_at(point.position) == taken - expected
  }
}

// At a sector line that both laps crossed, the gap is the one between the two rows that give it. At
// the finish line, `loss_at` claims as much itself.
pub proof fn gap_is_the_timed_one(both: Comparison, first: Origin, second: Origin) {
  require compares(both, first, second)
  require alignment.are_in_same_order(both.reference.splits, both.lap.splits)
  claim every usual in first.session.sector_crossings {
    every actual in second.session.sector_crossings {
      expected = usual.time - first.start()
      taken = actual.time - second.start()
      if usual.line == actual.line
          and 0 < expected < both.reference.time()
          and 0 < taken < both.lap.time() {
        shows_gap(both, expected, taken)
      }
    }
  }

  gap_at_splits(both)
}

proof fn gap_at_splits(both: Comparison) {
  require alignment.are_in_same_order(both.reference.splits, both.lap.splits)
  claim every crossed in both.reference.splits {
    every same in both.lap.splits {
      expected = both.reference.trace.points[crossed.index].time
      taken = both.lap.trace.points[same.index].time
      if crossed.line == same.line { shows_gap(both, expected, taken) }
    }
  }
}

// Whatever counts as light, or as a corner's lift: if the driver comes off the throttle for half a
// second, away from an apex, where the reference never does, then that section lists it as extra.
// The one exception is the lap's last lift before an apex, if it ends in that corner's section.
pub proof fn lift_where_reference_is_flat_out_is_listed(both: Comparison, lift: Lift, index: Size) {
  require both.lap.lifts.has(lift), lift.from + 500 <= lift.to, index < both.layout.sections.size
  require both.layout.sections[index].start
    <= lift_kinds.place(both.aligned, lift.from)
    < both.layout.sections[index].end
  require not lift_kinds.covers_one_of(lift, both.aligned, both.layout.apexes())
  require not lift_kinds.leads_into_one_of(lift, both.layout.sections, both.aligned, both.lap.lifts)
  require every other in both.reference.lifts {
    lift_kinds.place(both.reference.trace, other.to) <= lift_kinds.place(both.aligned, lift.from)
      or lift_kinds.place(both.aligned, lift.to)
        <= lift_kinds.place(both.reference.trace, other.from)
  }

  claim any each in both.notable_lifts_in(index) { each.lift == lift and each.kind is :extra }

  (start, end) =
    (lift_kinds.place(both.aligned, lift.from), lift_kinds.place(both.aligned, lift.to))
  prove every each in both.usual.light { not (each.start < end and start < each.end) }
  prove lift_kinds.is_worth_telling(lift, both.aligned, both.usual.light)
  prove lift_kinds.has_kind(
    lift,
    both.aligned,
    both.reference.trace,
    both.usual.lifts,
    both.usual.light,
    both.layout.apexes(),
  )
  prove lift_kinds.includes(both.notable_lifts, lift)
  prove every each in both.notable_lifts {
    if each.lift == lift {
      each.start == start
        and each.end == end
        and each.kind is :extra
        and both.notable_lifts_in(index).has(each)
    }
  }
}
