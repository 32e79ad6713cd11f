// What the claims in lift_kinds.stet say of each kind of lift.
// None of this may be merged with the code that it checks.
part of lift_kinds

// Whether it ends inside this corner's section, and the lap stays at full throttle to the apex.
spec fn leads_into(lift: Lift, section: Section, aligned: Trace, actual: [Lift]) -> Bool {
  section.part is :corner(corner)
    and section.start < place(aligned, lift.to) <= corner.apex
    and every other in actual {
      other.from <= lift.from or corner.apex < place(aligned, other.from)
    }
}

pub spec fn leads_into_one_of(
  lift: Lift,
  sections: [Section],
  aligned: Trace,
  actual: [Lift],
) -> Bool {
  any section in sections { leads_into(lift, section, aligned, actual) }
}

// Where the lap was at this time.
pub spec fn place(lap: Trace, time: Int) -> Int {
  lap.points.get(lap.index_at_time(time))?.position else lap.length()
}

proof fn places_are_in_order(lap: Trace, earlier: Int, later: Int) {
  about place(lap, earlier), place(lap, later)
  claim if earlier <= later { place(lap, earlier) <= place(lap, later) }
}

pub spec fn is_ascending(positions: [Size]) -> Bool {
  every i in 0..positions.size {
    every j in 0..i { positions[j] <= positions[i] }
  }
}

pub spec fn is_long(lift: Lift) -> Bool { lift.from + 500 <= lift.to }

pub spec fn covers_one_of(lift: Lift, lap: Trace, positions: [Size]) -> Bool {
  any position in positions { place(lap, lift.from) <= position <= place(lap, lift.to) }
}

// Whether this is a light one among the reference's `usual` lifts.
pub spec fn is_light(lift: Lift, reference: Trace, usual: [Lift], apexes: [Size]) -> Bool {
  is_long(lift)
    and lift.shed < 20_000_000
    and every other in usual {
      other == lift or other.to + 500 <= lift.from or lift.to + 500 <= other.from
    }
    and every apex in apexes { not is_last_before(apex, lift, reference, usual) }
}

spec fn is_last_before(apex: Int, lift: Lift, reference: Trace, usual: [Lift]) -> Bool {
  place(reference, lift.from) <= apex <= reference.length() and every other in usual {
    other.from <= lift.from or apex < place(reference, other.from)
  }
}

pub spec fn includes(listed: [ClassifiedLift], lift: Lift) -> Bool {
  any classified in listed { classified.lift == lift }
}

// Whether this is one of a lap's lifts, and starts and ends where the car was at those times.
pub spec fn is_placed(classified: ClassifiedLift, all: [Lift], aligned: Trace) -> Bool {
  first = aligned.points.get(aligned.index_at_time(classified.lift.from))
  last = aligned.points.get(aligned.index_at_time(classified.lift.to))
  all.has(classified.lift)
    and first is some(point)
    and point.position == classified.start
    and last is some(other)
    and other.position == classified.end
}

pub spec fn are_in_track_order(listed: [ClassifiedLift]) -> Bool {
  every i in 0..listed.size {
    every j in 0..i {
      listed[j].lift.to <= listed[i].lift.from
        and listed[j].start <= listed[i].start
        and listed[j].end <= listed[i].end
    }
  }
}

// Whether it's shared just if it overlaps a light lift, and by what it sheds beyond all of those.
pub spec fn is_measured_against(classified: ClassifiedLift, light: [ClassifiedLift]) -> Bool {
  met = light.filter(each => each.start < classified.end and classified.start < each.end)
  match classified.kind {
    :light => false
    :shared(excess) =>
      met.size > 0 and excess == classified.lift.shed - met.sum(each => each.lift.shed)
    :extra | :own => met.size == 0
  }
}

// Whether this lift of the compared lap is extra, shared or a corner's own, or would be shared if
// it were longer.
pub spec fn has_kind(
  lift: Lift,
  aligned: Trace,
  reference: Trace,
  usual: [Lift],
  light: [ClassifiedLift],
  apexes: [Size],
) -> Bool {
  (start, end) = (place(aligned, lift.from), place(aligned, lift.to))
  not covers_one_of(lift, aligned, apexes)
    and every other in usual {
      includes(light, other)
        or not (place(reference, other.from) < end and start < place(reference, other.to))
    }
    and (is_long(lift) or any each in light { each.start < end and start < each.end })
}

// Whether it's long enough to tell, and either extra or sheds 2 km/h more than the light lifts
// there.
pub spec fn is_worth_telling(lift: Lift, aligned: Trace, light: [ClassifiedLift]) -> Bool {
  (start, end) = (place(aligned, lift.from), place(aligned, lift.to))
  met = light.filter(each => each.start < end and start < each.end)
  is_long(lift) and (met.size == 0 or lift.shed - met.sum(each => each.lift.shed) >= 2_000_000)
}

// Whether it overlaps no light lift, and so would be extra, but is a corner's own.
pub spec fn is_corners_own(
  lift: Lift,
  aligned: Trace,
  actual: [Lift],
  light: [ClassifiedLift],
  sections: [Section],
) -> Bool {
  (start, end) = (place(aligned, lift.from), place(aligned, lift.to))
  light.filter(each => each.start < end and start < each.end).size == 0
    and leads_into_one_of(lift, sections, aligned, actual)
}

pub spec fn touches_one_of(lift: Lift, gaps: [Gap]) -> Bool {
  any gap in gaps { gap.from <= lift.to and lift.from <= gap.to }
}

pub proof fn notable_is_worth_telling(
  classified: ClassifiedLift,
  actual: [Lift],
  aligned: Trace,
  light: [ClassifiedLift],
) {
  require is_placed(classified, actual, aligned), is_measured_against(classified, light)
  claim classified.is_notable()
    == (is_worth_telling(classified.lift, aligned, light) and classified.kind is not :own)
}
