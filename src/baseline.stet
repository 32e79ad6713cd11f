// How the reference took its corners and bends, which is the same whatever lap it's compared with.
import ./laps { Lap }
import ./lift_kinds { ClassifiedLift }
import ./lifts { Lift }
import ./marks { Marks, Site }
import ./sections { Layout }

// How the reference took one corner, and where any lap's marks are looked for there.
pub data ReferenceCorner { site: Site, marks: Marks }

pub data Baseline {
  // One for each of the layout's sections, which is none if that isn't a corner or the lap has no
  // samples.
  corners: List<ReferenceCorner?>,
  // These include the light ones, and its lift for each corner, however brief.
  lifts: List<Lift>,
  light: List<ClassifiedLift>,
  // The lifts that counted when the light ones were chosen.
  judged_among: ProofOnly<List<Lift>>,
}

// Whether these are lifts of the reference, in their places, and each listed once.
pub spec fn are_lifts_of(light: [ClassifiedLift], reference: Lap) -> Bool {
  lift_kinds.are_in_track_order(light)
    and every each in light { lift_kinds.is_placed(each, reference.lifts, reference.trace) }
}

// Whether these are the reference's lifts, with every one that lasts half a second.
pub spec fn are_counted_of(counted: [Lift], reference: Lap) -> Bool {
  lifts.are_in_order(counted)
    and every lift in counted { reference.lifts.has(lift) }
    and every lift in reference.lifts { not lift_kinds.is_long(lift) or counted.has(lift) }
}

// Whether `light` has just the lifts that are light, given which of the brief ones count.
pub spec fn has_just_the_light(
  light: [ClassifiedLift],
  counted: [Lift],
  reference: Lap,
  apexes: [Size],
) -> Bool {
  are_counted_of(counted, reference) and every lift in reference.lifts {
    lift_kinds.includes(light, lift) == lift_kinds.is_light(lift, reference.trace, counted, apexes)
  }
}

pub spec fn are_shown_by(corners: [ReferenceCorner?], reference: Lap) -> Bool {
  every corner in corners {
    corner is not some(taken) or marks.are_shown(taken.marks, reference.trace.points)
  }
}

// The marks depend on which lifts are light. That depends on the brief lifts that count, which
// depend on the marks. So this begins with the lifts that would be light if no brief one counted.
pub fn find(reference: Lap, layout: Layout) -> Baseline {
  claim are_lifts_of(result.light, reference)
  claim has_just_the_light(result.light, result.judged_among, reference, layout.apexes())
  claim are_counted_of(result.lifts, reference)
  claim are_shown_by(result.corners, reference)

  (trace, apexes) = (reference.trace, layout.apexes())
  long = reference.lifts.filter(lift => not lift.is_brief())
  guess = with_light(reference, layout, lift_kinds.find_light(trace, long, apexes))
  light = lift_kinds.find_light(trace, guess.lifts, apexes)
  spec counted = guess.lifts
  found = if light == guess.light { guess } else { with_light(reference, layout, light) }
  Baseline { ..found, judged_among: proof_only(counted) }
}

fn with_light(reference: Lap, layout: Layout, take light: List<ClassifiedLift>) -> Baseline {
  claim result.light == old light
  claim are_shown_by(result.corners, reference)
  claim are_counted_of(result.lifts, reference)

  trace = reference.trace
  corners = layout.sections.map(section => {
    site = Site.of(trace, section, light) else return none
    ReferenceCorner { site, marks: try marks.find(trace, site, light) }
  })

  returns = corners.filter_map(corner => (try corner).marks.full_throttle.position())
  counted = lift_kinds.counted(trace, reference.lifts, returns)
  Baseline { corners, lifts: counted, light, judged_among: proof_only(counted) }
}
