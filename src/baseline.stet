// How the reference took its corners and bends, which is the same whatever lap it's compared with.
import ./laps { Lap }
import ./lifts { BendLift, Lift }
import ./marks { Marks }
import ./sections { Layout }

// How the reference took one corner. `top` is the track position where its top speed ends.
pub data Example { marks: Marks, top: Size }

pub data Baseline {
  // One for each of the layout's sections, which is none if that isn't a corner or the lap has no
  // samples.
  corners: List<Example?>,
  // These include the light ones, and its lift for each corner, however brief.
  lifts: List<Lift>,
  light: List<BendLift>,
}

// Whether these are lifts of the reference that shed under 20 km/h, each listed once.
pub spec fn are_light_lifts_of(light: [BendLift], reference: Lap) -> Bool {
  lifts.are_in_track_order(light) and every bend in light {
    lifts.is_placed(bend, reference.lifts, reference.trace) and bend.lift.shed < 20_000_000
  }
}

pub spec fn are_shown_by(corners: [Example?], reference: Lap) -> Bool {
  every corner in corners {
    corner is not some(example) or marks.are_shown(example.marks, reference.trace.points)
  }
}

// The marks depend on which lifts are light. That depends on the brief lifts that count, which
// depend on the marks. So this begins with the lifts that would be light if no brief one counted.
pub fn find(reference: Lap, layout: Layout) -> Baseline {
  claim are_light_lifts_of(result.light, reference)
  claim are_shown_by(result.corners, reference)

  (trace, apexes) = (reference.trace, layout.apexes())
  long = reference.lifts.filter(lift => not lift.is_brief())
  guess = with_light(reference, layout, lifts.find_light(trace, long, apexes))
  light = lifts.find_light(trace, guess.lifts, apexes)
  if light == guess.light { guess } else { with_light(reference, layout, light) }
}

fn with_light(reference: Lap, layout: Layout, take light: List<BendLift>) -> Baseline {
  claim result.light == old light
  claim are_shown_by(result.corners, reference)
  claim lifts.are_in_order(result.lifts)
    and every lift in result.lifts { reference.lifts.has(lift) }

  trace = reference.trace
  corners = layout.sections.map(section => {
    :corner(corner) = section.part else return none
    top = marks.top_past_light_lifts(trace, corner, light)
    Example { marks: try marks.find(trace, corner, top, section.end, light), top }
  })

  returns = corners.filter_map(corner => (try corner).marks.full_throttle.position())
  Baseline { corners, lifts: lifts.counted(trace, reference.lifts, returns), light }
}
