// How the reference took its corners, which is the same whatever lap it's compared with.
import ./laps { Lap }
import ./lifts { Lift }
import ./marks { Marks }
import ./sections { Layout }

pub data Baseline {
  // One for each of the layout's sections, which is none if that isn't a corner.
  marks: List<Marks?>,
  // These include its lift for each corner, however brief.
  lifts: List<Lift>,
}

pub fn find(reference: Lap, layout: Layout) -> Baseline {
  found = layout.sections.map(section => {
    :corner(corner) = section.part else return none
    marks.find(reference.trace, corner, section.end)
  })

  returns = found.filter_map(corner => (try corner).full_throttle.position())
  Baseline { marks: found, lifts: lifts.counted(reference.trace, reference.lifts, returns) }
}
