// Sorts lifts into kinds: the reference's light ones, and those of the compared lap that aren't
// just its way through a corner that the reference lifts for too.
import ./lifts { Lift, are_in_order, km_h }
import ./missing_samples { Gap }
import ./sections { Layout, Section }
import ./trace { Trace }

part lift_kinds_spec

// A light lift sheds less than this, and is at least this far from the reference's other lifts.
const light_shed_limit = 20 * km_h
const min_clearance_ms = 500

const min_notable_excess = 2 * km_h

pub type Kind =
  // A small lift of the reference.
  | light
  // A lift of the compared lap, with how much more it sheds than the light ones that it overlaps.
  | shared(Int)
  // A lift of the compared lap that overlaps none of the reference's.
  | extra
  // One that would be extra, but is how the lap took a corner. Only this kind takes any marks, and
  // just that corner's.
  | own

// `start` and `end` are track positions.
pub data ClassifiedLift {
  lift: Lift,
  start: Size,
  end: Size,
  kind: Kind,
  touches_gap: Bool = false,
}

// A notable lift widens its section's zoom, and is told unless it touches missing samples.
pub fn ClassifiedLift.is_notable(self) -> Bool {
  if @lift.is_brief() { return false }
  match @kind {
    :light | :own => false
    :shared(excess) => excess >= min_notable_excess
    :extra => true
  }
}

// Leaves out the brief lifts, apart from those that end at a corner's return to full throttle.
pub fn counted(reference: Trace, all: [Lift], full_throttles: [Size]) -> List<Lift> {
  claim every lift in result { all.has(lift) }
  claim if are_in_order(all) { are_in_order(result) }
  claim every lift in all { not is_long(lift) or result.has(lift) }
  claim if is_ascending(full_throttles) {
    every lift in all {
      result.has(lift) == (is_long(lift) or covers_one_of(lift, reference, full_throttles))
    }
  }

  all.filter(lift => {
    not lift.is_brief()
      or covers_any(
        reference.position_at(lift.from),
        reference.position_at(lift.to),
        full_throttles,
      )
  })
}

// Returns those of the reference's lifts that are light. Both lists are in track order.
pub fn find_light(reference: Trace, usual: [Lift], apexes: [Size]) -> List<ClassifiedLift> {
  claim every each in result {
    is_placed(each, usual, reference) and each.lift.shed < 20_000_000
  }

  claim if are_in_order(usual) { are_in_track_order(result) }
  claim if are_in_order(usual) and is_ascending(apexes) {
    every lift in usual {
      includes(result, lift) == is_light(lift, reference, usual, apexes)
    }
  }

  var light = List<ClassifiedLift>()
  for index, lift in usual {
    invariant every each in light { is_placed(each, usual[..index], reference) }
    invariant if are_in_order(usual) { are_in_track_order(light) }

    invariant if are_in_order(usual) and is_ascending(apexes) {
      every each in light { is_light(each.lift, reference, usual, apexes) }
        and every i in 0..index {
          not is_light(usual[i], reference, usual, apexes) or includes(light, usual[i])
        }
    }

    if is_light_at(index, reference, usual, apexes) {
      (start, end) = (reference.position_at(lift.from), reference.position_at(lift.to))
      light.push(ClassifiedLift { lift, start, end, kind: :light })
    }
  }

  light
}

fn is_light_at(index: Size, reference: Trace, usual: [Lift], apexes: [Size]) -> Bool {
  require index < usual.size
  claim if result { usual[index].shed < 20_000_000 }
  claim if are_in_order(usual) and is_ascending(apexes) {
    result == is_light(usual[index], reference, usual, apexes)
  }

  (before, lift, after) = (usual.get(index - 1), usual[index], usual.get(index + 1))
  if lift.is_brief() or lift.shed >= light_shed_limit { return false }
  if before is some(other) and lift.from - other.to < min_clearance_ms { return false }
  if after is some(other) and other.from - lift.to < min_clearance_ms { return false }

  // It's the last to begin at or before an apex, if one comes before the next lift does.
  reach = if after is some(other) {
    reference.position_at(other.from) - 1
  } else {
    reference.length()
  }

  not covers_any(reference.position_at(lift.from), reach, apexes)
}

// The positions are in track order.
fn covers_any(start: Int, end: Int, positions: [Size]) -> Bool {
  claim if is_ascending(positions) {
    result == any each in positions { start <= each <= end }
  }

  positions.get(positions.partition_point(each => each < start)) is some(next) and next <= end
}

// Returns the lifts of the lap that cover no apex, and overlap none of the reference's `usual`
// lifts but its `light` ones. Every list but `gaps` is in track order.
pub fn classify(
  reference: Trace,
  usual: [Lift],
  light: [ClassifiedLift],
  aligned: Trace,
  actual: [Lift],
  layout: Layout,
  gaps: [Gap],
) -> List<ClassifiedLift> {
  claim every each in result { is_placed(each, actual, aligned) }
  claim if are_in_track_order(light) {
    every each in result { is_measured_against(each, light) }
  }

  claim if are_in_order(actual) and are_in_track_order(light) {
    every each in result {
      (each.kind is :own) == is_corners_own(each.lift, aligned, actual, light, layout.sections)
    }
  }

  claim if are_in_order(actual) { are_in_track_order(result) }
  claim if are_in_order(actual) {
    every each in result { each.touches_gap == touches_one_of(each.lift, gaps) }
  }

  claim if are_in_order(usual) and are_in_track_order(light) {
    every lift in actual {
      includes(result, lift) == has_kind(lift, aligned, reference, usual, light, layout.apexes())
    }
  }

  apexes = layout.apexes()
  others = without_light(usual, light)
  var found = List<ClassifiedLift>()
  for index, lift in actual {
    invariant every each in found {
      is_placed(each, actual[..index], aligned) and not each.touches_gap
    }

    invariant if are_in_order(actual) { are_in_track_order(found) }
    invariant if are_in_order(usual) and are_in_track_order(light) {
      every each in found {
        has_kind(each.lift, aligned, reference, usual, light, apexes)
      }
        and every i in 0..index {
          not has_kind(actual[i], aligned, reference, usual, light, apexes)
            or includes(found, actual[i])
        }
    }

    (start, end) = (aligned.position_at(lift.from), aligned.position_at(lift.to))
    met = overlapping(light, start, end)

    // A brief one mustn't take a corner's marks where the reference's lift doesn't.
    if lift.is_brief() and met.is_empty() { continue }
    if overlaps_any(reference, others, start, end) or covers_any(start, end, apexes) { continue }
    kind: Kind = if not met.is_empty() {
      :shared(lift.shed - met.sum(each => each.lift.shed))
    } else if leads_into_corner(lift, layout.sections, aligned, actual) {
      :own
    } else {
      :extra
    }

    found.push(ClassifiedLift { lift, start, end, kind })
  }

  is_touched = touching(found.map(each => each.lift), gaps)
  List.filled_by(found.size, i => ClassifiedLift { ..found[i], touches_gap: is_touched[i] })
}

// Whether the lift ends in a corner's section, and is the lap's last before that apex.
fn leads_into_corner(lift: Lift, sections: [Section], aligned: Trace, actual: [Lift]) -> Bool {
  claim if are_in_order(actual) { result == leads_into_one_of(lift, sections, aligned, actual) }

  end = aligned.position_at(lift.to)
  next = actual.get(actual.partition_point(other => other.from <= lift.from))
  next_start = next.map(other => aligned.position_at(other.from))
  sections.any(section => {
    :corner(corner) = section.part else return false
    section.start < end <= corner.apex and (next_start is not some(start) or corner.apex < start)
  })
}

fn without_light(usual: [Lift], light: [ClassifiedLift]) -> List<Lift> {
  claim every lift in usual { includes(light, lift) or result.has(lift) }
  claim every lift in result { usual.has(lift) and not includes(light, lift) }
  claim if are_in_order(usual) { are_in_order(result) }

  left_out = Set.of(light.map(each => each.lift))
  usual.filter(lift => not left_out.has(lift))
}

fn overlaps_any(lap: Trace, all: [Lift], start: Int, end: Int) -> Bool {
  claim if are_in_order(all) {
    result == any lift in all { place(lap, lift.from) < end and start < place(lap, lift.to) }
  }

  next = all.get(all.partition_point(lift => lap.position_at(lift.to) <= start))
  next is some(lift) and lap.position_at(lift.from) < end
}

// Returns whether each lift touches a gap. A failing logger can leave very many gaps, so this goes
// through them just once.
fn touching(all: [Lift], gaps: [Gap]) -> List<Bool> {
  claim result.size == all.size
  claim if are_in_order(all) {
    every i in 0..all.size { result[i] == touches_one_of(all[i], gaps) }
  }

  var found = List.filled(all.size, false)
  for gap in gaps {
    first = all.partition_point(lift => lift.to < gap.from)
    past = all.partition_point(lift => lift.from <= gap.to)
    for i in first..past { found[i] = true }
  }

  found
}

pub fn notable(listed: [ClassifiedLift]) -> List<ClassifiedLift> {
  claim every each in result { listed.has(each) and each.is_notable() }
  claim every each in listed { result.has(each) == each.is_notable() }
  claim if are_in_track_order(listed) { are_in_track_order(result) }

  listed.filter(each => each.is_notable())
}

// Two lifts don't overlap if one ends where the other begins.
fn overlapping(listed: [ClassifiedLift], start: Int, end: Int) -> [ClassifiedLift] {
  claim if are_in_track_order(listed) {
    result == listed.filter(each => each.start < end and start < each.end)
  }

  rest = listed[listed.partition_point(each => each.end <= start)..]
  rest[..rest.partition_point(each => each.start < end)]
}

// Returns those that begin at or after `start`, and before `end`.
pub fn beginning_in(listed: [ClassifiedLift], start: Int, end: Int) -> [ClassifiedLift] {
  claim if are_in_track_order(listed) { result == listed.filter(each => start <= each.start < end) }

  rest = listed[listed.partition_point(each => each.start < start)..]
  rest[..rest.partition_point(each => each.start < end)]
}
