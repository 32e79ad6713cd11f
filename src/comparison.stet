// Two laps side by side, section by section.
import ./alignment
import ./baseline { Baseline, ReferenceCorner }
import ./corners
import ./laps { Lap }
import ./lift_kinds { ClassifiedLift }
import ./lifts { Lift }
import ./marks { Marks, Site }
import ./missing_samples { Gap }
import ./recording { Recording, Sample }
import ./sections { Layout, Section }
import ./trace { Point, Trace, are_same_points, follows_samples }

part rules

// The milliseconds that each lap took over one section.
pub data Timing { reference: Int, lap: Int }

// A gain is a negative loss.
pub fn Timing.loss(self) -> Int { @lap - @reference }

// How each lap took a corner. The lap has no marks if it's missing samples there.
pub data CornerMarks { reference: Marks, lap: Marks? }

pub type Comparison {
  pub readonly reference: Lap,
  pub readonly lap: Lap,
  // The lap's trace, on the reference's track positions.
  pub readonly aligned: Trace,
  pub readonly layout: Layout,
  // One for each of the layout's sections.
  pub readonly timings: List<Timing>,
  // One for each section too, which is none if that isn't a corner.
  pub readonly marks: List<CornerMarks?>,
  // The lap's extra lifts, and the shared ones that slowed it more, in track order.
  notable_lifts: List<ClassifiedLift>,
  usual: ProofOnly<Baseline>,
}
  // A lap through the pits, or with missing samples, is never the reference.
  claim not @reference.is_pit_lap and @reference.gaps.is_empty() and @reference.is_one_circuit
  claim @aligned.duration() == @lap.time()
  // Both laps are measured between the same boundaries, which cover the whole track.
  claim @layout.length == @reference.trace.length() and @layout.length == @aligned.length()
  claim @layout == corners.find_layout(@reference)
  claim @timings.size == @layout.sections.size and @marks.size == @layout.sections.size
  claim every i in 0..@timings.size {
    is_timed_over(@timings[i], @layout.sections[i], @reference.trace, @aligned)
  }
  // The gains and losses add up to the lap time difference.
  claim @timings.sum(timing => timing.lap - timing.reference) == @lap.time() - @reference.time()
  // At each timing line, the gap is the timed one.
  claim if alignment.are_in_same_order(@reference.splits, @lap.splits) {
    alignment.agrees_with_timing(@aligned, @reference, @lap)
  }
  // Every mark is where its own lap's points show it.
  claim are_same_points(@aligned.points, @lap.trace.points)
  claim every corner in @marks { are_shown(corner, @reference.trace, @aligned) }
  claim every each in @notable_lifts {
    lift_kinds.is_placed(each, @lap.lifts, @aligned) and each.kind is not :own
  }
  // Every "slowed more" is what a lift of the lap sheds, less what the reference's lifts there do.
  claim baseline.are_lifts_of(@usual.light, @reference)
  claim every each in @notable_lifts { lift_kinds.is_measured_against(each, @usual.light) }
  // No lift that the rules would tell is left out, and no other is let in.
  claim baseline.are_counted_of(@usual.lifts, @reference)
  claim baseline.has_just_the_light(@usual.light, @usual.judged_among, @reference, @layout.apexes())
  claim are_just_the_notable(@notable_lifts, @lap, @aligned, @reference, @usual, @layout)

spec fn are_just_the_notable(
  notable: [ClassifiedLift],
  lap: Lap,
  aligned: Trace,
  reference: Lap,
  usual: Baseline,
  layout: Layout,
) -> Bool {
  lift_kinds.are_in_track_order(notable)
    and every each in notable {
      each.touches_gap == lift_kinds.touches_one_of(each.lift, lap.gaps)
    }
    and every lift in lap.lifts {
      lift_kinds.includes(notable, lift)
        == (lift_kinds.has_kind(
          lift,
          aligned,
          reference.trace,
          usual.lifts,
          usual.light,
          layout.apexes(),
        )
          and lift_kinds.is_worth_telling(lift, aligned, usual.light)
          and not lift_kinds.is_corners_own(lift, aligned, lap.lifts, usual.light, layout.sections))
    }
}

spec fn is_timed_over(timing: Timing, section: Section, reference: Trace, lap: Trace) -> Bool {
  timing.reference == reference.time_at(section.end) - reference.time_at(section.start)
    and timing.lap == lap.time_at(section.end) - lap.time_at(section.start)
}

spec fn are_shown(corner: CornerMarks?, reference: Trace, lap: Trace) -> Bool {
  both = corner else return true
  marks.are_shown(both.reference, reference.points)
    and (both.lap is not some(found) or marks.are_shown(found, lap.points))
}

// The sections come from the reference alone, so they stay put while other laps are tried.
pub fn Comparison.new(reference: Lap, lap: Lap) -> Comparison {
  proved require reference.can_be_reference()
  claim identical(result.reference, reference) and identical(result.lap, lap)

  aligned = alignment.align(reference, lap)
  layout = corners.find_layout(reference)
  timings = time_sections(layout, reference.trace, aligned)
  usual = baseline.find(reference, layout)
  classified = lift_kinds.classify(
    reference.trace, usual.lifts, usual.light, aligned, lap.lifts, layout, lap.gaps,
  )
  found = mark_corners(layout, usual.corners, aligned, classified, lap.gaps)
  notable_lifts = lift_kinds.notable(classified)
  prove every each in classified {
    each.is_notable()
      == (lift_kinds.is_worth_telling(each.lift, aligned, usual.light) and each.kind is not :own)
  } by {
    // A lift's kind already says how it compares with the light ones.
    lift_kinds.notable_is_worth_telling(each, lap.lifts, aligned, usual.light)
  }

  Comparison {
    reference,
    lap,
    aligned,
    layout,
    timings,
    marks: found,
    notable_lifts,
    usual: proof_only(usual),
  }
}

fn mark_corners(
  layout: Layout,
  references: [ReferenceCorner?],
  lap: Trace,
  classified: [ClassifiedLift],
  gaps: [Gap],
) -> List<CornerMarks?> {
  claim result.size == layout.sections.size
  claim every i in 0..result.size {
    if result[i] is some(both) {
      references.get(i) is some(some(usual))
        and identical(both.reference, usual.marks)
        and (both.lap is not some(found) or marks.are_shown(found, lap.points))
    }
  }

  var all = List<CornerMarks?>(), last_lowest = 0
  for index in 0..layout.sections.size {
    usual = references[index] else {
      all.push(none)
      continue
    }

    found = marks.find(lap, usual.site, classified, last_lowest)
    last_lowest = found?.lowest_at else 0
    is_sure = found is some(each) and not has_gap(each, usual.site, lap, classified, gaps)
    all.push(CornerMarks { reference: usual.marks, lap: if is_sure { found } else { none } })
  }

  all
}

// A gap could hide the real braking point or lowest speed, anywhere that they were looked for. The
// corner's own lift may begin before its section does.
fn has_gap(
  found: Marks,
  site: Site,
  lap: Trace,
  classified: [ClassifiedLift],
  gaps: [Gap],
) -> Bool {
  start = min(min(site.start, site.own_lift(classified)?.start else site.start), found.lowest_at)
  from = lap.time_at(min(start, found.braking.position() else start))
  to = lap.time_at(max(site.end, found.full_throttle.position() else site.corner.exit_end))
  gaps.any(gap => gap.from <= to and from <= gap.to)
}

// The time at each boundary is rounded, and not each section's time, so no rounding adds up.
fn time_sections(layout: Layout, reference: Trace, lap: Trace) -> List<Timing> {
  require layout.length == reference.length() and layout.length == lap.length()
  claim result.size == layout.sections.size
  claim every i in 0..result.size { is_timed_over(result[i], layout.sections[i], reference, lap) }
  claim result.sum(timing => timing.lap - timing.reference) == lap.duration() - reference.duration()

  var timings = List<Timing>()
  for index, section in layout.sections {
    invariant timings.size == index

    invariant {
      reached = if index == 0 { 0 } else { layout.sections[index - 1].end }
      timings.sum(timing => timing.lap - timing.reference)
        == lap.time_at(reached) - reference.time_at(reached)
    }

    timings.push(Timing {
      reference: reference.time_at(section.end) - reference.time_at(section.start),
      lap: lap.time_at(section.end) - lap.time_at(section.start),
    })
  }

  timings
}

// A lift belongs to the section in which it begins.
pub fn Comparison.notable_lifts_in(self, index: Size) -> [ClassifiedLift] {
  require index < @layout.sections.size
  claim result == @notable_lifts.filter(each => {
    @layout.sections[index].start <= each.start < @layout.sections[index].end
  })

  section = @layout.sections[index]
  lift_kinds.beginning_in(@notable_lifts, section.start, section.end)
}

pub fn Comparison.has_notable_lift(self, index: Size) -> Bool {
  not @notable_lifts_in(index).is_empty()
}

// How many milliseconds the lap is behind the reference at this position.
pub fn Comparison.loss_at(self, position: Size) -> Int {
  require position <= @layout.length
  claim if position == 0 { result == 0 }
  claim if position == @layout.length { result == @total_loss() }

  @aligned.time_at(position) - @reference.trace.time_at(position)
}

pub fn Comparison.total_loss(self) -> Int {
  claim result == @timings.sum(timing => timing.lap - timing.reference)

  @lap.time() - @reference.time()
}

// Returns the index of the section that lost the most time, or the first such section.
pub fn Comparison.worst_section(self) -> Size {
  claim result < @timings.size
  claim every timing in @timings { timing.loss() <= @timings[result].loss() }

  @timings.find_min_by(timing => -timing.loss()) else panic("there's always a section")
}
