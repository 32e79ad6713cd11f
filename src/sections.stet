// A lap's division into sections. All positions are track positions, in millimetres.

pub data Corner {
  number: Size,
  // The previous corner's apex, or the finish line. Braking for this corner starts after it.
  approach: Size,
  // Where the reference starts to slow for the corner. That's the end of its top speed, unless it
  // fades on the straight.
  entry: Size,
  // Where the reference is slowest.
  apex: Size,
  // Where the reference stops gaining speed after the corner.
  exit_end: Size,
}

// A corner's section includes the straight after it, where a poor exit goes on costing time.
pub type Part = start_straight | corner(Corner) | run_to_line

pub data Section { start: Size, end: Size, part: Part }

pub fn Section.name(self) -> Text {
  match @part {
    :start_straight => "Start"
    :corner(corner) => "Turn {corner.number}"
    :run_to_line => "Finish"
  }
}

pub type Layout { pub readonly sections: List<Section>, pub readonly length: Size }
  // The sections cover the lap from line to line, with no gap and no overlap.
  claim @sections.size >= 1 and @sections[0].start == 0
  claim @sections[@sections.size - 1].end == @length
  claim every section in @sections { section.start < section.end <= @length }
  claim every i in 1..@sections.size { @sections[i].start == @sections[i - 1].end }

pub fn Layout.new(length: Size) -> Layout {
  require length > 0

  Layout { sections: [Section { start: 0, end: length, part: :start_straight }], length }
}

// They're in order already, but sorting them spares a proof of that.
pub fn Layout.apexes(self) -> List<Size> {
  claim result.is_sorted()
  claim every apex: Size {
    result.has(apex)
      == any section in @sections { section.part is :corner(corner) and corner.apex == apex }
  }

  @sections
    .filter_map(section => if section.part is :corner(corner) { corner.apex } else { none })
    .sorted()
}

// Gives the rest of the lap, from `start`, to a new section. If that leaves nothing of the last
// section, the new one takes its place.
pub fn Layout.begin(edit self, start: Size, part: Part) {
  require @sections[@sections.size - 1].start <= start < @length

  last = @sections.size - 1
  if start == @sections[last].start {
    @sections[last].part = part
  } else {
    @sections[last].end = start
    @sections.push(Section { start, end: @length, part })
  }
}
