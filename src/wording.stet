// Puts times, distances and the differences between two laps into a race engineer's words.
import printf
import unicode
import ./alignment { AlignedLine, Stretch }
import ./comparison { Comparison }
import ./lift_kinds { ClassifiedLift }
import ./lifts { km_h }
import ./marks { Marks, Onset }
import ./recording { SpeedScale }

// Smaller differences are within what a logger's rate and a sensor's drift can account for.
const min_distance_mm = 5000
const min_speed_difference = 2 * km_h

pub fn seconds(ms: Int) -> Text {
  sign = if ms < 0 { "-" } else { "" }
  "{sign}{ms.abs() / 1000}.{(ms.abs() % 1000).zero_pad(3)}"
}

// A loss has a plus, as on a timing screen.
pub fn loss(ms: Int) -> Text {
  if ms > 0 { "+{seconds(ms)}" } else { seconds(ms) }
}

pub fn lap_time(ms: Size) -> Text { "{ms / 60_000}:{seconds(ms % 60_000).pad_start(6, '0')}" }

pub fn metres(mm: Size) -> Text { "{(mm + 500) / 1000} m" }

fn speed(millionths: Int) -> Text { "{(millionths + km_h / 2) / km_h} km/h" }

fn line_name(line: AlignedLine) -> Text {
  if line.sector is some(number) { "s{number}" } else { "finish" }
}

pub fn doubt(stretch: Stretch) -> Text {
  place = "from {line_name(stretch.from)} to {line_name(stretch.to)}"
  "The laps differ by {metres(stretch.difference())} {place}, so the sections may be wrong."
}

// Names the two files in this many columns. The longer name gives way first, and the scale last.
pub fn files(a: Str, b: Str, scale: SpeedScale?, columns: Int) -> Text {
  ending = if scale is some(found) { ", speeds scaled by {factor(found)}" } else { "" }
  room = columns - "A:    B: ".size - ending.size

  // The screen would replace a control character anyway, but only once the name had been measured.
  (first, second) = (printf.replace_control_chars(a), printf.replace_control_chars(b))
  own = unicode.truncate_start(first, max(max(room - unicode.display_width(second), room / 2), 1))
  other = unicode.truncate_start(second, max(room - unicode.display_width(own), 1))
  unicode.truncate_start("A: {own}   B: {other}{ending}", columns)
}

fn factor(scale: SpeedScale) -> Text {
  thousandths = scale.to.mul_div(1000, scale.from, :half_up) else panic("a scale is about 1")
  "{thousandths / 1000}.{(thousandths % 1000).zero_pad(3)}"
}

// Says what the lap did differently from the reference in this section.
pub fn how(both: Comparison, section: Size) -> Text {
  told = both.notable_lifts_in(section).filter(each => not each.touches_gap).map(lift_words)
  corner = both.marks[section] else return told.join(", ")
  lap = corner.lap else return "samples are missing here"
  found = differences(corner.reference, lap) + told
  if found.is_empty() { "much the same" } else { found.join(", ") }
}

fn lift_words(told: ClassifiedLift) -> Text {
  place = metres(told.start)
  if told.kind is :shared(excess) { return "slowed {speed(excess)} more at {place}" }

  "{if told.lift.is_braked { "braked" } else { "lifted" }} at {place}"
}

fn differences(reference: Marks, lap: Marks) -> List<Text> {
  [
    braking_difference(reference.braking, lap.braking),
    speed_difference(lap.lowest_speed - reference.lowest_speed),
    throttle_difference(reference.full_throttle, lap.full_throttle),
  ].filter_map(difference => difference)
}

fn braking_difference(reference: Onset, lap: Onset) -> Text? {
  match (reference, lap) {
    (:at(usual), :at(actual)) => "braked {try shift(actual - usual)}"
    (:absent, :absent) | (:already, :already) => none
    (:absent, _) => "extra braking"
    (_, :absent) => "no braking"
    (:at(_), :already) => "braked earlier"
    (:already, :at(_)) => "braked later"
  }
}

fn speed_difference(faster_by: F64) -> Text? {
  amount =
    (faster_by.abs() * F64(km_h)).round().to_int() else panic("a recording's speeds are bounded")
  if amount < min_speed_difference { return none }
  "{speed(amount)} {if faster_by > 0.0 { "faster" } else { "slower" }}"
}

fn throttle_difference(reference: Onset, lap: Onset) -> Text? {
  match (reference, lap) {
    (:at(usual), :at(actual)) => "throttle {try shift(actual - usual)}"
    (:absent, :absent) | (:already, :already) => none
    (_, :absent) => "no full throttle"
    (_, :already) => "no lift"
    (:absent, :at(_)) => "reached full throttle"
    (:already, :at(_)) => "lifted"
  }
}

fn shift(later_by: Int) -> Text? {
  if later_by.abs() < min_distance_mm { return none }
  "{metres(later_by.abs())} {if later_by > 0 { "later" } else { "earlier" }}"
}
