// The two files that `--against` opens: how their speed sensors compare, and why they're refused.
import system { unquoted_line }
import ./lap_lengths
import ./laps { Lap }
import ./recording { SpeedScale }
import ./wording

// A scale that's out by less than this share moves no speed in a file by 2 km/h, so it's never
// told.
const max_rounding_error = 0.002

// As they were given.
pub data Names { a: Text, b: Text }

// With no scale, B's speeds are as they were logged.
pub data Files { names: Names, scale: SpeedScale? }

pub data BadFile { name: Text, reason: LogLine }

pub BadFile is Shown {
  fn text(self) -> LogLine { "{unquoted_line(@name)}: {@reason}" }
}

// Has each file's track length.
pub data OtherTrack { names: Names, a: Size, b: Size }

pub OtherTrack is Shown {
  fn text(self) -> LogLine {
    a = "{@names.a} is {wording.metres(@a)}"
    b = "{@names.b} is {wording.metres(@b)}"
    "these aren't the same track: {unquoted_line(a)} round, and {unquoted_line(b)}"
  }
}

// Returns what puts B's speeds on A's scale, given their laps as they were logged. It's none if
// either has no track length.
pub fn find_scale(a: [Lap], b: [Lap], names: Names) -> SpeedScale? {
  claim match track_lengths(a, b) {
    none => succeeds and result is none
    some((own, other)) => if 95 * own <= 100 * other <= 105 * own {
      succeeds and result is some(scale) and scale.to == own and scale.from == other
    } else {
      fails
    }
  }

  (to, from) = try track_lengths(a, b)
  if not lap_lengths.is_near_length(from, to) { fail OtherTrack { names, a: to, b: from } }
  SpeedScale { to, from }
}

// A lap's length has each step rounded to a millimetre. With a fast logger and a steady speed, that
// adds up to enough to pass for a sensor's error, and then the unrounded lengths stand in.
fn track_lengths(a: [Lap], b: [Lap]) -> (Size, Size)? {
  rounded = (try laps.track_length(a), try laps.track_length(b))
  exact = (try laps.unrounded_track_length(a), try laps.unrounded_track_length(b))
  error = F64(rounded.0) / F64(rounded.1) * F64(exact.1) / F64(exact.0) - 1.0
  if error.abs() < max_rounding_error { rounded } else { exact }
}
