// The two files that `--against` opens: how their speed sensors compare, and why they're refused.
import system { unquoted_line }
import ./flaws
import ./laps { Lap }
import ./recording { SpeedScale }
import ./wording

// As they were given.
pub data Names { a: Text, b: Text }

// With no scale, B's speeds are as they were logged.
pub data Files { names: Names, scale: SpeedScale? }

pub data BadFile { name: Text, reason: LogLine }

pub BadFile is Shown {
  fn text(self) -> LogLine { "{unquoted_line(@name)}: {@reason}" }
}

// Has each file's track length.
pub data OtherTrack { names: Names, a: Size, b: Size }

pub OtherTrack is Shown {
  fn text(self) -> LogLine {
    a = "{@names.a} is {wording.metres(@a)}"
    b = "{@names.b} is {wording.metres(@b)}"
    "these aren't the same track: {unquoted_line(a)} round, and {unquoted_line(b)}"
  }
}

// Returns what puts B's speeds on A's scale, given their laps as they were logged. It's none if
// either has no track length.
pub fn find_scale(a: [Lap], b: [Lap], names: Names) -> SpeedScale? {
  (to, from) = (try laps.track_length(a), try laps.track_length(b))
  if not flaws.is_near_length(from, to) { fail OtherTrack { names, a: to, b: from } }
  SpeedScale { to, from }
}
