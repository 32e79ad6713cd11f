// What's said of the two files that `--against` opens.
import system { unquoted_line }

// As they were given.
pub data Names { a: Text, b: Text }

pub data BadFile { name: Text, reason: LogLine }

pub BadFile is Shown {
  fn text(self) -> LogLine { "{unquoted_line(@name)}: {@reason}" }
}
