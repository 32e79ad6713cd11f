// Tells which laps went through the pits.
import ./recording { Millis, PitCrossing, Recording }

pub fn is_pit_lap(session: Recording, start: Millis, end: Millis) -> Bool {
  require start < end
  claim result == visits_pits(session.pit_crossings, start, end)

  // However the pit lines pair up, a lap that crossed one is a pit lap.
  claim every crossing in session.pit_crossings {
    if start <= crossing.time <= end { result }
  }

  crossings = session.pit_crossings
  index = crossings.partition_point(crossing => crossing.time < start)
  if index > 0 and crossings[index - 1].is_entry { return true }
  crossings.get(index) is some(next) and (next.time <= end or not next.is_entry)
}

// Whether the car may have been in the pit lane between `start` and `end`. An entry counts until
// the next pit line, and an exit since the last one, so a line that was missed hides no pit lap.
pub spec fn visits_pits(crossings: [PitCrossing], start: Int, end: Int) -> Bool {
  any i in 0..crossings.size {
    if crossings[i].is_entry {
      crossings[i].time <= end and (i == crossings.size - 1 or start <= crossings[i + 1].time)
    } else {
      start <= crossings[i].time and (i == 0 or crossings[i - 1].time <= end)
    }
  }
}
