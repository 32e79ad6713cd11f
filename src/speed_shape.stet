// Finds where a run of speeds rises and falls. Speeds are in km/h, and each place is an index.

// On a long straight the speed levels off, so anything this near the top speed counts as the top.
const top_speed_margin = 2.0

// It has no `next_peak` if the speeds run out before they've risen again.
pub data Fall { peak: Size, bottom: Size, next_peak: Size? }

// The speed has only turned, down or up, once it has changed by an amount that `is_enough`.
pub fn find_falls(speeds: [F64], is_enough: fn(F64) -> Bool) -> List<Fall> {
  // These are the peaks and the bottoms in turn, and `extreme` is the next one so far.
  var turns = List<Size>(), extreme = 0
  for index, speed in speeds {
    is_falling = turns.size % 2 == 1
    turned_by = if is_falling { speed - speeds[extreme] } else { speeds[extreme] - speed }
    if turned_by < 0.0 {
      extreme = index
    } else if is_enough(turned_by) {
      turns.push(extreme)
      extreme = index
    }
  }

  turns.push(extreme)
  List.filled_by(turns.size / 2, i => Fall {
    peak: turns[2 * i],
    bottom: turns[2 * i + 1],
    next_peak: turns.get(2 * i + 2),
  })
}

// Returns the last index in `first..=last` at which the speed is about its highest there.
pub fn end_of_top_speed(speeds: [F64], first: Size, last: Size) -> Size {
  part = speeds[first..=last]
  top = part.max_by(speed => speed) else panic("the range isn't empty")
  first
    + (part.find_last_where(speed => speed >= top - top_speed_margin) else panic("top is there"))
}
