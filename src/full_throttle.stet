// Finds the return to full throttle: the start of the first time that it's held, from the lap's
// lowest speed on. That may have begun before the lowest speed.
part of marks

// A shorter stab, such as the blip of a downshift, isn't a return to full throttle.
const full_throttle_hold_ms = 300

fn return_to_full_throttle(search: Search, dip: OwnDip) -> Onset {
  claim is_throttle_point(result, search.trace.points)

  (points, corner) = (search.trace.points, search.site.corner)
  for index in dip.bottom..=max(search.index_at(corner.exit_end), dip.bottom) {
    if holds_full_throttle(points[index..=search.last_index]) {
      first = min(search.index_at(corner.entry), dip.first)
      return onset(points, first, index, is_full_throttle, search.ignored)
    }
  }

  :absent
}

// Whether the throttle is full from the first of these points, for long enough or to the last.
fn holds_full_throttle(points: [Point]) -> Bool {
  for point in points {
    if not is_full_throttle(point) { return false }
    if point.is_sample and point.time - points[0].time >= full_throttle_hold_ms { break }
  }

  true
}
