// Which laps and which section are being looked at. This module knows nothing about the screen.
import ./comparison { Comparison }
import ./file_pair { BadFile, Files, Names }
import ./laps { Lap }
import ./recording { Recording }

pub type Unusable = too_few_laps(Size) | no_sound_lap(pit_laps: Size, with_gaps: Size, others: Size)

pub Unusable is Shown {
  fn text(self) -> LogLine {
    match self {
      :too_few_laps(count) => "it takes two whole laps to compare, and this session has {count}"
      :no_sound_lap(pit_laps, with_gaps, others) => "no lap can be the reference: {pit_laps} through the pits, {with_gaps} with missing samples, {others} not one circuit"
    }
  }
}

// The screen copies this for every key, so the large parts are Frozen.
pub type App {
  // With two files, it has A's and then B's.
  pub readonly laps: Frozen<List<Lap>>,
  // This is none if there's just one.
  pub readonly files: Files?,
  pub readonly reference: Size,
  pub readonly compared: Size,
  pub readonly comparison: Frozen<Comparison>,
  pub readonly section: Size,
}
  claim @reference < @laps.size and @compared < @laps.size and @reference != @compared
  claim @laps[@reference].can_be_reference()
  // The comparison is never a stale one.
  claim identical(@comparison.reference, @laps[@reference])
  claim identical(@comparison.lap, @laps[@compared])
  claim @section < @comparison.timings.size

// Compares the second fastest sound lap with the fastest, and selects where it lost the most.
pub fn App.new(take all: List<Lap>) -> App {
  claim succeeds == (all.size >= 2 and all.any(lap => lap.can_be_reference()))
  claim if succeeds {
    every lap in all {
      if lap.can_be_reference() { result.comparison.reference.time() <= lap.time() }
    }
  }

  if all.size < 2 { fail Unusable.too_few_laps(all.size) }
  reference = first_reference(all)
  neighbor = if reference == 0 { 1 } else { reference - 1 }
  compared = laps.fastest_sound_lap(all, excluded: reference) else neighbor
  open(all, none, reference, compared)
}

// Compares A's fastest sound lap, or else its first, with B's fastest. B is judged as it was
// logged, and only then put on A's scale.
pub fn App.against(take a: List<Lap>, take b: Recording, names: Names) -> App {
  require not a.is_empty()
  spec own = old a
  spec session = old b
  spec alone = laps.split(old b, :file_b)
  claim succeeds
    == (alone.any(lap => lap.can_be_reference())
      and file_pair.find_scale(own, alone, names) returns _)

  // Neither file changes the number, time or flaws of the other's laps, and A's don't change at
  // all.
  claim if succeeds {
    result.laps.size == own.size + alone.size
      and identical(result.laps[..own.size], own)
      and every i in 0..alone.size { laps.are_judged_alike(result.laps[own.size + i], alone[i]) }
  }

  // B's laps are what its samples show, on the scale that's told.
  claim if succeeds {
    result.files is some(files)
      and files.scale == file_pair.find_scale(own, alone, names)
      and every i in 0..alone.size {
        if files.scale is some(scale) {
          laps.is_measured_from(result.laps[own.size + i], session.scaled(scale), i)
        } else {
          identical(result.laps[own.size + i], alone[i])
        }
      }
  }

  claim if succeeds {
    result.reference >= own.size and is_as_fast(result.comparison.reference, alone)
  }

  claim if succeeds {
    if own.any(lap => lap.can_be_reference()) {
      result.compared < own.size
        and result.comparison.lap.can_be_reference()
        and is_as_fast(result.comparison.lap, own)
    } else {
      result.compared == 0
    }
  }

  logged = laps.split(b, :file_b)
  best = first_reference(logged) catch e { fail BadFile { name: names.b, reason: "{e}" } }
  scale = file_pair.find_scale(a, logged, names)
  scaled = if scale is some(found) { laps.measure_again(logged, b.scaled(found)) } else { logged }
  (reference, compared) = (a.size + best, laps.fastest_sound_lap(a) else 0)
  open(a + scaled, Files { names, scale }, reference, compared)
}

// Whether none of the sound ones among these laps is faster.
spec fn is_as_fast(best: Lap, all: [Lap]) -> Bool {
  every lap in all { not lap.can_be_reference() or best.time() <= lap.time() }
}

fn first_reference(all: [Lap]) -> Size {
  laps.fastest_sound_lap(all) else fail Unusable.no_sound_lap(
    all.count(lap => lap.flaw() == :pits),
    all.count(lap => lap.flaw() == :missing_samples),
    all.count(lap => lap.flaw() == :not_one_circuit),
  )
}

fn open(take all: List<Lap>, take files: Files?, reference: Size, compared: Size) -> App {
  proved require reference < all.size and compared < all.size and reference != compared
  proved require all[reference].can_be_reference()

  both = Comparison.new(all[reference], all[compared])
  section = both.worst_section()
  App { laps: Frozen.of(all), files, reference, compared, comparison: Frozen.of(both), section }
}

// Fails with the lap's flaw if it has one. If it's the compared lap, the two change places.
pub fn App.set_reference(edit self, index: Size) {
  require index < @laps.size
  claim succeeds == (old @laps)[index].can_be_reference()
  claim if succeeds { @reference == index } else { identical(self, old self) }
  claim identical(@laps, old @laps) and @files == old @files

  if @laps[index].flaw() is some(flaw) { fail flaw }
  if index == @reference { return }
  compared = if index == @compared { @reference } else { @compared }
  both = Comparison.new(@laps[index], @laps[compared])

  // Another reference has other sections.
  section = both.worst_section()
  self = App { ..self, reference: index, compared, comparison: Frozen.of(both), section }
}

pub fn App.compare(edit self, index: Size) {
  require index < @laps.size and index != @reference
  claim @compared == index and @reference == old @reference and @section == old @section
  claim @comparison.layout == old @comparison.layout
  claim identical(@laps, old @laps) and @files == old @files

  both = Comparison.new(@laps[@reference], @laps[index])
  self = App { ..self, compared: index, comparison: Frozen.of(both) }
}

// Goes round the compared lap's own file, past the reference.
pub fn App.compare_next(edit self, is_forward: Bool) {
  claim @reference == old @reference and @comparison.lap.source == old @comparison.lap.source

  step = if is_forward { 1 } else { -1 }
  for count in 1..@laps.size {
    next = (@compared + step * count).floor_mod(@laps.size)
    if next != @reference and @laps[next].source == @comparison.lap.source { return @compare(next) }
  }
}

// Goes round the track, so any index will do.
pub fn App.select(edit self, section: Int) {
  @section = section.floor_mod(@comparison.timings.size)
}
