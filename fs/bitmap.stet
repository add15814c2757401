// The allocation bits, which are read and written 64 at a time.

import ../block/sectors { Run, Sector, add_run, sector_size }
import ../errors { Error }
import ./layout { Layout, bitmap_sector_of, bitmap_start, bits_per_sector }
import ./view { View }

pub type State = free | used

// The sectors that an allocation chooses from.
pub type Pool =
  | any_free
  // Those that are also free on the disk, whatever the overlay and the draft say.
  | free_on_disk

// Whether a sector's bit is set, read from one byte as FORMAT.md describes it.
pub spec fn is_marked(view: View, number: Int) -> Bool {
  number >= 0 and is_set(view.at(1 + number / 4096), number % 4096)
}

// Whether a sector is part of the volume's files or bookkeeping. The header, the bitmap and the
// root always are, whatever their bits say.
pub spec fn is_in_use(view: View, number: Int) -> Bool {
  0 <= number < view.layout.sector_count
    and (number <= view.layout.root() or is_marked(view, number))
}

pub spec fn is_set(bits: Sector, position: Int) -> Bool {
  0 <= position < 4096 and ((bits[position / 8] >> (position % 8)) & 1) == 1
}

// Where in its sector of the bitmap the word with this sector's bit begins.
fn word_offset(number: Int) -> Int { number % bits_per_sector / 64 * 8 }

fn load_word(view: View, number: Int) -> u64 {
  view.sector(bitmap_sector_of(number)).load_le64(word_offset(number))
}

fn has_bit(word: u64, bit: Int) -> Bool { ((word >> bit) & 1) == 1 }

pub fn is_used(view: View, number: Int) -> Bool {
  require number >= 0
  claim result == is_in_use(view, number)

  area = view.layout.data_area()
  if not (area.start <= number < area.end) { return number < area.start }

  proof word_has_bits(view.at(bitmap_sector_of(number)), word_offset(number))
  has_bit(load_word(view, number), number % 64)
}

// Returns the first sector of the area that's in this state, or the area's end if there's none.
pub fn find(view: View, area: Run, state: State) -> Int {
  require area.start >= 0
  claim min(area.start, area.end) <= result <= area.end
  claim every number in area.start..result { is_marked(view, number) != (state is :used) }
  claim result == area.end or is_marked(view, result) == (state is :used)

  var at = area.start
  while at < area.end {
    invariant at >= area.start

    bits = view.sector(bitmap_sector_of(at))
    end = min((at + 1).round_up(bits_per_sector), area.end)
    spec zone = at / 4096
    while at < end {
      invariant at >= area.start and at >= zone * 4096
      invariant every number in area.start..at { is_marked(view, number) != (state is :used) }

      word = bits.load_le64(word_offset(at))
      proof word_has_bits(bits, word_offset(at))
      skipped = distance_to(word, at % 64, state)
      if skipped < 64 - at % 64 { return min(at + skipped, area.end) }
      at += 64 - at % 64
    }
  }

  area.end
}

// Returns how many bits from this one on aren't in the state. If none is in it, that's 64.
inline fn distance_to(word: u64, first: Int, state: State) -> Int {
  require 0 <= first < 64
  claim result >= 0
  claim every bit in 0..64 {
    if first <= bit <= first + result {
      (has_bit(word, bit) == (state is :used)) == (bit == first + result)
    }
  } by bits

  ((if state is :used { word } else { ~word }) >> first).trailing_zeros()
}

// Returns the first free sectors of the area. If there are none, the run is empty and at its end.
pub fn first_free_run(view: View, area: Run) -> Run {
  claim min(area.start, area.end) <= result.start <= result.end <= area.end
  claim every number in area.start..result.end {
    is_marked(view, number) == (number < result.start)
  }

  claim result.end == area.end or (result.start < result.end and is_marked(view, result.end))

  start = find(view, area, :free)
  Run { start, end: find(view, Run { start, end: area.end }, :used) }
}

pub fn free_runs(view: View, area: Run) -> List<Run> {
  claim are_free_and_in_order(view, area, result)

  var runs = List<Run>(), rest = area
  while rest.count() > 0 {
    invariant rest.end == area.end and area.start <= rest.start
    invariant are_free_and_in_order(view, Run { start: area.start, end: rest.start }, runs)

    run = first_free_run(view, rest)
    add_run(edit runs, run)
    rest.start = run.end
  }

  runs
}

pub spec fn are_free_and_in_order(view: View, area: Run, runs: [Run]) -> Bool {
  (every run in runs { area.start <= run.start <= run.end <= area.end })
    and (every run in runs {
      every number in run.start..run.end { not is_marked(view, number) }
    })
    and every j in 0..runs.size {
      every i in 0..j { runs[i].end <= runs[j].start }
    }
}

pub fn mark(edit view: View, run: Run, state: State) {
  require run.start >= 0
  claim has_marked(old view, view, run, state)

  var at = run.start
  while at < run.end {
    invariant at >= run.start and (at <= run.end or at == run.start)
    invariant has_marked(old view, view, Run { start: run.start, end: at }, state)

    count = min(64 - at % 64, run.end - at)
    spec before = view
    mark_in_word(edit view.edit_sector(bitmap_sector_of(at)), at % bits_per_sector, count, state)
    prove has_marked(before, view, Run { start: at, end: at + count }, state)
    at += count
  }
}

// Whether every sector that's in use was before too, with the same bytes unless it's the bitmap's.
pub spec fn only_frees(before: View, after: View) -> Bool {
  after.has_base_of(before) and every number in before.layout.root()..before.layout.sector_count {
    if is_in_use(after, number) {
      is_in_use(before, number) and after.at(number) == before.at(number)
    }
  }
}

// Whether all that has changed is the run's bits, which are now in this state.
pub spec fn has_marked(before: View, after: View, run: Run, state: State) -> Bool {
  after.has_base_of(before)
    and (every number: Int {
      is_marked(after, number)
        == if run.start <= number < run.end { state is :used } else { is_marked(before, number) }
    })
    and every number: Int {
      (run.start < run.end and 1 + run.start / 4096 <= number <= 1 + (run.end - 1) / 4096)
        or after.draft.get(number) == before.draft.get(number)
    }
}

inline fn mark_in_word(edit bits: Sector, first: Int, count: Int, state: State) {
  require 0 <= first < bits_per_sector, 1 <= count <= 64 - first % 64
  claim every position in 0..4096 {
    is_set(bits, position)
      == if first <= position < first + count { state is :used } else { is_set(old bits, position) }
  }

  offset = word_offset(first)
  proof word_has_bits(bits, offset)
  word = with_bits(bits.load_le64(offset), first % 64, count, state)
  bits.store_le64(offset, word)
}

fn with_bits(word: u64, first: Int, count: Int, state: State) -> u64 {
  require 0 <= first < 64, 1 <= count <= 64 - first
  claim every bit in 0..64 {
    has_bit(result, bit)
      == if first <= bit < first + count { state is :used } else { has_bit(word, bit) }
  } by bits

  mask = (u64.max_value() >> (64 - count)) << first
  if state is :used { word | mask } else { word & ~mask }
}

// Returns the pool's first sectors in the area, up to `most`. If there are none, the run is empty
// and at the area's end.
fn first_run_of(view: View, pool: Pool, area: Run, most: Int) -> Run {
  require most > 0
  claim every number in area.start..result.end {
    is_in_pool(view, pool, number) == (number >= result.start)
  }

  claim result.start < result.end or result == Run { start: area.end, end: area.end }

  real = view.real()
  var start = find(view, area, :free)
  while pool is :free_on_disk {
    next = find(real, Run { start, end: area.end }, :free)
    if next == start { break }
    start = find(view, Run { start: next, end: area.end }, :free)
  }

  run = first_free_run(view, Run { start, end: min(start + most, area.end) })
  if pool is :free_on_disk { first_free_run(real, run) } else { run }
}

spec fn is_in_pool(view: View, pool: Pool, number: Int) -> Bool {
  not is_marked(view, number)
    and (pool is :any_free or not is_marked(View { layout: view.layout, disk: view.disk }, number))
}

// Takes the pool's first sectors from `near` on, and then any before it.
pub fn allocate(edit view: View, count: Int, near: Int = 0, pool: Pool = :any_free) -> List<Run>
    fails Error {
  area = view.layout.data_area()
  var runs = List<Run>(), needed = count
  for from in [max(near, area.start), area.start] {
    var at = from
    while needed > 0 and at < area.end {
      run = first_run_of(view, pool, Run { start: at, end: area.end }, needed)
      mark(edit view, run, :used)
      add_run(edit runs, run)
      needed -= run.count()
      at = run.end
    }
  }

  if needed > 0 { fail :volume_full }
  runs
}

// Takes the pool's first sector. But :free_on_disk would stop a thing from going back where it was,
// so there the wanted sector comes first, if it's free in the view.
pub fn allocate_one(edit view: View, pool: Pool = :any_free, wanted: Int? = none) -> Int
    fails Error {
  if pool is :free_on_disk and wanted is some(number) and not is_used(view, number) {
    mark(edit view, Run.of_one(number), :used)
    return number
  }

  allocate(edit view, 1, pool: pool)[0].start
}

// Tests a run that was read from the volume. Free sectors are refused because the overlay may have
// dropped their bytes.
pub fn check_allocated(view: View, run: Run) fails Error {
  claim succeeds
    == (view.layout.root() < run.start < run.end
      and every number in run.start..run.end { is_in_use(view, number) })

  area = view.layout.data_area()
  if not (area.start <= run.start < run.end <= area.end) or find(view, run, :free) < run.end {
    fail :damaged("something refers to unallocated space at sector {run.start}")
  }
}

// Returns the sectors of the data area that are freed by a change to the sector with this number.
pub fn freed_by(layout: Layout, number: Int, before: Sector, after: Sector) -> List<Int> {
  claim every sector: Int {
    result.has(sector) == frees(layout, number, before, after, sector)
  }

  var freed = List<Int>()
  if not (bitmap_start <= number < layout.root()) { return freed }

  area = layout.data_area()
  for word in 0..sector_size / 8 {
    first = (number - bitmap_start) * bits_per_sector + word * 64
    var cleared = cleared_bits(before, after, word)
    while cleared != 0 {
      invariant every bit in 0..64 {
        if has_bit(cleared, bit) {
          is_set(before, word * 64 + bit) and not is_set(after, word * 64 + bit)
        }
      }

      invariant every sector: Int {
        freed.has(sector)
          == (frees(layout, number, before, after, sector)
            and (sector < first or (sector < first + 64 and not has_bit(cleared, sector - first))))
      }

      sector = first + take_lowest_bit(edit cleared)
      if area.start <= sector < area.end { freed.push(sector) }
    }
  }

  freed
}

pub spec fn frees(layout: Layout, number: Int, before: Sector, after: Sector, sector: Int) -> Bool {
  layout.root() < sector < layout.sector_count
    and number == 1 + sector / 4096
    and is_set(before, sector % 4096)
    and not is_set(after, sector % 4096)
}

inline fn cleared_bits(before: Sector, after: Sector, word: Int) -> u64 {
  require 0 <= word < 64
  claim every bit in 0..64 {
    has_bit(result, bit) == (is_set(before, word * 64 + bit) and not is_set(after, word * 64 + bit))
  }

  (was, now) = (before.load_le64(word * 8), after.load_le64(word * 8))
  proof word_has_bits(before, word * 8)
  proof word_has_bits(after, word * 8)
  prove every bit in 0..64 {
    has_bit(was & ~now, bit) == (has_bit(was, bit) and not has_bit(now, bit))
  } by bits

  was & ~now
}

inline fn take_lowest_bit(edit word: u64) -> Int {
  require word != 0
  claim 0 <= result < 64 and has_bit(old word, result) by bits
  claim every bit in 0..64 {
    has_bit(word, bit) == (has_bit(old word, bit) and bit != result)
  } by bits

  lowest = word.trailing_zeros()
  word &= word - 1
  lowest
}

proof fn word_has_bits(bits: Sector, offset: Int) {
  require 0 <= offset <= 504
  claim every position in offset * 8..offset * 8 + 64 {
    has_bit(bits.load_le64(offset), position - offset * 8) == is_set(bits, position)
  }

  word = bits.load_le64(offset)
  loaded_word_has_bytes(bits, offset)
  prove every bit in 0..64 {
    has_bit(word, bit) == (((byte_of(word, bit / 8) >> (bit % 8)) & 1) == 1)
  } by bits
}

pub proof fn bitmap_is_unchanged(before: View, after: View) {
  require after.has_base_of(before),
    every number in 1..before.layout.root() { after.at(number) == before.at(number) }
  claim every number: Int { is_in_use(after, number) == is_in_use(before, number) }
}
