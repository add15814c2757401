// The allocation bits, which are read and written 64 at a time.

import ../block/sectors { Run, Sector, add_run, sector_size }
import ../errors { Error }
import ./layout { Layout, bitmap_sector_of, bitmap_start, bits_per_sector }
import ./view { View }

pub type State = free | used

// Where in its sector of the bitmap the word with this sector's bit begins.
fn word_offset(number: Int) -> Int { number % bits_per_sector / 64 * 8 }

fn load_word(view: View, number: Int) -> u64 {
  view.sector(bitmap_sector_of(number)).load_le64(word_offset(number))
}

fn has_bit(word: u64, bit: Int) -> Bool { ((word >> bit) & 1) == 1 }

pub fn is_used(view: View, number: Int) -> Bool { has_bit(load_word(view, number), number % 64) }

// Returns the first sector of the area that's in this state, or the area's end if there's none.
pub fn find(view: View, area: Run, state: State) -> Int {
  var at = area.start
  while at < area.end {
    bits = view.sector(bitmap_sector_of(at))
    end = min((at + 1).round_up(bits_per_sector), area.end)
    while at < end {
      word = bits.load_le64(word_offset(at))
      matches = (if state is :used { word } else { ~word }) >> (at % 64)
      if matches != 0 { return min(at + matches.trailing_zeros(), area.end) }
      at += 64 - at % 64
    }
  }

  area.end
}

// Returns the first free sectors of the area. If there are none, the run is empty and at its end.
pub fn first_free_run(view: View, area: Run) -> Run {
  start = find(view, area, :free)
  Run { start, end: find(view, Run { start, end: area.end }, :used) }
}

pub fn free_runs(view: View, area: Run) -> List<Run> {
  var runs = List<Run>(), rest = area
  while rest.count() > 0 {
    run = first_free_run(view, rest)
    add_run(edit runs, run)
    rest.start = run.end
  }

  runs
}

pub fn mark(edit view: View, run: Run, state: State) {
  var at = run.start
  while at < run.end {
    count = min(64 - at % 64, run.end - at)
    word = with_bits(load_word(view, at), at % 64, count, state)
    view.edit_sector(bitmap_sector_of(at)).store_le64(word_offset(at), word)
    at += count
  }
}

fn with_bits(word: u64, first: Int, count: Int, state: State) -> u64 {
  require 0 <= first < 64, 1 <= count <= 64 - first
  claim every bit in 0..64 {
    has_bit(result, bit)
      == if first <= bit < first + count { state is :used } else { has_bit(word, bit) }
  } by bits

  mask = (u64.max_value() >> (64 - count)) << first
  if state is :used { word | mask } else { word & ~mask }
}

// Takes the first free sectors from `near` on, and then any before it.
pub fn allocate(edit view: View, count: Int, near: Int = 0) -> List<Run> fails Error {
  area = view.layout.data_area()
  var runs = List<Run>(), needed = count
  for from in [max(near, area.start), area.start] {
    var at = from
    while needed > 0 and at < area.end {
      start = find(view, Run { start: at, end: area.end }, :free)
      run = first_free_run(view, Run { start, end: min(start + needed, area.end) })
      mark(edit view, run, :used)
      add_run(edit runs, run)
      needed -= run.count()
      at = run.end
    }
  }

  if needed > 0 { fail :volume_full }
  runs
}

pub fn allocate_one(edit view: View) -> Int fails Error { allocate(edit view, 1)[0].start }

// Tests a run that was read from the volume. Free sectors are refused because the overlay may have
// dropped their bytes.
pub fn check_allocated(view: View, run: Run) fails Error {
  area = view.layout.data_area()
  if not (area.start <= run.start < run.end <= area.end) or find(view, run, :free) < run.end {
    fail :damaged("something refers to unallocated space at sector {run.start}")
  }
}

// Visits each sector of the data area that's freed by a change to the sector with this number.
pub fn each_freed(layout: Layout, number: Int, before: Sector, after: Sector, visit: fn(Int)) {
  if not (bitmap_start <= number < layout.root()) { return }

  area = layout.data_area()
  for offset in 0..sector_size by 8 {
    var cleared = before.load_le64(offset) & ~after.load_le64(offset)
    while cleared != 0 {
      sector = (number - bitmap_start) * bits_per_sector + offset * 8 + cleared.trailing_zeros()
      if area.start <= sector < area.end { visit(sector) }
      cleared &= cleared - 1
    }
  }
}
