// Where a file's bytes lie, and how to read, write and resize them.

import ../block/sectors { Run, add_run, covers, padded, runs_outside, sector_size }
import ../errors { Error }
import ./bitmap { Pool, is_in_use }
import ./chain
import ./view { View }

// What a folder's entry says of a file. Any runs after the first are in a chain of pairs.
pub data Location {
  size: Size = 0,
  first: Run = Run { start: 0, end: 0 },
  more: Int = chain.no_link,
}

// All of a file's runs in order, and the sectors of the chain that lists them.
pub data Extents { size: Size = 0, runs: List<Run> = [], index: List<Int> = [] }

pub fn Extents.load(view: View, location: Location) -> Extents fails Error {
  var file = Extents { size: location.size, index: chain.follow(view, location.more) }
  if location.size > 0 { file.runs.push(location.first) }
  for (start, end) in chain.read_pairs(view, file.index) { file.runs.push(Run { start, end }) }

  // This comes first, since it limits how many bits a damaged file can have checked.
  count = file.runs.sum(run => max(run.count(), 0))
  if count != file.sector_count() or count > view.layout.sector_count {
    fail :damaged("a file's size doesn't match its sectors")
  }

  for run in file.owned() { bitmap.check_allocated(view, run) }
  file
}

// Writes the chain, and returns what the file's entry should say.
pub fn Extents.store(self, edit view: View) -> Location {
  claim view.has_base_of(old view)
  claim every number: Int {
    @index.has(number) or view.at(number) == (old view).at(number)
  }

  first = @runs.first() else return Location {}
  for write in chain.write_pairs(@runs[1..].map(run => (run.start, run.end)), @index) {
    view.draft[write.number] = write.bytes
  }

  Location { size: @size, first, more: @index.first() else chain.no_link }
}

pub fn Extents.sector_count(self) -> Int { @size.ceil_div(sector_size) }

pub fn Extents.index_needed(self) -> Int { chain.sectors_for_pairs(max(@runs.size - 1, 0)) }

pub spec fn Extents.owns(self, number: Int) -> Bool { covers(@runs, number) or @index.has(number) }

// Returns every sector that the file takes up.
pub fn Extents.owned(self) -> List<Run> {
  claim every number: Int { covers(result, number) == @owns(number) }

  @runs + @index.map(Run.of_one)
}

// Returns the sectors that this file takes up and the other doesn't.
pub fn Extents.outside(self, other: Extents) -> List<Run> {
  if @runs == other.runs and @index == other.index { return [] }
  runs_outside(@owned(), other.owned())
}

pub fn Extents.release(self, edit view: View) {
  claim bitmap.only_frees(old view, view)
  claim every number in view.layout.root() + 1..view.layout.sector_count {
    is_in_use(view, number) == (is_in_use(old view, number) and not @owns(number))
  }

  runs = @owned()
  for done, run in runs {
    invariant every number in view.layout.root() + 1..view.layout.sector_count {
      is_in_use(view, number) == (is_in_use(old view, number) and not covers(runs[..done], number))
    }

    if run.end > view.layout.sector_count { panic("a file's runs were checked when it was loaded") }
    bitmap.mark(edit view, run, :free)
  }
}

pub fn Extents.contents(self, view: View) -> List<u8> {
  var bytes = List<u8>()
  bytes.reserve_exact(@sector_count() * sector_size)
  for run in @runs {
    for number in run.start..run.end { bytes.extend(view.sector(number)) }
  }

  bytes.truncate(@size)
  bytes
}

// Compares two files a sector at a time, since either may be too long to load.
pub fn Extents.has_contents_of(self, view: View, other: Extents, other_view: View) -> Bool {
  if @size != other.size { return false }

  var unread = other.runs.reversed(), left = @size
  for run in @runs {
    for number in run.start..run.end {
      twin = unread.pop() else panic("files of one size have as many sectors")
      if twin.count() > 1 { unread.push(Run { ..twin, start: twin.start + 1 }) }

      size = min(left, sector_size)
      if view.sector(number)[..size] != other_view.sector(twin.start)[..size] { return false }
      left -= size
    }
  }

  true
}

// Replaces everything from the offset on. It writes in place, so that the sectors which stay the
// same take no room in an overlay. For the same reason, a file that grows takes back what it can of
// one of its earlier versions. The rest comes from the pool.
pub fn Extents.replace_from(
  edit self,
  edit view: View,
  offset: Int,
  bytes: [u8],
  pool: Pool = :any_free,
  earlier: [Extents] = [],
) fails Error {
  require 0 <= offset <= @size

  first_new = @sector_count()
  added = bytes[min(first_new * sector_size - offset, bytes.size)..]
  choices = earlier.map(version => version.remains(view, first_new, added))
  remains = choices.max_by(each => each.sectors.size) else Remains {}
  @resize(edit view, offset + bytes.size, pool, remains)

  var skipped = offset / sector_size, head_size = offset % sector_size, rest = bytes
  for run in @runs {
    for number in run.start + skipped..run.end {
      piece = rest.first_items(sector_size - head_size)
      var sector = padded(view.sector(number)[..head_size])
      sector[head_size..head_size + piece.size].copy_from(piece)
      view.draft[number] = sector
      rest = rest[piece.size..]
      head_size = 0
    }

    skipped -= min(skipped, run.count())
  }
}

// What a file can take back of an earlier version: some sectors of data, each as its position in
// the file and its number, and the chain.
data Remains { sectors: List<(Int, Int)> = [], index: List<Int> = [] }

// Finds this version's sectors that are free and already hold their part of `bytes`, which are to
// fill a file's sectors from position `first` on.
fn Extents.remains(self, view: View, first: Int, bytes: [u8]) -> Remains {
  var sectors = List<(Int, Int)>(), passed = 0
  end = first + bytes.size.ceil_div(sector_size)
  for run in @runs {
    for position in max(first, passed)..min(end, passed + run.count()) {
      number = run.start + position - passed
      piece = bytes.chunk_up_to(position - first, sector_size)
      if not bitmap.is_used(view, number) and view.sector(number).starts_with(piece) {
        sectors.push((position, number))
      }
    }

    passed += run.count()
  }

  if sectors.is_empty() { Remains {} } else { Remains { sectors, index: @index } }
}

fn Extents.resize(edit self, edit view: View, size: Size, pool: Pool, remains: Remains)
    fails Error {
  count = size.ceil_div(sector_size)
  if count >= @sector_count() {
    @grow_to(edit view, count, pool, remains)
  } else {
    @release_last(edit view, @sector_count() - count)
  }

  @size = size
  needed = @index_needed()
  while @index.size < needed {
    @index.push(bitmap.allocate_one(edit view, pool, wanted: remains.index.get(@index.size)))
  }

  for number in @index.split_off(needed) { bitmap.mark(edit view, Run.of_one(number), :free) }
}

fn Extents.grow_to(edit self, edit view: View, count: Int, pool: Pool, remains: Remains)
    fails Error {
  // These are taken first, or the pool might give one out for a gap between them.
  for (_, number) in remains.sectors { bitmap.mark(edit view, Run.of_one(number), :used) }

  var filled = @sector_count()
  for (position, number) in remains.sectors {
    @allocate_last(edit view, position - filled, pool)
    add_run(edit @runs, Run.of_one(number))
    filled = position + 1
  }

  @allocate_last(edit view, count - filled, pool)
}

fn Extents.allocate_last(edit self, edit view: View, count: Int, pool: Pool) fails Error {
  for run in bitmap.allocate(edit view, count, near: @runs.last()?.end else 0, pool: pool) {
    add_run(edit @runs, run)
  }
}

fn Extents.release_last(edit self, edit view: View, count: Int) {
  var left = count
  while left > 0 {
    run = @runs.remove(@runs.size - 1)
    cut = max(run.start, run.end - left)
    add_run(edit @runs, Run { start: run.start, end: cut })
    bitmap.mark(edit view, Run { start: cut, end: run.end }, :free)
    left -= run.end - cut
  }
}
