// The units that every layer works in.

pub const sector_size = 512

pub type Sector = [u8; sector_size]

pub const blank: Sector = [0; sector_size]

// New contents for some sectors, by their numbers.
pub type Patch = Map<Int, Sector>

// New contents for one sector, for use where the order of writes matters.
pub data Write { number: Int, bytes: Sector }

// The sectors from start up to end, which is left out.
pub data Run { start: Int, end: Int }

pub fn Run.of_one(number: Int) -> Run { Run { start: number, end: number + 1 } }

pub fn Run.count(self) -> Int { @end - @start }

pub spec fn covers(runs: [Run], number: Int) -> Bool {
  any run in runs { run.start <= number < run.end }
}

pub spec fn are_forward(runs: [Run]) -> Bool {
  every run in runs { run.start <= run.end }
}

// Adds a run to a list, and joins it to the last one if they touch.
pub fn add_run(edit runs: List<Run>, run: Run) {
  claim if are_forward(old runs) and run.start <= run.end {
    are_forward(runs) and every number: Int {
      covers(runs, number) == (covers(old runs, number) or run.start <= number < run.end)
    }
  }

  if edit runs.last() is some(last) and last.end == run.start {
    last.end = run.end
  } else if run.count() > 0 {
    runs.push(run)
  }
}

// Returns the parts of some runs that none of the others covers. No two of the others may overlap.
pub fn runs_outside(runs: [Run], others: [Run]) -> List<Run> {
  // Two versions of a long log differ only at the end.
  var shared = 0
  while shared < min(runs.size, others.size) and runs[shared] == others[shared] { shared += 1 }

  covering = others[shared..].sorted_by(run => run.start)
  var outside = List<Run>()
  for run in runs[shared..] {
    var start = run.start
    for other in covering[covering.partition_point(each => each.end <= run.start)..] {
      if other.start >= run.end { break }
      if other.start > start { outside.push(Run { start, end: other.start }) }
      start = other.end
    }

    if start < run.end { outside.push(Run { start, end: run.end }) }
  }

  outside
}

// Returns a sector that begins with these bytes, and has zeros after them.
pub fn padded(bytes: [u8]) -> Sector {
  require bytes.size <= sector_size

  var sector = blank
  sector[..bytes.size].copy_from(bytes)
  sector
}

// What a sector holds after some writes, if it held `original` before them.
pub spec fn after_writes(writes: [Write], number: Int, original: Sector) -> Sector {
  claim if every write in writes { write.number != number } {
    result == original
  } else {
    any write in writes { write.number == number and write.bytes == result }
  }

  last = writes.last() else return original
  if last.number == number {
    last.bytes
  } else {
    after_writes(writes[..writes.size - 1], number, original)
  }
}

// Whether `after` is what's left when only the first `done` writes were finished. The next one may
// have left any bytes at all in its sector.
pub spec fn is_cut_short(before: [Sector], writes: [Write], done: Int, after: [Sector]) -> Bool {
  0 <= done <= writes.size and after.size == before.size and every at in 0..before.size {
    (done < writes.size and at == writes[done].number)
      or after[at] == after_writes(writes[..done], at, before[at])
  }
}

pub proof fn writes_join(first: [Write], second: [Write], at: Int, original: Sector) {
  claim after_writes(first + second, at, original)
    == after_writes(second, at, after_writes(first, at, original))
}

pub proof fn original_is_overwritten(writes: [Write], at: Int, one: Sector, other: Sector) {
  require any write in writes { write.number == at }
  claim after_writes(writes, at, one) == after_writes(writes, at, other)
}
