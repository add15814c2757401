// Orders a commit's writes so that a power cut leaves all of them or none. FORMAT.md has the steps.

part proofs/journal

import ../block/sectors {
  Sector, Write, after_writes, blank, is_cut_short, original_is_overwritten, writes_join,
}
import ../errors { Error }
import ../fs/bitmap { is_in_use }
import ../fs/chain
import ../fs/layout { Layout, bitmap_start, commit_mark }
import ../fs/view { View }
import ./session { Session }

// Whether the head says that a commit counts, though it may not all be written.
pub spec fn is_decided(real: View) -> Bool { real.at(real.layout.journal_head()) == commit_mark }

spec fn journal_chain(real: View) -> [Int] {
  chain.chain_from(real, real.layout.journal_area().start)
}

// Each target, with the sector that has its staged copy.
spec fn journal_pairs(real: View) -> [(Int, Int)] { chain.listed_in(real, journal_chain(real)) }

spec fn replay(real: View) -> [Write] {
  claim result.size == journal_pairs(real).size
  claim every i, pair in journal_pairs(real) {
    result[i].number == pair.0 and result[i].bytes == real.at(pair.1)
  }

  // The remainder changes nothing, but shows the prover that a target fits in a Write.
  journal_pairs(real).map(pair => Write { number: pair.0 % (1 << 32), bytes: real.at(pair.1) })
}

// What a sector of the volume will hold once a restart has finished.
pub spec fn after_restart(real: View, number: Int) -> Sector {
  if is_decided(real) {
    after_writes(replay(real), number, real.at(number))
  } else {
    real.at(number)
  }
}

// Whether a decided commit has a whole journal, which replaying it won't overwrite.
pub spec fn is_recoverable(real: View) -> Bool {
  (layout, numbers, pairs) = (real.layout, journal_chain(real), journal_pairs(real))
  not is_decided(real)
    or (chain.is_chain(real, layout.journal_area().start, numbers)
      and (every number in numbers {
        chain.count_in(real.at(number)) <= 63 and number != layout.journal_head()
      })
      and (every pair in pairs {
        1 <= pair.0 < layout.sector_count
          and 0 <= pair.1 < layout.disk_size()
          and pair.1 != layout.journal_head()
      })
      and (every pair in pairs {
        every number in numbers { number != pair.0 }
      })
      and every pair in pairs {
        every other in pairs { pair.0 != other.1 }
      })
}

// Whether a restart would leave every sector that this volume uses as this volume has it.
pub spec fn restarts_as(real: View, volume: View) -> Bool {
  is_recoverable(real) and every number in 0..volume.layout.sector_count {
    if is_in_use(volume, number) { after_restart(real, number) == volume.at(number) }
  }
}

// Whether a restart would make the same volume of both.
spec fn restart_alike(one: View, other: View) -> Bool {
  is_recoverable(one) and is_recoverable(other) and every number in 0..one.layout.sector_count {
    after_restart(one, number) == after_restart(other, number)
  }
}

// Whether a restart, finished or not, has changed only what an interrupted commit had left to do.
pub spec fn has_recovered(before: View, after: View) -> Bool {
  (is_decided(before) or after.disk == before.disk)
    and (not is_recoverable(before) or restart_alike(before, after))
}

// The real volume as it is before a planned commit.
pub spec fn unplanned(planned: View) -> View { View { layout: planned.layout, disk: planned.disk } }

// Whether these writes carry out the plan, and wherever they're cut short, a restart finds all of
// it or none.
pub spec fn is_all_or_nothing(planned: View, writes: [Write]) -> Bool {
  every done in 0..=writes.size {
    every left: List<Sector> {
      if is_cut_short(planned.disk, writes, done, left) {
        is_fair_outcome(planned, View { layout: planned.layout, disk: left }, done == writes.size)
      }
    }
  }
}

pub spec fn is_fair_outcome(planned: View, real: View, is_finished: Bool) -> Bool {
  if is_finished {
    restarts_as(real, planned) and not is_decided(real)
  } else {
    restarts_as(real, planned) or restarts_as(real, unplanned(planned))
  }
}

// Whether a commit may borrow this sector, since nothing needs it before the commit or after.
spec fn is_idle(planned: View, number: Int) -> Bool {
  0 < number < planned.layout.disk_size()
    and number != planned.layout.journal_head()
    and not is_in_use(unplanned(planned), number)
    and not is_in_use(planned, number)
}

// Whether a commit has any business writing this sector.
pub spec fn may_write(planned: View, number: Int) -> Bool {
  (planned.draft.has(number) and number > 0)
    or number == planned.layout.journal_head()
    or is_idle(planned, number)
}

// Returns the writes that carry out the draft of `planned`.
pub fn safe_writes(planned: View, session: Session) -> List<Write> fails Error {
  proved require planned.overlay is none, planned.layout.disk_size() <= planned.disk.size
  proved require not is_decided(unplanned(planned))
  claim if succeeds { is_all_or_nothing(planned, result) } else { fails :volume_full }
  claim if succeeds {
    every write in result { may_write(planned, write.number) }
  }

  layout = planned.layout
  var (writes, targets) = split_draft(planned)
  spec fresh = writes
  if targets.is_empty() {
    proof needs_no_journal(planned, fresh)
    return writes
  }

  index_size = chain.sectors_for_pairs(targets.size)
  scratch = find_scratch(planned, session, index_size + targets.size)
  pairs = List.filled_by(targets.size, i => (targets[i], scratch[index_size + i]))

  writes.reserve(2 * targets.size + index_size + 2)
  add_copies(edit writes, planned, targets, scratch[index_size..])
  spec staging = writes[fresh.size..]
  index = chain.write_pairs(pairs, scratch[..index_size])
  spec parts = Parts { fresh, targets, scratch, pairs, staging, index }
  writes.append(index)
  writes.push(Write { number: layout.journal_head(), bytes: commit_mark })
  add_copies(edit writes, planned, targets, targets)
  spec copies = writes[parts.up_to_mark(layout).size..]
  writes.push(Write { number: layout.journal_head(), bytes: blank })
  proof journal_is_safe(planned, parts, copies, writes)
  writes
}

// Returns the writes to free sectors, which can be made at once since nothing refers to them yet,
// and the numbers of the draft's other sectors.
fn split_draft(planned: View) -> (List<Write>, List<Int>) {
  claim splits(planned, result.0, result.1)

  real = planned.real()
  var fresh = List<Write>(), targets = List<Int>()
  for number, bytes in planned.draft {
    if not (bitmap_start <= number < planned.layout.sector_count) {
      panic("a plan changes neither the header nor the journal")
    }

    if bitmap.is_used(real, number) {
      targets.push(number)
    } else {
      fresh.push(Write { number, bytes })
    }
  }

  (fresh, targets)
}

// Adds a write of each source's planned bytes to its destination.
fn add_copies(edit writes: List<Write>, planned: View, sources: [Int], destinations: [Int]) {
  require sources.size == destinations.size
  claim writes.size == old writes.size + sources.size and writes[..old writes.size] == old writes
  claim are_copies(planned, writes[old writes.size..], sources, destinations)

  for i, source in sources {
    writes.push(Write { number: destinations[i], bytes: planned.draft[source] })
  }
}

// Returns the writes that finish a commit which the power cut short, if there is one.
pub fn recovery_writes(layout: Layout, disk: [Sector]) -> List<Write> fails Error {
  require layout.disk_size() <= disk.size
  spec before = View { layout, disk }

  claim if is_recoverable(before) { succeeds }
  claim if succeeds {
    result == recovery(before) and can_be_repeated(before, result)
  } else {
    fails :damaged(_)
  }

  real = View { layout, disk }
  proof recovery_can_be_repeated(layout, disk)
  var writes = List<Write>()
  if not layout.has_unfinished_commit(disk) { return writes }

  pairs = chain.read_pairs(real, chain.follow(real, layout.journal_area().start))
  for done, (target, staged) in pairs {
    invariant writes == replay(real)[..done]

    if not (bitmap_start <= target < layout.sector_count and staged < layout.disk_size()) {
      fail :damaged("its journal leads off the disk")
    }

    writes.push(Write { number: target, bytes: real.sector(staged) })
  }

  writes.push(Write { number: layout.journal_head(), bytes: blank })
  writes
}

// Whether these writes finish a recovery, and wherever they're cut short, the next one can too.
pub spec fn can_be_repeated(real: View, writes: [Write]) -> Bool {
  every done in 0..=writes.size {
    every left: List<Sector> {
      if is_cut_short(real.disk, writes, done, left) {
        has_recovered(real, View { layout: real.layout, disk: left })
          and (done < writes.size or not is_decided(View { layout: real.layout, disk: left }))
      }
    }
  }
}

pub spec fn recovery(real: View) -> [Write] {
  if is_decided(real) {
    replay(real) + [Write { number: real.layout.journal_head(), bytes: blank }]
  } else {
    []
  }
}

// Returns sectors that nothing needs, before the commit or after it. The journal's own come first,
// since recovery looks for the chain at the first of those.
fn find_scratch(planned: View, session: Session, count: Int) -> List<Int> fails Error {
  require count > 0
  claim if succeeds {
    result.size == count and is_scratch(planned, result)
  } else {
    fails :volume_full
  }

  real = planned.real()
  area = real.layout.journal_area()
  var scratch = List.filled_by(min(count, area.count()), i => area.start + i)
  if scratch.size == count { return scratch }

  runs = bitmap.free_runs(planned, planned.layout.data_area())
  for done, run in runs {
    invariant is_scratch(planned, scratch)

    // The runs are in order, so no sector is taken twice.
    invariant every taken in scratch {
      taken >= area.start or every later in done..runs.size { taken < runs[later].start }
    }

    for number in run.start..run.end {
      invariant every taken in scratch { taken >= area.start or taken < number }

      if bitmap.is_used(real, number) or session.reads_from_disk(number) { continue }

      scratch.push(number)
      if scratch.size == count { return scratch }
    }
  }

  fail :volume_full
}
