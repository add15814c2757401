// Orders a commit's writes so that a power cut leaves all of them or none. FORMAT.md has the steps.

part proofs/journal

import ../block/sectors {
  Sector, Write, after_writes, blank, is_cut_short, original_is_overwritten, writes_join,
}
import ../errors { Error }
import ../fs/bitmap { is_in_use }
import ../fs/chain
import ../fs/layout { Layout, bitmap_start, commit_mark }
import ../fs/view { View }
import ./session { Session }

// Whether the head says that a commit counts, though it may not all be written.
pub spec fn is_decided(real: View) -> Bool { real.at(real.layout.journal_head()) == commit_mark }

spec fn journal_chain(real: View) -> [Int] {
  chain.chain_from(real, real.layout.journal_area().start)
}

// Each target, with the sector that has its staged copy.
spec fn journal_pairs(real: View) -> [(Int, Int)] { chain.listed_in(real, journal_chain(real)) }

spec fn replay(real: View) -> [Write] {
  claim result.size == journal_pairs(real).size
  claim every i, pair in journal_pairs(real) {
    result[i].number == pair.0 and result[i].bytes == real.at(pair.1)
  }

  // The remainder changes nothing, but shows the prover that a target fits in a Write.
  journal_pairs(real).map(pair => Write { number: pair.0 % (1 << 32), bytes: real.at(pair.1) })
}

// What a sector of the volume will hold once a restart has finished.
pub spec fn after_restart(real: View, number: Int) -> Sector {
  if is_decided(real) {
    after_writes(replay(real), number, real.at(number))
  } else {
    real.at(number)
  }
}

// Whether a decided commit has a whole journal, which replaying it won't overwrite.
pub spec fn is_recoverable(real: View) -> Bool {
  (layout, numbers, pairs) = (real.layout, journal_chain(real), journal_pairs(real))
  not is_decided(real)
    or (chain.is_chain(real, layout.journal_area().start, numbers)
      and (every number in numbers {
        chain.count_in(real.at(number)) <= 63 and number != layout.journal_head()
      })
      and (every pair in pairs {
        1 <= pair.0 < layout.sector_count
          and 0 <= pair.1 < layout.disk_size()
          and pair.1 != layout.journal_head()
      })
      and (every pair in pairs {
        every number in numbers { number != pair.0 }
      })
      and every pair in pairs {
        every other in pairs { pair.0 != other.1 }
      })
}

// Whether a restart would leave every sector that this volume uses as this volume has it.
pub spec fn restarts_as(real: View, volume: View) -> Bool {
  is_recoverable(real) and every number in 0..volume.layout.sector_count {
    if is_in_use(volume, number) { after_restart(real, number) == volume.at(number) }
  }
}

// Whether a restart would make the same volume of both.
pub spec fn restart_alike(one: View, other: View) -> Bool {
  is_recoverable(one) and is_recoverable(other) and every number in 0..one.layout.sector_count {
    after_restart(one, number) == after_restart(other, number)
  }
}

// Returns the writes that carry out the draft of `planned`.
pub fn safe_writes(planned: View, session: Session) -> List<Write> fails Error {
  layout = planned.layout
  current = View { layout, disk: planned.disk }

  // Nothing refers to a free sector yet, so it can be written at once.
  var writes = List<Write>(), targets = List<Int>()
  for number, bytes in planned.draft {
    if bitmap.is_used(current, number) {
      targets.push(number)
    } else {
      writes.push(Write { number, bytes })
    }
  }

  if targets.is_empty() { return writes }

  index_size = chain.sectors_for_pairs(targets.size)
  scratch = find_scratch(current, planned, session, index_size + targets.size)
  pairs = List.filled_by(targets.size, i => (targets[i], scratch[index_size + i]))

  for (target, staged) in pairs {
    writes.push(Write { number: staged, bytes: planned.draft[target] })
  }

  writes.append(chain.write_pairs(pairs, scratch[..index_size]))
  writes.push(Write { number: layout.journal_head(), bytes: commit_mark })
  for target in targets {
    writes.push(Write { number: target, bytes: planned.draft[target] })
  }

  writes.push(Write { number: layout.journal_head(), bytes: blank })
  writes
}

// Returns the writes that finish a commit which the power cut short, if there is one.
pub fn recovery_writes(layout: Layout, disk: [Sector]) -> List<Write> fails Error {
  require layout.disk_size() <= disk.size
  spec before = View { layout, disk }

  claim if is_recoverable(before) { succeeds }
  claim if succeeds { result == recovery(before) } else { fails :damaged(_) }

  real = View { layout, disk }
  var writes = List<Write>()
  if not layout.has_unfinished_commit(disk) { return writes }

  pairs = chain.read_pairs(real, chain.follow(real, layout.journal_area().start))
  for done, (target, staged) in pairs {
    invariant writes == replay(real)[..done]

    if not (bitmap_start <= target < layout.sector_count and staged < layout.disk_size()) {
      fail :damaged("its journal leads off the disk")
    }

    writes.push(Write { number: target, bytes: real.sector(staged) })
  }

  writes.push(Write { number: layout.journal_head(), bytes: blank })
  writes
}

pub spec fn recovery(real: View) -> [Write] {
  if is_decided(real) {
    replay(real) + [Write { number: real.layout.journal_head(), bytes: blank }]
  } else {
    []
  }
}

// Returns sectors that nothing needs, before the commit or after it. The journal's own come first,
// since recovery looks for the chain at the first of those.
fn find_scratch(current: View, planned: View, session: Session, count: Int) -> List<Int>
    fails Error {
  area = current.layout.journal_area()
  var scratch = List.filled_by(min(count, area.count()), i => area.start + i)
  if scratch.size == count { return scratch }

  for run in bitmap.free_runs(planned, planned.layout.data_area()) {
    for number in run.start..run.end {
      if bitmap.is_used(current, number) or session.reads_from_disk(number) { continue }

      scratch.push(number)
      if scratch.size == count { return scratch }
    }
  }

  fail :volume_full
}
