// Orders a commit's writes so that a power cut leaves all of them or none. FORMAT.md has the steps.

import ../block/sectors { Write, blank }
import ../errors { Error }
import ../fs/bitmap
import ../fs/chain
import ../fs/layout { bitmap_start, commit_mark }
import ../fs/view { View }
import ./session { Session }

// Returns the writes that carry out the draft of `planned`.
pub fn safe_writes(planned: View, session: Session) -> List<Write> fails Error {
  layout = planned.layout
  current = View { layout, disk: planned.disk }

  // Nothing refers to a free sector yet, so it can be written at once.
  var writes = List<Write>(), targets = List<Int>()
  for number, bytes in planned.draft {
    if bitmap.is_used(current, number) {
      targets.push(number)
    } else {
      writes.push(Write { number, bytes })
    }
  }

  if targets.is_empty() { return writes }

  index_size = chain.sectors_for_pairs(targets.size)
  scratch = find_scratch(current, planned, session, index_size + targets.size)
  pairs = List.filled_by(targets.size, i => (targets[i], scratch[index_size + i]))

  for (target, staged) in pairs {
    writes.push(Write { number: staged, bytes: planned.draft[target] })
  }

  writes.append(chain.write_pairs(pairs, scratch[..index_size]))
  writes.push(Write { number: layout.journal_head(), bytes: commit_mark })
  for target in targets {
    writes.push(Write { number: target, bytes: planned.draft[target] })
  }

  writes.push(Write { number: layout.journal_head(), bytes: blank })
  writes
}

// Returns the writes that finish a commit which the power cut short, if there is one.
pub fn recovery_writes(real: View) -> List<Write> fails Error {
  layout = real.layout
  var writes = List<Write>()
  if not layout.has_unfinished_commit(real.disk) { return writes }

  for (target, staged) in chain.read_pairs(real, chain.follow(real, layout.journal_area().start)) {
    if not (bitmap_start <= target < layout.sector_count and staged < layout.disk_size()) {
      fail :damaged("its journal leads off the disk")
    }

    writes.push(Write { number: target, bytes: real.sector(staged) })
  }

  writes.push(Write { number: layout.journal_head(), bytes: blank })
  writes
}

// Returns sectors that nothing needs, before the commit or after it. The journal's own come first,
// since recovery looks for the chain at the first of those.
fn find_scratch(current: View, planned: View, session: Session, count: Int) -> List<Int>
    fails Error {
  area = current.layout.journal_area()
  var scratch = List.filled_by(min(count, area.count()), i => area.start + i)
  if scratch.size == count { return scratch }

  for run in bitmap.free_runs(planned, planned.layout.data_area()) {
    for number in run.start..run.end {
      if bitmap.is_used(current, number) or session.reads_from_disk(number) { continue }

      scratch.push(number)
      if scratch.size == count { return scratch }
    }
  }

  fail :volume_full
}
