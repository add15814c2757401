part of journal

// Wherever a recovery is cut short, the next one reaches the same volume.
pub proof fn recovery_can_be_cut(layout: Layout, disk: [Sector], done: Int, left: [Sector]) {
  spec before = View { layout, disk }
  spec after = View { layout, disk: left }

  require layout.disk_size() <= disk.size, is_recoverable(before)
  require is_cut_short(disk, recovery(before), done, left)

  claim restart_alike(before, after)
  claim if done == recovery(before).size { not is_decided(after) }

  head = layout.journal_head()
  if not is_decided(before) {
    prove recovery(before).size == 0
    prove every at in 0..disk.size { left[at] == disk[at] }
    prove left == disk
    return
  }

  (numbers, pairs, copies) = (journal_chain(before), journal_pairs(before), replay(before))
  writes = recovery(before)
  prove copies.size == pairs.size
  prove every i, pair in pairs { copies[i].number == pair.0 }
  prove writes == copies + [Write { number: head, bytes: blank }]
  prove every i, write in writes {
    write.number == if i < pairs.size { pairs[i].0 } else { head }
  }

  // Only the targets and the head are written, and the journal is in neither.
  prove every at in 0..disk.size {
    if at != head and every pair in pairs { pair.0 != at } { left[at] == disk[at] }
  }

  chain.chain_is_kept(before, after, layout.journal_area().start, numbers)
  prove journal_pairs(after) == pairs
  prove every pair in pairs { after.at(pair.1) == before.at(pair.1) }
  prove replay(after) == copies
  prove is_recoverable(after)

  if is_decided(after) {
    prove every at in 0..layout.sector_count {
      after_restart(after, at) == after_restart(before, at)
    } by {
      if any write in copies { write.number == at } {
        original_is_overwritten(copies, at, disk[at], left[at])
      } else {
        prove every i, pair in pairs { copies[i].number == pair.0 }
        prove left[at] == disk[at]
      }
    }

    prove if done == writes.size { left[head] == blank }
  } else {
    prove done >= copies.size
    prove writes[..copies.size] == copies
    prove every at in 0..layout.sector_count { left[at] == after_writes(copies, at, disk[at]) }
  }
}
