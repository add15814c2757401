part of journal

proof fn recovery_can_be_repeated(layout: Layout, disk: [Sector]) {
  spec real = View { layout, disk }

  require layout.disk_size() <= disk.size

  claim can_be_repeated(real, recovery(real))

  writes = recovery(real)
  prove every done in 0..=writes.size {
    every left: List<Sector> {
      if is_cut_short(disk, writes, done, left) {
        has_recovered(real, View { layout, disk: left })
          and (done < writes.size or not is_decided(View { layout, disk: left }))
      }
    }
  } by {
    if is_recoverable(real) { recovery_can_be_cut(layout, disk, done, left) }
  }
}

// Wherever a recovery is cut short, the next one reaches the same volume.
proof fn recovery_can_be_cut(layout: Layout, disk: [Sector], done: Int, left: [Sector]) {
  spec before = View { layout, disk }
  spec after = View { layout, disk: left }

  require layout.disk_size() <= disk.size, is_recoverable(before)
  require is_cut_short(disk, recovery(before), done, left)

  claim restart_alike(before, after)
  claim if done == recovery(before).size { not is_decided(after) }

  head = layout.journal_head()
  if not is_decided(before) { return }

  (numbers, pairs, copies) = (journal_chain(before), journal_pairs(before), replay(before))
  writes = recovery(before)
  prove writes == copies + [Write { number: head, bytes: blank }]
  prove every i, write in writes {
    write.number == if i < pairs.size { pairs[i].0 } else { head }
  }

  // Only the targets and the head are written, and the journal is in neither.
  prove every at in 0..disk.size {
    if at != head and every pair in pairs { pair.0 != at } { left[at] == disk[at] }
  }

  chain.chain_is_unchanged(before, after, layout.journal_area().start, numbers)
  prove replay(after) == copies

  if is_decided(after) {
    prove every at in 0..layout.sector_count {
      after_restart(after, at) == after_restart(before, at)
    } by {
      if any write in copies { write.number == at } {
        original_is_overwritten(copies, at, disk[at], left[at])
      }
    }
  } else {
    prove done >= copies.size
    prove writes[..copies.size] == copies
    prove every at in 0..layout.sector_count { left[at] == after_writes(copies, at, disk[at]) }
  }
}

spec fn is_fresh(planned: View, write: Write) -> Bool {
  0 < write.number < planned.layout.sector_count
    and planned.draft.get(write.number) == write.bytes
    and not is_in_use(unplanned(planned), write.number)
}

spec fn is_target(planned: View, number: Int) -> Bool {
  number > 0 and planned.draft.has(number) and is_in_use(unplanned(planned), number)
}

spec fn splits(planned: View, fresh: [Write], targets: [Int]) -> Bool {
  (every write in fresh { is_fresh(planned, write) })
    and (every target in targets { is_target(planned, target) })
    and every at, _ in planned.draft {
      targets.has(at) or any write in fresh { write.number == at }
    }
}

spec fn is_scratch(planned: View, numbers: [Int]) -> Bool {
  numbers.get(0) == planned.layout.journal_area().start
    and numbers.all_distinct(number => number)
    and every number in numbers { is_idle(planned, number) }
}

spec fn are_copies(planned: View, writes: [Write], sources: [Int], destinations: [Int]) -> Bool {
  writes.size == sources.size == destinations.size and every i, write in writes {
    write.number == destinations[i] and write.bytes == planned.at(sources[i])
  }
}

// What `safe_writes` works out for the first three steps in FORMAT.md.
spec data Parts {
  fresh: List<Write>,
  targets: List<Int>,
  scratch: List<Int>,
  pairs: List<(Int, Int)>,
  staging: List<Write>,
  index: List<Write>,
}

spec fn Parts.before_mark(self) -> [Write] { @fresh + @staging + @index }

spec fn Parts.up_to_mark(self, layout: Layout) -> [Write] {
  @before_mark() + [Write { number: layout.journal_head(), bytes: commit_mark }]
}

spec fn Parts.are_for(self, planned: View) -> Bool {
  is_real(planned)
    and splits(planned, @fresh, @targets)
    and @targets.size > 0
    and is_scratch(planned, @scratch)
    and @scratch.size == @index.size + @targets.size
    and @pairs.size == @targets.size
    and (every i, pair in @pairs {
      pair.0 == @targets[i] and pair.1 == @scratch[@index.size + i]
    })
    and are_copies(planned, @staging, @targets, @scratch[@index.size..])
    and chain.stores_pairs(@index, @pairs, @scratch[..@index.size])
}

spec fn is_real(planned: View) -> Bool {
  planned.overlay is none
    and planned.layout.disk_size() <= planned.disk.size
    and not is_decided(unplanned(planned))
}

spec fn is_harmless(planned: View, number: Int) -> Bool {
  number != planned.layout.journal_head() and not is_in_use(unplanned(planned), number)
}

proof fn needs_no_journal(planned: View, fresh: [Write]) {
  require is_real(planned), splits(planned, fresh, [])
  claim is_all_or_nothing(planned, fresh)
}

// Until the mark is whole, nothing that the old volume uses has changed.
proof fn cut_before_mark(planned: View, writes: [Write], done: Int, left: [Sector]) {
  spec real = View { layout: planned.layout, disk: left }

  require is_real(planned), is_cut_short(planned.disk, writes, done, left)
  require every i in 0..done { is_harmless(planned, writes[i].number) }
  require done == writes.size
    or is_harmless(planned, writes[done].number)
    or (writes[done].number == planned.layout.journal_head() and not is_decided(real))

  claim restarts_as(real, unplanned(planned)) and not is_decided(real)
}

// What the disk holds when the mark has just been written.
proof fn staged_sectors(planned: View, parts: Parts, staged: [Sector]) {
  spec real = View { layout: planned.layout, disk: staged }

  require parts.are_for(planned), staged.size == planned.disk.size
  require every at in 0..staged.size {
    staged[at] == after_writes(parts.up_to_mark(planned.layout), at, planned.disk[at])
  }

  claim is_decided(real)
  claim chain.has_writes(real, parts.index) and chain.has_writes(real, parts.staging)
  claim every at in 0..planned.layout.sector_count {
    if is_in_use(planned, at) and not parts.targets.has(at) { staged[at] == planned.at(at) }
  }

  head = planned.layout.journal_head()
  prove every write in parts.staging { is_idle(planned, write.number) }
  prove every at in 0..staged.size {
    at == head
      or staged[at] == after_writes(
        parts.index,
        at,
        after_writes(parts.staging, at, after_writes(parts.fresh, at, planned.disk[at])),
      )
  } by {
    writes_join(parts.fresh + parts.staging, parts.index, at, planned.disk[at])
  }
}

// From then on, a restart finds the plan, and the commit's last writes are those of a recovery.
proof fn staged_is_planned(planned: View, parts: Parts, copies: [Write], staged: [Sector]) {
  spec real = View { layout: planned.layout, disk: staged }

  require parts.are_for(planned), staged.size == planned.disk.size
  require every at in 0..staged.size {
    staged[at] == after_writes(parts.up_to_mark(planned.layout), at, planned.disk[at])
  }

  require are_copies(planned, copies, parts.targets, parts.targets)

  claim is_decided(real) and restarts_as(real, planned) and replay(real) == copies

  numbers = parts.scratch[..parts.index.size]
  staged_sectors(planned, parts, staged)
  prove every number in numbers { is_idle(planned, number) }
  pigeonhole_in_range(numbers, number => number, 0, staged.size)
  chain.pairs_read_back(real, parts.index, parts.pairs, numbers)
  prove journal_chain(real) == numbers and journal_pairs(real) == parts.pairs
  prove every pair in parts.pairs { is_target(planned, pair.0) and is_idle(planned, pair.1) }
  prove every i, pair in parts.pairs {
    parts.staging[i].number == pair.1 and real.at(pair.1) == copies[i].bytes
  }

  prove replay(real) == copies
  prove every write in copies { write.bytes == planned.at(write.number) }
  prove every at in 0..planned.layout.sector_count {
    if is_in_use(planned, at) { after_writes(copies, at, staged[at]) == planned.at(at) }
  } by {
    if parts.targets.find(at) is some(i) { prove copies[i].number == at }
  }
}

proof fn cut_after_mark(
  planned: View,
  parts: Parts,
  copies: [Write],
  writes: [Write],
  done: Int,
  left: [Sector],
) {
  spec first = parts.up_to_mark(planned.layout)
  spec last = copies + [Write { number: planned.layout.journal_head(), bytes: blank }]
  spec real = View { layout: planned.layout, disk: left }

  require parts.are_for(planned), are_copies(planned, copies, parts.targets, parts.targets)
  require writes == first + last, is_cut_short(planned.disk, writes, done, left)
  require done >= first.size or (done == first.size - 1 and is_decided(real))

  claim restarts_as(real, planned) and (done < writes.size or not is_decided(real))

  staged =
    range_list(0, left.size).map(at => after_writes(first, at, planned.disk.get(at) else blank))
  staged_is_planned(planned, parts, copies, staged)
  if done < first.size {
    prove every at in 0..staged.size { left[at] == staged[at] }
  } else {
    prove every at in 0..staged.size {
      after_writes(writes[..done], at, planned.disk[at])
        == after_writes(last[..done - first.size], at, staged[at])
    } by {
      writes_join(first, last[..done - first.size], at, planned.disk[at])
    }

    recovery_can_be_cut(planned.layout, staged, done - first.size, left)
  }
}

proof fn journal_is_safe(planned: View, parts: Parts, copies: [Write], writes: [Write]) {
  spec first = parts.up_to_mark(planned.layout)

  require parts.are_for(planned), are_copies(planned, copies, parts.targets, parts.targets)
  require writes
    == first + (copies + [Write { number: planned.layout.journal_head(), bytes: blank }])

  claim is_all_or_nothing(planned, writes)
  claim every write in writes { may_write(planned, write.number) }

  prove every write in parts.index { is_idle(planned, write.number) }
  prove every write in parts.staging { is_idle(planned, write.number) }

  prove every done in 0..=writes.size {
    every left: List<Sector> {
      if is_cut_short(planned.disk, writes, done, left) {
        is_fair_outcome(planned, View { layout: planned.layout, disk: left }, done == writes.size)
      }
    }
  } by {
    if done >= first.size
        or (done == first.size - 1 and is_decided(View { layout: planned.layout, disk: left })) {
      cut_after_mark(planned, parts, copies, writes, done, left)
    } else {
      cut_before_mark(planned, writes, done, left)
    }
  }
}
