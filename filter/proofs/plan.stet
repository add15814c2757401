part of plan

// Whether no link has changed in a sector that's in use throughout.
spec fn has_same_links(before: View, after: View) -> Bool {
  every number in before.layout.root()..before.layout.sector_count {
    if is_in_use(before, number) and is_in_use(after, number) {
      chain.link_in(after.at(number)) == chain.link_in(before.at(number))
    }
  }
}

// Whether all that may have gone is this slot's entry, this file's sectors, and sectors that had no
// entry.
spec fn takes_out_only(before: View, after: View, slot: Slot, file: Extents) -> Bool {
  after.has_base_of(before)
    and has_same_links(before, after)
    and overwrites_only(before, after, [slot.sector])
    and every number in before.layout.root()..before.layout.sector_count {
      if is_in_use(after, number) {
        is_in_use(before, number) and every position in 0..4 {
          entry_at(after, number, position) == entry_at(before, number, position)
            or (slot.is_at(number, position) and is_vacant_at(after, number, position))
        }
      } else {
        not is_in_use(before, number) or file.owns(number) or folders.is_unused(before, number)
      }
    }
}

proof fn entry_is_cleared(
  first: View,
  second: View,
  third: View,
  names: [Str],
  files: [Extents],
  slot: Slot,
  file: Extents,
) {
  require clears_only(first, second, names, files),
    takes_out_only(second, third, slot, file),
    is_open_to(first, slot.sector, slot.position, names)
  claim clears_only(first, third, names, files + [file])
}

proof fn removals_join(
  first: View,
  second: View,
  third: View,
  names: [Str],
  files: [Extents],
  some_names: [Str],
  more: [Extents],
) {
  require clears_only(first, second, names, files),
    clears_only(second, third, some_names, more),
    every name in some_names { names.has(name) }
  claim clears_only(first, third, names, files + more)
}

proof fn neighbors_are_unchanged(
  first: View,
  second: View,
  third: View,
  names: [Str],
  versions: Versions,
) {
  require clears_only(first, second, names, versions.removed),
    adds_only(second, third, names, versions.added)
  claim has_other_entries_of(third, first, names, versions.removed)
  claim has_other_entries_of(first, third, names, versions.added)
}
