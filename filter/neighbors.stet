// What the claims mean by a commit's steps leaving their neighbors alone.

import ../fs/bitmap { is_in_use }
import ../fs/entry { is_named }
import ../fs/extents { Extents }
import ../fs/folders { Slot, entry_at, has_same_entries, is_vacant_at }
import ../fs/view { View }

pub spec fn is_open_to(view: View, sector: Int, position: Int, names: [Str]) -> Bool {
  is_vacant_at(view, sector, position)
    or any name in names { is_named(entry_at(view, sector, position), name) }
}

pub spec fn is_data(files: [Extents], number: Int) -> Bool {
  any file in files { file.owns(number) }
}

// Whether all that has gone is entries with these names, these files' sectors, and sectors that had
// no other entry. Nothing is new.
pub spec fn clears_only(before: View, after: View, names: [Str], files: [Extents]) -> Bool {
  after.has_base_of(before) and every number in before.layout.root()..before.layout.sector_count {
    if is_in_use(after, number) {
      is_in_use(before, number) and every position in 0..4 {
        entry_at(after, number, position) == entry_at(before, number, position)
          or (is_open_to(before, number, position, names) and is_vacant_at(after, number, position))
      }
    } else {
      not is_in_use(before, number)
        or is_data(files, number)
        or every position in 0..4 { is_open_to(before, number, position, names) }
    }
  }
}

// Whether all that's new is these files' sectors, and entries with these names. Every sector stays
// in use, every entry with another name stays as it is, and a folder's new sectors hold nothing
// else.
pub spec fn adds_only(before: View, after: View, names: [Str], files: [Extents]) -> Bool {
  after.has_base_of(before) and every number in before.layout.root()..before.layout.sector_count {
    if is_in_use(before, number) {
      is_in_use(after, number) and every position in 0..4 {
        entry_at(after, number, position) == entry_at(before, number, position)
          or (is_open_to(before, number, position, names)
            and is_open_to(after, number, position, names))
      }
    } else {
      not is_in_use(after, number)
        or is_data(files, number)
        or every position in 0..4 { is_open_to(after, number, position, names) }
    }
  }
}

// Whether, of the sectors that are in use throughout, only the bitmap's and these have changed.
pub spec fn overwrites_only(before: View, after: View, numbers: [Int]) -> Bool {
  every number in before.layout.root()..before.layout.sector_count {
    if is_in_use(before, number) and is_in_use(after, number) {
      numbers.has(number) or after.at(number) == before.at(number)
    }
  }
}

// Whether nothing has changed but these sectors' links.
pub spec fn only_relinks(before: View, after: View, numbers: [Int]) -> Bool {
  after.has_base_of(before) and every number: Int {
    is_in_use(after, number) == is_in_use(before, number)
      and has_same_entries(before, after, number)
      and (numbers.has(number) or after.at(number) == before.at(number))
  }
}

pub proof fn entry_is_added(
  first: View,
  second: View,
  third: View,
  names: [Str],
  files: [Extents],
  slot: Slot,
  name: Str,
) {
  require adds_only(first, second, names, files), names.has(name)
  require slot.sector >= first.layout.root(), is_open_to(second, slot.sector, slot.position, names)
  require folders.differs_only_in(second, third, slot.sector),
    is_named(entry_at(third, slot.sector, slot.position), name)
  require every other in 0..4 {
    other == slot.position
      or entry_at(third, slot.sector, other) == entry_at(second, slot.sector, other)
  }

  claim adds_only(first, third, names, files)
  claim every number: Int { is_in_use(third, number) == is_in_use(second, number) }
}

pub proof fn additions_join(
  first: View,
  second: View,
  third: View,
  names: [Str],
  files: [Extents],
  some_names: [Str],
  more: [Extents],
) {
  require adds_only(first, second, names, files),
    adds_only(second, third, some_names, more),
    every name in some_names { names.has(name) }
  claim adds_only(first, third, names, files + more)
}
