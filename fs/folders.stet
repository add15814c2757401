// Folders: chains of sectors that each hold a few entries. A folder is known by its first sector.

import ../block/sectors { Run, Sector, blank, sector_size }
import ../errors { Error }
import ./bitmap { Pool, is_in_use }
import ./chain { chain_from, link_size }
import ./entry { Entry, entry_size, has_name, is_named, is_vacant, name_in }
import ./view { View }

const slots_per_sector = (sector_size - link_size) / entry_size

// A place for one entry.
pub data Slot { sector: Int, position: Int } where 0 <= position < slots_per_sector

Slot is Ordered

// Where a new entry goes.
pub type SlotChoice =
  | first_vacant
  // A new sector at the folder's end. That shares no bytes with the other entries, not even a link.
  | own_sector

// An entry, and where it is.
pub data Found { folder: Int, slot: Slot, entry: Entry }

fn slot_bytes(sector: Sector, position: Int) -> edit [u8] {
  sector[link_size..].chunk(position, entry_size)
}

pub spec fn entry_at(view: View, sector: Int, position: Int) -> [u8] {
  if 0 <= position < 4 { view.at(sector)[4 + 127 * position..131 + 127 * position] } else { [] }
}

pub spec fn is_vacant_at(view: View, sector: Int, position: Int) -> Bool {
  entry_at(view, sector, position).get(0) == 0
}

pub spec fn is_unused(view: View, sector: Int) -> Bool {
  every position in 0..4 { is_vacant_at(view, sector, position) }
}

// Whether a whole chain begins here, in sectors that a folder may have.
pub spec fn is_folder(view: View, folder: Int) -> Bool {
  folder != 0
    and chain.is_chain(view, folder, chain_from(view, folder))
    and every number in chain_from(view, folder) {
      number >= view.layout.root() and is_in_use(view, number)
    }
}

pub spec fn has_slot(view: View, folder: Int, slot: Slot) -> Bool {
  chain_from(view, folder).has(slot.sector)
}

pub spec fn is_found(view: View, found: Found, name: [u8]) -> Bool {
  is_folder(view, found.folder)
    and has_slot(view, found.folder, found.slot)
    and is_named(entry_at(view, found.slot.sector, found.slot.position), name)
    and found.entry.name == name
}

// Whether the two views have the same bitmap and sectors, apart from this one.
pub spec fn differs_only_in(before: View, after: View, sector: Int) -> Bool {
  after.has_base_of(before)
    and every number: Int { number == sector or after.at(number) == before.at(number) }
}

pub fn sectors_of(view: View, folder: Int) -> List<Int> fails Error {
  claim if succeeds {
    is_folder(view, folder) and result == chain_from(view, folder)
  }

  if folder == chain.no_link { fail :damaged("a folder has no sectors") }

  numbers = chain.follow(view, folder)
  for number in numbers {
    // The root's first sector is never freed, so it can't be a later one of some other folder.
    if number != folder or number != view.layout.root() {
      bitmap.check_allocated(view, Run.of_one(number))
    }
  }

  numbers
}

pub fn find(view: View, folder: Int, name: Str) -> Found? fails Error {
  claim if succeeds { is_folder(view, folder) }
  claim if succeeds and result is some(found) {
    found.folder == folder and is_found(view, found, name)
  }

  slot = try find_slot(view, sectors_of(view, folder), bytes => has_name(bytes, name))
  Found { folder, slot, entry: entry_in(view, slot) }
}

// Returns what `find` would for each of some sorted names, in one search.
pub fn find_each(view: View, folder: Int, names: [Str]) -> List<Found?> fails Error {
  claim if succeeds {
    is_folder(view, folder) and result.size == names.size and every i, each in result {
      if each is some(found) { found.folder == folder and is_found(view, found, names[i]) }
    }
  }

  var found: List<Found?> = names.map(_ => none)
  for sector in sectors_of(view, folder) {
    bytes = view.sector(sector)
    for position in 0..slots_per_sector {
      stored = slot_bytes(bytes, position)
      name = name_in(stored) else continue
      at = names.partition_point(each => each.bytes < name)
      if at < names.size and has_name(stored, names[at]) and found[at] is none {
        slot = Slot { sector, position }
        found[at] = Found { folder, slot, entry: entry_in(view, slot) }
      }
    }
  }

  found
}

pub fn entry_in(view: View, slot: Slot) -> Entry fails Error {
  Entry.decode(slot_bytes(view.sector(slot.sector), slot.position))
}

fn find_vacant(view: View, folder: Int) -> Slot? fails Error {
  claim if succeeds and result is some(slot) {
    has_slot(view, folder, slot) and is_vacant_at(view, slot.sector, slot.position)
  }

  find_slot(view, sectors_of(view, folder), is_vacant)
}

pub fn vacant_slot_in(view: View, sector: Int) -> Slot? {
  claim if result is some(slot) {
    slot.sector == sector and is_vacant_at(view, sector, slot.position)
  }

  find_slot(view, [sector], is_vacant)
}

pub fn is_slot_vacant(view: View, slot: Slot) -> Bool {
  claim result == is_vacant_at(view, slot.sector, slot.position)

  is_vacant(slot_bytes(view.sector(slot.sector), slot.position))
}

fn find_slot(view: View, sectors: [Int], matches: fn([u8]) -> Bool) -> Slot? {
  for sector in sectors {
    bytes = view.sector(sector)
    for position in 0..slots_per_sector {
      if matches(slot_bytes(bytes, position)) { return Slot { sector, position } }
    }
  }

  none
}

// Returns a folder's entries, sorted by name.
pub fn entries(view: View, folder: Int) -> List<Entry> fails Error {
  claim if succeeds {
    result.is_empty() == every number in chain_from(view, folder) { is_unused(view, number) }
  }

  var found = List<Entry>()
  numbers = sectors_of(view, folder)
  for done, sector in numbers {
    invariant found.is_empty() == every number in numbers[..done] { is_unused(view, number) }

    spec was_empty = found.is_empty()
    bytes = view.sector(sector)
    for position in 0..slots_per_sector {
      invariant found.is_empty()
        == (was_empty and every earlier in 0..position { is_vacant_at(view, sector, earlier) })

      slot = slot_bytes(bytes, position)
      if not is_vacant(slot) { found.push(Entry.decode(slot)) }
    }
  }

  found.sorted_by(each => each.name[..])
}

// Returns the slots of a folder's entries that another volume's folder doesn't have just as they
// are: with the same bytes, in the same sector, and with that sector linked in the same order.
pub fn unmatched_slots(view: View, folder: Int, other: View, other_folder: Int) -> List<Slot>
    fails Error {
  var ranks = Map<Int, Int>()
  for rank, sector in sectors_of(other, other_folder) { ranks[sector] = rank }

  // A folder grows at the front, so it's the sectors at the back that count as being in order.
  var slots = List<Slot>(), limit = ranks.size
  for sector in reverse sectors_of(view, folder) {
    rank = ranks.get(sector) else limit
    is_in_order = rank < limit
    limit = min(limit, rank)

    (bytes, twin) = (view.sector(sector), other.sector(sector))
    for position in 0..slots_per_sector {
      slot = slot_bytes(bytes, position)
      if not is_vacant(slot) and not (is_in_order and slot == slot_bytes(twin, position)) {
        slots.push(Slot { sector, position })
      }
    }
  }

  slots
}

pub fn create(edit view: View, pool: Pool, wanted: Int?) -> Int fails Error {
  folder = bitmap.allocate_one(edit view, pool, wanted)
  view.draft[folder] = blank
  folder
}

pub fn put(edit view: View, slot: Slot, entry: Entry) {
  claim differs_only_in(old view, view, slot.sector)
  claim chain.link_in(view.at(slot.sector)) == chain.link_in((old view).at(slot.sector))
  claim is_named(entry_at(view, slot.sector, slot.position), entry.name)
  claim every other in 0..4 {
    other == slot.position
      or entry_at(view, slot.sector, other) == entry_at(old view, slot.sector, other)
  }

  edit bytes = view.edit_sector(slot.sector)
  slot_bytes(edit bytes, slot.position).copy_from(entry.encode())
}

// Returns a vacant slot in a folder. If the folder has to grow, it's by the wanted sector if that's
// free.
pub fn make_room(
  edit view: View,
  folder: Int,
  pool: Pool = :any_free,
  wanted: Int? = none,
  choice: SlotChoice = :first_vacant,
) -> Slot fails Error {
  var after = folder
  match choice {
    :first_vacant => if find_vacant(view, folder) is some(slot) { return slot }
    :own_sector => after = sectors_of(view, folder).last() else panic("a folder has a sector")
  }

  sector = bitmap.allocate_one(edit view, pool, wanted)
  link(edit view, sector, after)
  Slot { sector, position: 0 }
}

// Empties a newly allocated sector, and adds it to a folder's chain.
fn link(edit view: View, sector: Int, after: Int) {
  require sector != after
  claim view.has_base_of(old view)
  claim every number: Int {
    number == sector or number == after or view.at(number) == (old view).at(number)
  }

  claim every position in 0..4 {
    is_vacant_at(view, sector, position)
      and entry_at(view, after, position) == entry_at(old view, after, position)
  }

  view.draft[sector] = blank
  chain.set_next(edit view, sector, chain.next(view, after))
  chain.set_next(edit view, after, sector)
}

// Removes an entry, but not the file or folder that it leads to.
pub fn remove(edit view: View, found: Found) fails Error {
  claim if succeeds and found.slot.sector >= view.layout.root() {
    has_removed(old view, view, found)
  }

  sector = found.slot.sector
  is_last = vacate(edit view, found.slot)
  if sector == found.folder or not is_last { return }

  spec vacated = view
  numbers = sectors_of(view, found.folder)
  proof if sector >= view.layout.root() {
    bitmap.bitmap_is_unchanged(old view, view)
    links_are_unchanged(old view, view, found.folder)
  }

  position = numbers.find(sector) else panic("an entry is in the folder where it was found")
  chain.set_next(edit view, numbers[position - 1], chain.next(view, sector))
  proof bitmap.bitmap_is_unchanged(vacated, view)
  prove every number in view.layout.root()..view.layout.sector_count {
    every slot in 0..4 {
      entry_at(view, number, slot) == entry_at(vacated, number, slot)
    }
  }

  release(edit view, sector)
}

// Whether no entry but this one has gone, and no sector but its own, which had no other. The only
// other sector that may change is one that linked to it.
pub spec fn has_removed(before: View, after: View, found: Found) -> Bool {
  after.has_base_of(before) and every number in before.layout.root()..before.layout.sector_count {
    if is_in_use(after, number) {
      is_in_use(before, number)
        and (number == found.slot.sector
          or after.at(number) == before.at(number)
          or (is_folder(before, found.folder) and chain_from(before, found.folder).has(number)))
        and every position in 0..4 {
          if found.slot.is_at(number, position) {
            is_vacant_at(after, number, position)
          } else {
            entry_at(after, number, position) == entry_at(before, number, position)
          }
        }
    } else {
      not is_in_use(before, number)
        or (number == found.slot.sector and every position in 0..4 {
          position == found.slot.position or is_vacant_at(before, number, position)
        })
    }
  }
}

pub spec fn Slot.is_at(self, sector: Int, position: Int) -> Bool {
  @sector == sector and @position == position
}

// Returns whether that was the sector's last entry.
pub fn vacate(edit view: View, slot: Slot) -> Bool {
  claim differs_only_in(old view, view, slot.sector)
  claim chain.link_in(view.at(slot.sector)) == chain.link_in((old view).at(slot.sector))
  claim is_vacant_at(view, slot.sector, slot.position) and result == is_unused(view, slot.sector)
  claim every other in 0..4 {
    other == slot.position
      or entry_at(view, slot.sector, other) == entry_at(old view, slot.sector, other)
  }

  slot_bytes(edit view.edit_sector(slot.sector), slot.position).fill(0)
  has_no_entries(view, slot.sector)
}

pub fn has_no_entries(view: View, sector: Int) -> Bool {
  claim result == is_unused(view, sector)

  bytes = view.sector(sector)
  for position in 0..slots_per_sector {
    if not is_vacant(slot_bytes(bytes, position)) { return false }
  }

  true
}

// Unlinks and frees those of a folder's sectors that `vacate` has emptied, apart from its first.
pub fn drop_emptied(edit view: View, folder: Int, emptied: Set<Int>) fails Error {
  proved require every sector in emptied { is_unused(view, sector) }
  claim if succeeds {
    is_folder(old view, folder) and has_unlinked(old view, view, folder)
  }

  var last = folder
  for sector in sectors_of(view, folder) {
    invariant has_unlinked(old view, view, folder)
    invariant last >= view.layout.root() and chain_from(old view, folder).has(last)

    if sector != folder and emptied.has(sector) {
      chain.set_next(edit view, last, chain.next(view, sector))
      release(edit view, sector)
    } else {
      last = sector
    }
  }
}

// Whether all that has changed is this folder's links, and that sectors with no entries are free.
pub spec fn has_unlinked(before: View, after: View, folder: Int) -> Bool {
  after.has_base_of(before) and every number in before.layout.root()..before.layout.sector_count {
    if is_in_use(after, number) {
      is_in_use(before, number)
        and (chain_from(before, folder).has(number) or after.at(number) == before.at(number))
        and has_same_entries(before, after, number)
    } else {
      not is_in_use(before, number) or is_unused(before, number)
    }
  }
}

pub spec fn has_same_entries(before: View, after: View, sector: Int) -> Bool {
  every position in 0..4 {
    entry_at(after, sector, position) == entry_at(before, sector, position)
  }
}

// Frees a folder's sector, and takes back the draft's changes to it.
pub fn release(edit view: View, sector: Int) {
  require view.layout.root() < sector < view.layout.sector_count
  claim bitmap.only_frees(old view, view)
  claim every number: Int {
    is_in_use(view, number) == (is_in_use(old view, number) and number != sector)
  }

  bitmap.mark(edit view, Run.of_one(sector), :free)
  view.draft.swap_remove(sector)
}

// If a folder is whole now, and no link in use has changed, then it had the same sectors before.
pub proof fn links_are_unchanged(before: View, after: View, folder: Int) {
  require is_folder(after, folder), after.has_base_of(before)
  require every number in before.layout.root()..before.layout.sector_count {
    if is_in_use(after, number) {
      is_in_use(before, number)
        and chain.link_in(before.at(number)) == chain.link_in(after.at(number))
    }
  }

  claim is_folder(before, folder) and chain_from(before, folder) == chain_from(after, folder)

  chain.chain_is_unique(before, folder, chain_from(after, folder))
}
