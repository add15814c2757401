// Folders: chains of sectors that each hold a few entries. A folder is known by its first sector.

import ../block/sectors { Run, Sector, blank, sector_size }
import ../errors { Error }
import ./bitmap
import ./chain { link_size }
import ./entry { Entry, entry_size, has_name, is_vacant }
import ./view { View }

const slots_per_sector = (sector_size - link_size) / entry_size

// A place for one entry.
pub data Slot { sector: Int, position: Int }

// An entry, and where it is.
pub data Found { folder: Int, slot: Slot, entry: Entry }

fn slot_bytes(sector: Sector, position: Int) -> edit [u8] {
  sector[link_size..].chunk(position, entry_size)
}

pub fn sectors_of(view: View, folder: Int) -> List<Int> fails Error {
  if folder == chain.no_link { fail :damaged("a folder has no sectors") }

  numbers = chain.follow(view, folder)
  for number in numbers {
    if number != view.layout.root() { bitmap.check_allocated(view, Run.of_one(number)) }
  }

  numbers
}

pub fn find(view: View, folder: Int, name: Str) -> Found? fails Error {
  slot = try find_slot(view, folder, bytes => has_name(bytes, name))
  Found { folder, slot, entry: Entry.decode(slot_bytes(view.sector(slot.sector), slot.position)) }
}

pub fn find_vacant(view: View, folder: Int) -> Slot? fails Error {
  find_slot(view, folder, is_vacant)
}

pub fn is_slot_vacant(view: View, slot: Slot) -> Bool {
  is_vacant(slot_bytes(view.sector(slot.sector), slot.position))
}

fn find_slot(view: View, folder: Int, matches: fn([u8]) -> Bool) -> Slot? fails Error {
  for sector in sectors_of(view, folder) {
    bytes = view.sector(sector)
    for position in 0..slots_per_sector {
      if matches(slot_bytes(bytes, position)) { return Slot { sector, position } }
    }
  }

  none
}

// Returns a folder's entries, sorted by name.
pub fn entries(view: View, folder: Int) -> List<Entry> fails Error {
  var found = List<Entry>()
  for sector in sectors_of(view, folder) {
    for bytes in view.sector(sector)[link_size..].chunks(entry_size) {
      if not is_vacant(bytes) { found.push(Entry.decode(bytes)) }
    }
  }

  found.sorted_by(each => each.name[..])
}

pub fn create(edit view: View) -> Int fails Error {
  folder = bitmap.allocate_one(edit view)
  view.draft[folder] = blank
  folder
}

pub fn put(edit view: View, slot: Slot, entry: Entry) {
  edit bytes = view.edit_sector(slot.sector)
  slot_bytes(edit bytes, slot.position).copy_from(entry.encode())
}

// Returns a folder's first vacant slot, and grows the folder if it has none.
pub fn make_room(edit view: View, folder: Int) -> Slot fails Error {
  if find_vacant(view, folder) is some(slot) { return slot }

  sector = bitmap.allocate_one(edit view)
  link(edit view, sector, after: folder)
  Slot { sector, position: 0 }
}

// Empties a newly allocated sector, and adds it to a folder's chain.
pub fn link(edit view: View, sector: Int, after: Int) {
  view.draft[sector] = blank
  chain.set_next(edit view, sector, chain.next(view, after))
  chain.set_next(edit view, after, sector)
}

// Removes an entry, but not the file or folder that it leads to.
pub fn remove(edit view: View, found: Found) fails Error {
  sector = found.slot.sector
  edit bytes = view.edit_sector(sector)
  slot_bytes(edit bytes, found.slot.position).fill(0)
  is_unused = bytes[link_size..].chunks(entry_size).all(is_vacant)
  if sector == found.folder or not is_unused { return }

  numbers = sectors_of(view, found.folder)
  position = numbers.find(sector) else panic("an entry is in the folder where it was found")
  chain.set_next(edit view, numbers[position - 1], chain.next(view, sector))
  release(edit view, sector)
}

// Frees a folder's sector, and takes back the draft's changes to it.
pub fn release(edit view: View, sector: Int) {
  bitmap.mark(edit view, Run.of_one(sector), :free)
  view.draft.swap_remove(sector)
}
