// Chooses the slots of committed entries, and the order of their folder's sectors. As with data,
// each goes where the session has it if it can.

import ../block/sectors { blank }
import ../errors { Error }
import ../fs/chain
import ../fs/entry { Entry }
import ../fs/folders { Found, Slot }
import ../fs/view { View }
import ./batches { Target }
import ./placement { take_if_free, take_spares }
import ./session { Session }
import ./strays { Moves, slot_place }

// An entry for the real volume, and the slot that the session has for it.
pub data Newcomer { target: read Target, entry: Entry, wanted: Slot }

// Whether an entry of the real volume can stand for the session's where it is. If the session's is
// somewhere else, it follows, or the overlay would go on holding both places.
pub fn can_stay(session: Session, stored: Found, source: Found) -> Bool {
  if stored.entry.is_folder() != source.entry.is_folder() { return false }
  if session.aim is not :staying_small { return true }

  stored.slot == source.slot and (not stored.entry.is_folder() or stored.entry == source.entry)
}

// Has a real folder that begins at `first` begin where the session's `source` does, if it can, and
// returns where it then begins. No entry moves, since a folder begins wherever its links do.
pub fn move_folder(edit real: View, session: Session, first: Int, source: Int) -> Int fails Error {
  if first == source { return first }

  numbers = folders.sectors_of(real, first)
  _ = folders.sectors_of(session.view, source)
  if not numbers.has(source) {
    if not take_if_free(edit real, source) { return first }
    real.draft[source] = blank
  }

  rest = numbers.filter(number => number != source)
  chain.link_all(edit real, in_order(session, source, [source] + rest, added: []))
  source
}

// Adds entries to a folder of the real volume, which stands for the session's `source`.
pub fn place_entries(
  edit real: View,
  session: Session,
  folder: Int,
  source: Int,
  newcomers: [Newcomer],
  edit moves: Moves,
) fails Error {
  numbers = folders.sectors_of(real, folder)
  var owned = Set.of(numbers), homeless = List<Newcomer>(), is_misordered = false
  for newcomer in newcomers {
    wanted = newcomer.wanted
    may_take = newcomer.target.is_chosen or not session.must_spare(wanted.sector)
    if may_take and not owned.has(wanted.sector) and take_if_free(edit real, wanted.sector) {
      real.draft[wanted.sector] = blank
      owned.add(wanted.sector)
    }

    if owned.has(wanted.sector) and folders.is_slot_vacant(real, wanted) {
      folders.put(edit real, wanted, newcomer.entry)
      is_misordered = is_misordered or session.is_out_of_order(real, wanted.sector)
    } else {
      homeless.push(newcomer)
      moves.missed.push((slot_place(wanted), "{newcomer.target.route}"))
    }
  }

  if not homeless.is_empty() { place_homeless(edit real, session, edit owned, homeless) }
  if owned.size > numbers.size or is_misordered {
    added = owned.keys()[numbers.size..]
    chain.link_all(edit real, in_order(session, source, numbers, added))
  }
}

// Links a real folder's sectors in the order of the session's `source`.
pub fn reorder(edit real: View, session: Session, folder: Int, source: Int) fails Error {
  chain.link_all(edit real, in_order(session, source, folders.sectors_of(real, folder), added: []))
}

// Adds the entries that can't have the session's slots. `owned` has the folder's sectors, and gains
// any that are taken for it.
fn place_homeless(edit real: View, session: Session, edit owned: Set<Int>, homeless: [Newcomer])
    fails Error {
  // The last of these is filled first.
  var choices: List<Int> = match session.aim {
    // In another of the session's sectors, an entry would displace the next to be put there, and so
    // on through the folder.
    :staying_small => owned.keys().filter(number => not session.is_using(number))
    :fitting_now => owned.keys().reversed()
    :sparing_overlay => []
  }

  for newcomer in homeless {
    // Its own sector differs from the disk's anyway.
    own = newcomer.wanted.sector
    is_own_open = session.aim is :staying_small and owned.has(own)
    beside = if is_own_open { folders.vacant_slot_in(real, own) } else { none }
    slot = beside else pop_until_vacant(real, edit choices) else {
      sector = take_spares(edit real, session, 1)[0]
      real.draft[sector] = blank
      owned.add(sector)
      choices.push(sector)
      Slot { sector, position: 0 }
    }

    folders.put(edit real, slot, newcomer.entry)
  }
}

// Drops the full sectors from the end of a list, and returns a vacant slot in the last that's left.
fn pop_until_vacant(real: View, edit numbers: List<Int>) -> Slot? {
  loop {
    if folders.vacant_slot_in(real, try numbers.last()) is some(slot) { return slot }
    _ = numbers.pop()
  }
}

// Returns a real folder's sectors, and those that it gains, in the order of the session's `source`,
// so that the two chains match once all of it is committed. The first sector stays first.
fn in_order(session: Session, source: Int, numbers: [Int], added: [Int]) -> List<Int> fails Error {
  var ranks = Map<Int, Int>()
  for rank, number in folders.sectors_of(session.view, source) { ranks[number] = rank }

  var spares_after = 0, next_rank = ranks.size
  if session.aim is :sparing_overlay {
    // A new sector needs no room, if the one that links to it needn't be rescued.
    spares_after = numbers.find_where(number => not session.reads_from_disk(number)) else 0

    // The real volume may end with sectors that the session has removed. If the session's last came
    // before those, its link would differ.
    next_rank -= 1
  }

  spares = added.filter(number => not ranks.has(number))
  matching = added.filter(number => ranks.has(number))
  var rest = numbers[1..=spares_after] + spares + numbers[spares_after + 1..]

  // A sector that the session lacks stays with the one after it.
  for number in reverse rest { next_rank = ranks.get_or_insert(number, next_rank) }
  rest += matching
  rest.sort_by_int(number => ranks[number])
  [numbers[0]] + rest
}
