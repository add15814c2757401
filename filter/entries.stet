// Chooses the slots of committed entries, and the order of their folder's sectors. As with data,
// each goes where the session has it if it can.

part proofs/entries

import ../errors { Error }
import ../fs/bitmap { is_in_use }
import ../fs/chain { chain_from }
import ../fs/entry { Entry }
import ../fs/folders { Found, Slot }
import ../fs/view { View }
import ./batches { Target }
import ./neighbors { additions_join, adds_only, entry_is_added, only_relinks, overwrites_only }
import ./placement { take_blank, take_blank_spare }
import ./session { Session }
import ./strays { Moves }

// An entry for the real volume, and the slot that the session has for it.
pub data Newcomer { target: read Target, entry: Entry, wanted: Slot }

pub spec fn names_of(newcomers: [Newcomer]) -> [Str] { newcomers.map(each => each.entry.name[..]) }

// Whether an entry of the real volume can stand for the session's where it is. If the session's is
// somewhere else, it follows, or the overlay would go on holding both places.
pub fn can_stay(session: Session, stored: Found, source: Found) -> Bool {
  if stored.entry.is_folder() != source.entry.is_folder() { return false }
  if session.aim is not :staying_small { return true }

  stored.slot == source.slot and (not stored.entry.is_folder() or stored.entry == source.entry)
}

// Has a real folder that begins at `first` begin where the session's `source` does, if it can, and
// returns where it then begins. No entry moves, since a folder begins wherever its links do.
pub fn move_folder(edit real: View, session: Session, first: Int, source: Int) -> Int fails Error {
  claim if succeeds {
    adds_only(old real, real, [], [])
      and overwrites_only(old real, real, chain_from(old real, first))
  }

  if first == source { return first }

  numbers = folders.sectors_of(real, first)
  _ = folders.sectors_of(session.view, source)
  if not numbers.has(source) {
    if not take_blank(edit real, source) { return first }
  }

  rest = numbers.filter(number => number != source)
  relink(edit real, session, source, [source] + rest, added: [])
  source
}

// Adds entries to a folder of the real volume, which stands for the session's `source`, and puts
// its sectors in order if they aren't.
pub fn place_entries(
  edit real: View,
  session: Session,
  folder: Int,
  source: Int,
  newcomers: [Newcomer],
  was_misordered: Bool,
  edit moves: Moves,
) fails Error {
  claim if succeeds {
    adds_only(old real, real, names_of(newcomers), [])
      and overwrites_only(old real, real, chain_from(old real, folder))
  }

  numbers = folders.sectors_of(real, folder)
  var owned = Set.of(numbers), homeless = List<Newcomer>(), is_misordered = was_misordered
  spec names = names_of(newcomers)
  for newcomer in newcomers {
    invariant has_grown(old real, real, names, numbers, owned)
    invariant every each in homeless { names.has(each.entry.name) }

    wanted = newcomer.wanted
    may_take = newcomer.target.is_included or not session.must_spare(wanted.sector)
    if may_take and not owned.has(wanted.sector) and take_blank(edit real, wanted.sector) {
      owned.add(wanted.sector)
    }

    prove has_grown(old real, real, names, numbers, owned)
    if owned.has(wanted.sector) and folders.is_slot_vacant(real, wanted) {
      spec with_room = real
      folders.put(edit real, wanted, newcomer.entry)
      proof entry_is_added(old real, with_room, real, names, [], wanted, newcomer.entry.name)
      is_misordered = is_misordered or session.is_out_of_order(real, wanted.sector)
    } else {
      homeless.push(newcomer)
      moves.missed_slots.push((wanted, newcomer.target.route))
    }
  }

  if not homeless.is_empty() {
    spec (earlier, had) = (real, owned)
    place_homeless(edit real, session, edit owned, homeless)
    proof growths_join(old real, earlier, real, names, names_of(homeless), numbers, had, owned)
  }

  if owned.size > numbers.size or is_misordered {
    added = owned.keys()[numbers.size..]
    prove every number in numbers + added { owned.has(number) }
    spec filled = real
    relink(edit real, session, source, numbers, added)
    proof relinking_follows(old real, filled, real, names, numbers, owned, numbers + added)
  }
}

// Adds the entries that can't have the session's slots. `owned` has the folder's sectors, and gains
// any that are taken for it.
fn place_homeless(edit real: View, session: Session, edit owned: Set<Int>, homeless: [Newcomer])
    fails Error {
  proved require every number in owned { number >= real.layout.root() and is_in_use(real, number) }
  claim if succeeds {
    has_grown(old real, real, names_of(homeless), (old owned).keys(), owned)
  }

  // The last of these is filled first.
  var choices: List<Int> = match session.aim {
    // In another of the session's sectors, an entry would displace the next to be put there, and so
    // on through the folder.
    :staying_small => owned.keys().filter(number => not session.is_using(number))
    :fitting_now => owned.keys().reversed()
    :sparing_overlay => []
  }

  spec names = names_of(homeless)
  for newcomer in homeless {
    invariant has_grown(old real, real, names, (old owned).keys(), owned)
    invariant every number in choices { owned.has(number) }

    // Its own sector differs from the disk's anyway.
    own = newcomer.wanted.sector
    is_own_open = session.aim is :staying_small and owned.has(own)
    beside = if is_own_open { folders.vacant_slot_in(real, own) } else { none }
    slot = beside else pop_until_vacant(real, edit choices) else {
      sector = take_blank_spare(edit real, session)
      owned.add(sector)
      choices.push(sector)
      Slot { sector, position: 0 }
    }

    prove has_grown(old real, real, names, (old owned).keys(), owned)
    spec with_room = real
    folders.put(edit real, slot, newcomer.entry)
    proof entry_is_added(old real, with_room, real, names, [], slot, newcomer.entry.name)
  }
}

// Drops the full sectors from the end of a list, and returns a vacant slot in the last that's left.
fn pop_until_vacant(real: View, edit numbers: List<Int>) -> Slot? {
  claim every number in numbers { (old numbers).has(number) }
  claim if result is some(slot) {
    numbers.has(slot.sector) and folders.is_vacant_at(real, slot.sector, slot.position)
  }

  loop {
    if folders.vacant_slot_in(real, try numbers.last()) is some(slot) { return slot }
    _ = numbers.pop()
  }
}

// Links a real folder's sectors, and those that it gains, in the order of the session's `source`,
// so that the two chains match once all of it is committed. The first sector stays first.
fn relink(edit real: View, session: Session, source: Int, numbers: [Int], added: [Int])
    fails Error {
  proved require every number in numbers + added { number >= real.layout.root() }
  claim if succeeds { only_relinks(old real, real, numbers + added) }

  chain.link_all(edit real, in_order(session, source, numbers, added))
}

fn in_order(session: Session, source: Int, numbers: [Int], added: [Int]) -> List<Int> fails Error {
  claim if succeeds {
    every number in result { numbers.has(number) or added.has(number) }
  }

  var ranks = Map<Int, Int>()
  for rank, number in folders.sectors_of(session.view, source) { ranks[number] = rank }

  matching = added.filter(number => ranks.has(number))
  spares = added.filter(number => not ranks.has(number))
  rest = match session.aim {
    :staying_small | :fitting_now => {
      past_the_last = ranks.size
      sort_by_rank(spares + numbers[1..], matching, ranks, past_the_last)
    }
    :sparing_overlay => sort_sparingly(session, numbers, spares, matching, ranks)
  }

  [numbers[0]] + rest
}

// Orders a folder's sectors after its first, so that few of them have to be rescued.
fn sort_sparingly(
  session: Session,
  numbers: [Int],
  spares: [Int],
  matching: [Int],
  take ranks: Map<Int, Int>,
) -> List<Int> {
  claim every number in result {
    numbers.has(number) or spares.has(number) or matching.has(number)
  }

  // A spare needs no room, if the sector that links to it needn't be rescued.
  linker = numbers.find_where(number => not session.reads_from_disk(number)) else 0
  linked = numbers[1..=linker] + spares + numbers[linker + 1..]

  // The real volume may end with sectors that the session has removed. If the session's last came
  // before those, its link would differ.
  last_rank = ranks.size - 1
  sort_by_rank(linked, matching, ranks, last_rank)
}

// Sorts a chain's sectors, and the matching ones that join it, by their ranks in the session's. One
// that the session lacks stays with the one after it, or has `end_rank` if there's none.
fn sort_by_rank(
  take linked: List<Int>,
  matching: [Int],
  take ranks: Map<Int, Int>,
  end_rank: Int,
) -> List<Int> {
  claim every number in result { (old linked).has(number) or matching.has(number) }

  var next_rank = end_rank
  for number in reverse linked { next_rank = ranks.get_or_insert(number, next_rank) }
  linked += matching
  linked.sort_by_int(number => ranks[number])
  linked
}
