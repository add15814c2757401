// Works out what has to change on the real volume for some paths to be as the session has them.
//
// A sector of a folder or of the bitmap is shared by many files, so it's never copied from the
// session. The plan starts from the real volume's own, and edits only the chosen paths' entries and
// bits. All that crosses over is names, sizes and the chosen files' data.

part proofs/commit

import ../block/sectors { Run }
import ../errors { Error }
import ../fs/bitmap { is_in_use }
import ../fs/chain { chain_from }
import ../fs/entry { Entry, Node, is_named }
import ../fs/extents { Extents, Location }
import ../fs/folders { Found, entry_at, is_vacant_at }
import ../fs/paths { Route }
import ../fs/view { View }
import ../fs/volume
import ./batches { Batch, Target, gather, names_in }
import ./entries { Newcomer, can_stay, move_folder, place_entries, reorder }
import ./placement { place_file, place_folder }
import ./session { Session }
import ./strays { Moves, sector_place }

// The chosen files' sectors, as `volume.release` and `place_file` returned them.
pub spec data Versions { removed: List<Extents>, added: List<Extents> }

// Leaves the plan in the draft of `real`, and notes in `moves` what it does to places.
pub fn plan_commit(
  edit real: View,
  session: Session,
  chosen: [Route],
  edit moves: Moves,
) -> ProofOnly<Versions> fails Error {
  proved require real.overlay is none

  // No neighbor's entry is lost or changed, and none comes along from the session.
  claim if succeeds {
    has_other_entries_of(real, old real, names_in(chosen), result.removed)
  }

  claim if succeeds {
    has_other_entries_of(old real, real, names_in(chosen), result.added)
  }

  // Those claims leave out the result's sectors, so it mustn't have any but the chosen files'.
  claim if succeeds {
    (every file in result.removed {
      any volume.release returned each { each == file }
    })
      and every file in result.added {
        any place_file returned each { each == file }
      }
  }

  claim before volume.release(_, _, route) { chosen.has(route) }

  batches = gather(real, session, chosen)
  spec var versions = Versions { removed: [], added: [] }

  // All old versions go first, since any new one may want their space, as it does after a rename.
  var leftovers = List.filled(batches.size, List<Leftover>())
  for at, batch in reverse batches {
    leftovers[at] = clear_folder(edit real, session, batch, edit moves)
  }

  // A folder may have moved, or be new, so its parent's batch says where it is.
  var homes = batches.map(batch => batch.stored)
  for at, batch in batches {
    folder = homes[at] else continue
    fill_folder(edit real, session, folder, batch, leftovers[at], edit homes, edit moves)
  }

  if session.aim is :sparing_overlay { pass_links(edit real, session) }
  drop_unchanged(edit real)
  proof_only(versions)
}

// Whether a volume has each entry that another has under some other name than these, in the same
// place. The sectors of these files hold data, and are left out.
pub spec fn has_other_entries_of(view: View, other: View, names: [Str], files: [Extents]) -> Bool {
  every number in other.layout.root()..other.layout.sector_count {
    if is_in_use(other, number) and not any file in files { file.owns(number) } {
      every position in 0..4 {
        is_open_to(other, number, position, names)
          or (is_in_use(view, number)
            and entry_at(view, number, position) == entry_at(other, number, position))
      }
    }
  }
}

// A kept call may link its entry's sector to an uncommitted one that the session reads from a free
// sector of the disk. Changing that link on the disk too saves holding the sector. It stays free,
// and gains nothing else.
fn pass_links(edit real: View, session: Session) {
  for number in session.relinked() {
    if not bitmap.is_used(real, number) { real.draft[number] = session.view.sector(number) }
  }
}

fn drop_unchanged(edit real: View) {
  proved require real.overlay is none
  claim real.has_base_of(old real)
    and every number: Int { real.at(number) == (old real).at(number) }

  disk = real.disk
  real.draft.retain((number, bytes) => disk.get(number) != bytes)
}

// What a path's new version may take over from its old one: a file's sectors, which have been
// freed, or the first sector of a folder that has been taken out of its parent.
data Leftover { file: Extents = Extents {}, folder: Int? = none }

// Removes what the real volume has at a batch's targets, apart from the entries that can stay.
fn clear_folder(
  edit real: View,
  session: Session,
  batch: Batch,
  edit moves: Moves,
) -> List<Leftover> fails Error {
  claim if succeeds {
    clears_only(old real, real, batch.names(), result.map(leftover => leftover.file))
  }

  claim if succeeds and batch.stored is some(folder) { overwrites_only(old real, real, folder) }

  if batch.targets.is_empty() { return [] }

  var leftovers = List.filled(batch.targets.size, Leftover {}), emptied = Set<Int>()
  for i, found in reverse batch.find_in(real, batch.stored) {
    target = batch.targets[i]
    stored = found else {
      if target.is_chosen and target.current is none { fail :missing("{target.route}") }
      continue
    }

    stays = target.current is some(source) and can_stay(session, stored, source)
    if (stored.entry.node, target.current?.entry.node) is (:folder(first), some(:folder(wanted))) {
      // Moving it keeps no change, so it needn't have been chosen.
      if stays { continue }
      leftovers[i].folder = trim_folder(edit real, first, wanted)
    } else if target.is_chosen {
      leftovers[i].file = volume.release(edit real, stored, target.route)
      moves.freed += leftovers[i].file.outside(target.file)
      if stays { continue }
    } else {
      continue
    }

    if stored.entry.node is :folder(first) and leftovers[i].folder != first {
      moves.freed.push(Run.of_one(first))
    }

    moves.vacated.push(stored.slot)
    if folders.vacate(edit real, stored.slot) { emptied.add(stored.slot.sector) }
  }

  if not emptied.is_empty() and batch.stored is some(folder) {
    folders.drop_emptied(edit real, folder, emptied)
    moves.freed += emptied.keys().map(Run.of_one)
  }

  leftovers
}

// Frees a folder's first sector if that's empty, and isn't the one that the session has. Returns
// the first that's left.
fn trim_folder(edit real: View, first: Int, wanted: Int) -> Int? {
  if first == wanted or not folders.has_no_entries(real, first) { return first }

  next = chain.next(real, first)
  folders.release(edit real, first)
  if next == chain.no_link { none } else { next }
}

// Adds what the session has at a batch's chosen paths to a real folder, and the folders that lead
// to others. It notes in `homes` where those are.
fn fill_folder(
  edit real: View,
  session: Session,
  folder: Int,
  batch: Batch,
  leftovers: [Leftover],
  edit homes: List<Int?>,
  edit moves: Moves,
) fails Error {
  claim if succeeds { overwrites_only(old real, real, folder) }

  source_folder = batch.current else return
  if batch.targets.all(target => target.current is none) { return }

  var newcomers = List<Newcomer>(), is_misordered = false
  for i, stored in batch.find_in(real, folder) {
    target = batch.targets[i]
    source = target.current else continue
    node: Node = match (source.entry.node, stored?.entry.node) {
      (:file(_), _) if not target.is_chosen => continue
      (:file(_), _) => :file(add_file(edit real, session, target, leftovers[i].file, edit moves))
      // Replacing this file would commit its removal, which nobody chose.
      (:folder(_), some(:file(_))) => fail :not_a_folder("{target.route}")
      (:folder(wanted), some(:folder(first))) => {
        if first != wanted { moves.put_off.push("{target.route}") }
        :folder(first)
      }
      (:folder(wanted), none) => {
        first = match leftovers[i].folder {
          some(left) => move_folder(edit real, session, left, wanted)
          none => place_folder(edit real, session, wanted, target.is_chosen)
        }

        if first != wanted { moves.missed.push((sector_place(wanted), "{target.route}")) }
        :folder(first)
      }
    }

    if node is :folder(first) and target.below is some(below) { homes[below] = first }

    entry = Entry { name: source.entry.name, node }
    if stored is some(staying) {
      if staying.entry != entry { folders.put(edit real, staying.slot, entry) }
      if staying.slot != source.slot { moves.put_off.push("{target.route}") }
      is_misordered = is_misordered or session.is_out_of_order(real, staying.slot.sector)
    } else {
      newcomers.push(Newcomer { target, entry, wanted: source.slot })
    }
  }

  if is_misordered { reorder(edit real, session, folder, source_folder) }
  if not newcomers.is_empty() {
    place_entries(edit real, session, folder, source_folder, newcomers, edit moves)
  }
}

// Copies a file of the session to the real volume, and returns what its entry should say there.
fn add_file(
  edit real: View,
  session: Session,
  target: Target,
  previous: Extents,
  edit moves: Moves,
) -> Location fails Error {
  placed = place_file(edit real, session, target.file, previous)
  for run in target.file.outside(placed) {
    moves.missed.push((sector_place(run.start), "{target.route}"))
  }

  placed.store(edit real)
}

spec fn is_open_to(view: View, sector: Int, position: Int, names: [Str]) -> Bool {
  is_vacant_at(view, sector, position)
    or any name in names { is_named(entry_at(view, sector, position), name) }
}

// Whether the only sectors in use that changed are the bitmap's and this folder's.
spec fn overwrites_only(before: View, after: View, folder: Int) -> Bool {
  every number in before.layout.root()..before.layout.sector_count {
    not is_in_use(before, number)
      or chain_from(before, folder).has(number)
      or after.at(number) == before.at(number)
  }
}
