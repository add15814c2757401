// Works out what has to change on the real volume for some paths to be as the session has them.
//
// A sector of a folder or of the bitmap is shared by many files, so it's never copied from the
// session. The plan starts from the real volume's own, and edits only the entries and bits of the
// chosen paths, and of the folders above them. All that crosses over is names, sizes and the chosen
// files' data.

part proofs/plan

import ../block/sectors { Run }
import ../errors { Error }
import ../fs/bitmap { is_in_use }
import ../fs/chain { chain_from }
import ../fs/entry { Entry, Node }
import ../fs/extents { Extents, Location }
import ../fs/folders { Found, Slot, entry_at, is_vacant_at }
import ../fs/paths { Route }
import ../fs/view { View }
import ../fs/volume
import ./batches { Batch, Target, gather, names_in }
import ./entries { Newcomer, can_stay, move_folder, names_of, place_entries }
import ./neighbors {
  additions_join, adds_only, clears_only, entry_is_added, is_data, is_open_to, overwrites_only,
}
import ./placement { is_taken, only_takes, place_file, place_folder }
import ./session { Session }
import ./strays { Moves, sector_place }

// The chosen files' sectors, as `clear_old_version` and `add_file` returned them.
pub spec data Versions { removed: List<Extents>, added: List<Extents> }

// Leaves the plan in the draft of `real`, and notes in `moves` what it does to places.
pub fn plan_commit(
  edit real: View,
  session: Session,
  chosen: [Route],
  edit moves: Moves,
) -> ProofOnly<Versions> fails Error {
  proved require real.overlay is none

  // No neighbor's entry is lost or changed, and none comes along from the session.
  claim if succeeds {
    has_other_entries_of(real, old real, names_in(chosen), result.removed)
  }

  claim if succeeds {
    has_other_entries_of(old real, real, names_in(chosen), result.added)
  }

  // Those claims leave out the result's sectors, so it mustn't have any but the chosen files'.
  claim if succeeds {
    (every file in result.removed {
      any clear_old_version returned each { each.file == file }
    })
      and every file in result.added {
        any add_file returned each { each.0 == file }
      }
  }

  claim before volume.release(_, _, route) { chosen.has(route) }
  claim before add_file(_, _, target) { chosen.has(target.route) }

  batches = gather(real, session, chosen)
  spec names = names_in(chosen)
  spec var versions = Versions { removed: [], added: [] }

  // All old versions go first, since any new one may want their space, as it does after a rename.
  var leftovers = List.filled(batches.size, List<Leftover>())
  for at, batch in reverse batches {
    // The claims follow from this loop only taking away, and the next only adding.
    invariant clears_only(old real, real, names, versions.removed)

    spec earlier = real
    (left, removed) = clear_folder(edit real, session, batch, edit moves)
    leftovers[at] = left
    proof removals_join(old real, earlier, real, names, versions.removed, batch.names(), removed)
    spec versions.removed += removed
  }

  // A folder may have moved, or be new, so its parent's batch says where it is.
  var homes = batches.map(batch => batch.stored)
  spec cleared = real
  for at, batch in batches {
    invariant adds_only(cleared, real, names, versions.added)

    folder = homes[at] else continue
    spec earlier = real
    move_folders(edit real, session, batch, edit leftovers[at])
    proof additions_join(cleared, earlier, real, names, versions.added, [], [])
    spec moved = real
    added = fill_folder(edit real, session, folder, batch, leftovers[at], edit homes, edit moves)
    proof additions_join(cleared, moved, real, names, versions.added, batch.names(), added)
    spec versions.added += added
  }

  if session.aim is :sparing_overlay { pass_links(edit real, session) }
  drop_unchanged(edit real)
  proof neighbors_are_kept(old real, cleared, real, names, versions)
  proof_only(versions)
}

// Whether a volume has each entry that another has under some other name than these, in the same
// place. The sectors of these files hold data, and are left out.
pub spec fn has_other_entries_of(view: View, other: View, names: [Str], files: [Extents]) -> Bool {
  every number in other.layout.root()..other.layout.sector_count {
    if is_in_use(other, number) and not is_data(files, number) {
      every position in 0..4 {
        is_open_to(other, number, position, names)
          or (is_in_use(view, number)
            and entry_at(view, number, position) == entry_at(other, number, position))
      }
    }
  }
}

// A kept call may link its entry's sector to an uncommitted one that the session reads from a free
// sector of the disk. Changing that link on the disk too saves holding the sector. It stays free,
// and gains nothing else.
fn pass_links(edit real: View, session: Session) {
  claim writes_only_free(old real, real)

  for number in session.relinked() {
    invariant writes_only_free(old real, real)

    if not bitmap.is_used(real, number) { real.draft[number] = session.view.sector(number) }
  }
}

spec fn writes_only_free(before: View, after: View) -> Bool {
  after.has_base_of(before) and every number: Int {
    is_in_use(after, number) == is_in_use(before, number)
      and (not is_in_use(before, number) or after.at(number) == before.at(number))
  }
}

fn drop_unchanged(edit real: View) {
  proved require real.overlay is none
  claim real.has_base_of(old real)
    and every number: Int { real.at(number) == (old real).at(number) }

  disk = real.disk
  real.draft.retain((number, bytes) => disk.get(number) != bytes)
}

// What a path's new version may take over from its old one: a file's sectors, which have been
// freed, or the first sector of a folder that has been taken out of its parent.
data Leftover { file: Extents = Extents {}, folder: Int? = none }

// Removes what the real volume has at a batch's targets, apart from the entries that can stay.
fn clear_folder(
  edit real: View,
  session: Session,
  batch: Batch,
  edit moves: Moves,
) -> (List<Leftover>, ProofOnly<List<Extents>>) fails Error {
  claim if succeeds { clears_only(old real, real, batch.names(), result.1) }
  claim if succeeds and batch.stored is some(folder) {
    overwrites_only(old real, real, chain_from(old real, folder))
  }

  claim if succeeds {
    every file in result.1 {
      any clear_old_version returned each { each.file == file }
    }
  }

  // Each version that it clears is the one with a target's name in this folder.
  claim before clear_old_version(_, _, target, stored) {
    batch.stored == stored.folder and folders.is_found(old real, stored, target.name)
  }

  spec var removed = List<Extents>()
  if batch.targets.is_empty() { return ([], proof_only(removed)) }

  var leftovers = List.filled(batch.targets.size, Leftover {})
  earlier_count = moves.vacated.size
  spec names = batch.names()
  for i, found in reverse batch.find_in(real, batch.stored) {
    invariant clears_only(old real, real, names, removed) and has_same_links(old real, real)
    invariant if batch.stored is some(folder) {
      overwrites_only(old real, real, chain_from(old real, folder))
    }

    target = batch.targets[i]
    stored = found else {
      if target.is_chosen and target.current is none { fail :missing("{target.route}") }
      continue
    }

    prove names.has(target.name)
      and is_open_to(old real, stored.slot.sector, stored.slot.position, names)
    spec earlier = real
    leftovers[i] = clear_old_version(edit real, session, target, stored, edit moves)
    proof entry_is_cleared(old real, earlier, real, names, removed, stored.slot, leftovers[i].file)
    spec removed += [leftovers[i].file]
  }

  touched = moves.vacated[earlier_count..].map(slot => slot.sector)
  emptied = Set.of(touched.filter(sector => folders.has_no_entries(real, sector)))
  if not emptied.is_empty() and batch.stored is some(folder) {
    spec vacated = real
    folders.drop_emptied(edit real, folder, emptied)
    proof folders.links_are_kept(old real, vacated, folder)
    proof removals_join(old real, vacated, real, names, removed, [], [])
    moves.freed += emptied.keys().map(Run.of_one)
  }

  (leftovers, proof_only(removed))
}

// Removes a target's old version. If its entry can stay, a folder is left alone, and a file keeps
// just the entry.
fn clear_old_version(
  edit real: View,
  session: Session,
  target: Target,
  stored: Found,
  edit moves: Moves,
) -> Leftover fails Error {
  proved require stored.slot.sector >= real.layout.root()
  claim if succeeds { takes_out_only(old real, real, stored.slot, result.file) }
  claim if succeeds {
    result.file == Extents {}
      or (volume.extents_of(old real, stored) returns file and result.file == file)
  }

  var leftover = Leftover {}
  stays = target.current is some(source) and can_stay(session, stored, source)
  if (stored.entry.node, target.current?.entry.node) is (:folder(first), some(:folder(wanted))) {
    // Moving it keeps no change, so it needn't have been chosen.
    if not stays { leftover.folder = trim_folder(edit real, first, wanted) }
  } else if target.is_chosen {
    leftover.file = volume.release(edit real, stored, target.route)
    moves.freed += leftover.file.outside(target.file)
  } else {
    return leftover
  }

  if stays { return leftover }

  if stored.entry.node is :folder(first) and leftover.folder != first {
    moves.freed.push(Run.of_one(first))
  }

  moves.vacated.push(stored.slot)
  _ = folders.vacate(edit real, stored.slot)
  leftover
}

// Frees a folder's first sector if that's empty, and isn't the one that the session has. Returns
// the first that's left.
fn trim_folder(edit real: View, first: Int, wanted: Int) -> Int? {
  claim volume.has_freed(old real, real, Extents {})

  if first == wanted or not folders.has_no_entries(real, first) { return first }

  next = chain.next(real, first)
  folders.release(edit real, first)
  if next == chain.no_link { none } else { next }
}

// Moves the folders that `clear_folder` took out of their parent, and notes where they now begin.
fn move_folders(edit real: View, session: Session, batch: Batch, edit leftovers: [Leftover])
    fails Error {
  claim if succeeds { adds_only(old real, real, [], []) }

  for i, target in batch.targets {
    if leftovers[i].folder is some(first) and target.current?.entry.node is some(:folder(wanted)) {
      leftovers[i].folder = move_folder(edit real, session, first, wanted)
    }
  }
}

// Adds what the session has at a batch's chosen paths to a real folder, and the folders that lead
// to others. It notes in `homes` where those are.
fn fill_folder(
  edit real: View,
  session: Session,
  folder: Int,
  batch: Batch,
  leftovers: [Leftover],
  edit homes: List<Int?>,
  edit moves: Moves,
) -> ProofOnly<List<Extents>> fails Error {
  claim if succeeds {
    adds_only(old real, real, batch.names(), result)
      and overwrites_only(old real, real, chain_from(old real, folder))
  }

  claim if succeeds {
    every file in result {
      any add_file returned each { each.0 == file }
    }
  }

  spec var added = List<Extents>()
  source_folder = batch.current else return proof_only(added)
  if batch.targets.all(target => target.current is none) { return proof_only(added) }

  var newcomers = List<Newcomer>(), is_misordered = false
  spec names = batch.names()
  for i, stored in batch.find_in(real, folder) {
    invariant adds_only(old real, real, names, added) and has_same_links(old real, real)
    invariant overwrites_only(old real, real, chain_from(old real, folder))

    target = batch.targets[i]
    source = target.current else continue
    spec earlier = real
    node: Node = match (source.entry.node, stored?.entry.node) {
      (:file(_), _) if not target.is_chosen => continue
      (:file(_), _) => {
        (file, location) = add_file(edit real, session, target, leftovers[i].file, edit moves)
        spec added += [file]
        :file(location)
      }
      // Replacing this file would commit its removal, which nobody chose.
      (:folder(_), some(:file(_))) => fail :not_a_folder("{target.route}")
      (:folder(wanted), some(:folder(first))) => {
        if first != wanted { moves.put_off.push("{target.route}") }
        :folder(first)
      }
      (:folder(wanted), none) => {
        first = leftovers[i].folder else place_folder(edit real, session, wanted, target.is_chosen)
        if first != wanted { moves.missed.push((sector_place(wanted), "{target.route}")) }
        :folder(first)
      }
    }

    prove adds_only(old real, real, names, added) and only_takes(earlier, real)
    if node is :folder(first) and target.below is some(below) { homes[below] = first }

    entry = Entry { name: target.name, node }
    prove names.has(entry.name)
    if stored is some(staying) {
      if staying.entry != entry {
        spec with_data = real
        folders.put(edit real, staying.slot, entry)
        proof entry_is_added(old real, with_data, real, names, added, staying.slot, entry.name)
      }

      if staying.slot != source.slot { moves.put_off.push("{target.route}") }
      is_misordered = is_misordered or session.is_out_of_order(real, staying.slot.sector)
    } else {
      newcomers.push(Newcomer { target, entry, wanted: source.slot })
    }
  }

  if not newcomers.is_empty() or is_misordered {
    spec with_data = real
    proof chain.chain_is_unique(real, folder, chain_from(old real, folder))
    place_entries(edit real, session, folder, source_folder, newcomers, is_misordered, edit moves)
    proof additions_join(old real, with_data, real, names, added, names_of(newcomers), [])
  }

  proof_only(added)
}

// Copies a file of the session to the real volume. Returns where it went, and what its entry should
// say there.
fn add_file(
  edit real: View,
  session: Session,
  target: Target,
  previous: Extents,
  edit moves: Moves,
) -> (Extents, Location) fails Error {
  claim if succeeds {
    only_takes(old real, real)
      and every number: Int { result.0.owns(number) == is_taken(old real, real, number) }
  }

  placed = place_file(edit real, session, target.file, previous)
  for run in target.file.outside(placed) {
    moves.missed.push((sector_place(run.start), "{target.route}"))
  }

  spec with_data = real
  location = placed.store(edit real)
  proof bitmap.bitmap_is_kept(with_data, real)
  (placed, location)
}
