// The first half of a plan, which takes the old versions off the real volume.

part of plan

// Removes what the real volume has at a batch's targets, apart from the entries that can stay, and
// gives each target its leftover.
fn clear_folder(
  edit real: View,
  session: Session,
  edit batch: Batch,
  edit moves: Moves,
) -> ProofOnly<List<Extents>> fails Error {
  from constants
  claim batch.has_targets_of(old batch)
  claim if succeeds { clears_only(old real, real, (old batch).names(), result) }
  claim if succeeds and batch.stored is some(folder) {
    overwrites_only(old real, real, chain_from(old real, folder))
  }

  claim if succeeds {
    every file in result {
      any clear_old_version returned each { each.leftover.file == file }
    }
  }

  // Each version that it clears is the one with a target's name in this folder.
  claim before clear_old_version(_, _, target, stored) {
    old batch.stored == stored.folder and folders.is_found(old real, stored, target.name)
  }

  spec var removed = List<Extents>()
  if batch.targets.is_empty() { return proof_only(removed) }

  var vacated_in = List<Int>()
  spec names = batch.names()
  old_versions = batch.find_in(real, batch.stored)
  for i, found in reverse old_versions {
    invariant batch.has_targets_of(old batch)
    invariant clears_only(old real, real, names, removed) and has_same_links(old real, real)
    invariant if batch.stored is some(folder) {
      overwrites_only(old real, real, chain_from(old real, folder))
    }

    target = batch.targets[i]
    stored = found else {
      if target.is_included and target.seen is none { fail :missing("{target.route}") }
      continue
    }

    prove names.has(target.name)
      and is_open_to(old real, stored.slot.sector, stored.slot.position, names)
    spec earlier = real
    cleared = clear_old_version(edit real, session, target, stored, edit moves)
    if cleared.is_vacated { vacated_in.push(stored.slot.sector) }
    spec file = cleared.leftover.file
    proof entry_is_cleared(old real, earlier, real, names, removed, stored.slot, file)
    spec removed += [file]
    batch.targets[i].leftover = take cleared.leftover
  }

  emptied = Set.of(vacated_in.filter(sector => folders.has_no_entries(real, sector)))
  if not emptied.is_empty() and batch.stored is some(folder) {
    spec vacated = real
    folders.drop_emptied(edit real, folder, emptied)
    proof folders.links_are_unchanged(old real, vacated, folder)
    proof removals_join(old real, vacated, real, names, removed, [], [])
    moves.freed += emptied.keys().map(Run.of_one)
  }

  proof_only(removed)
}

// What `clear_old_version` left, and whether it took the entry out of its slot.
data Cleared { leftover: Leftover, is_vacated: Bool = false }

// Removes a target's old version. If its entry can stay, a folder is left alone, and a file keeps
// just the entry.
fn clear_old_version(
  edit real: View,
  session: Session,
  target: Target,
  stored: Found,
  edit moves: Moves,
) -> Cleared fails Error {
  proved require stored.slot.sector >= real.layout.root()
  claim if succeeds {
    takes_out_only(old real, real, stored.slot, result.leftover.file)
  }

  claim if succeeds {
    result.leftover.file == Extents {}
      or (volume.extents_of(old real, stored) returns file and result.leftover.file == file)
  }

  var leftover = Leftover {}
  stays = target.seen is some(source) and can_stay(session, stored, source)
  if (stored.entry.node, target.seen?.entry.node) is (:folder(first), some(:folder(wanted))) {
    // Moving it commits no change, so it needn't be included.
    if not stays { leftover.folder = trim_folder(edit real, first, wanted) }
  } else if target.is_included {
    leftover.file = volume.release(edit real, stored, target.route)
    moves.freed += leftover.file.outside(target.file)
  } else {
    return Cleared { leftover }
  }

  if stays { return Cleared { leftover } }

  if stored.entry.node is :folder(first) and leftover.folder != first {
    moves.freed.push(Run.of_one(first))
  }

  moves.vacated.push(stored.slot)
  _ = folders.vacate(edit real, stored.slot)
  Cleared { leftover, is_vacated: true }
}

// Frees a folder's first sector if that's empty, and isn't the one that the session has. Returns
// the first that's left.
fn trim_folder(edit real: View, first: Int, wanted: Int) -> Int? {
  claim volume.has_freed(old real, real, Extents {})

  if first == wanted or not folders.has_no_entries(real, first) { return first }

  next = chain.next(real, first)
  folders.release(edit real, first)
  if next == chain.no_link { none } else { next }
}
