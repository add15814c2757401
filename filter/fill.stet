// The second half of a plan, which adds the session's versions to the real volume.

part of plan

// Moves the folders that `clear_folder` took out of their parent, and notes where they now begin.
fn move_folders(edit real: View, session: Session, edit batch: Batch) fails Error {
  from constants
  claim batch.has_targets_of(old batch)
  claim if succeeds { adds_only(old real, real, [], []) }

  for edit target in batch.targets {
    first = target.leftover.folder else continue
    some(:folder(wanted)) = target.seen?.entry.node else continue
    target.leftover.folder = move_folder(edit real, session, first, wanted)
  }
}

// Where the real folder of the batch at this position begins, now that its parent is filled.
data Home { batch: Int, first: Int }

// Adds what the session has at a batch's included paths to its real folder, and the folders that
// lead to others. Returns where those folders are.
fn fill_folder(
  edit real: View,
  session: Session,
  batch: Batch,
  edit moves: Moves,
) -> (List<Home>, ProofOnly<List<Extents>>) fails Error {
  claim if succeeds { adds_only(old real, real, batch.names(), result.1) }
  claim if succeeds and batch.stored is some(folder) {
    overwrites_only(old real, real, chain_from(old real, folder))
  }

  claim if succeeds {
    every file in result.1 {
      any add_file returned each { each.0 == file }
    }
  }

  spec var added = List<Extents>()
  (some(folder), some(source_folder)) =
    (batch.stored, batch.seen) else return ([], proof_only(added))

  if batch.targets.all(target => target.seen is none) { return ([], proof_only(added)) }

  var homes = List<Home>(), newcomers = List<Newcomer>(), is_misordered = false
  spec names = batch.names()
  for i, stored in batch.find_in(real, folder) {
    invariant adds_only(old real, real, names, added) and has_same_links(old real, real)
    invariant overwrites_only(old real, real, chain_from(old real, folder))

    target = batch.targets[i]
    source = target.seen else continue
    if not (target.is_included or source.entry.is_folder()) { continue }

    spec earlier = real
    node: Node = if source.entry.node is :folder(wanted) {
      first = add_folder(edit real, session, target, wanted, stored, edit moves)
      if target.below is some(below) { homes.push(Home { batch: below, first }) }
      :folder(first)
    } else {
      (file, location) = add_file(edit real, session, target, edit moves)
      spec added += [file]
      :file(location)
    }

    prove adds_only(old real, real, names, added) and only_takes(earlier, real)
    entry = Entry { name: target.name, node }
    prove names.has(entry.name)
    if stored is some(staying) {
      spec with_data = real
      update_entry(edit real, target, staying, entry, edit moves)
      proof if staying.entry != entry {
        entry_is_added(old real, with_data, real, names, added, staying.slot, entry.name)
      }

      is_misordered = is_misordered or session.is_out_of_order(real, staying.slot.sector)
    } else {
      newcomers.push(Newcomer { target, entry, wanted: source.slot })
    }
  }

  if not newcomers.is_empty() or is_misordered {
    spec with_data = real
    proof chain.chain_is_unique(real, folder, chain_from(old real, folder))
    place_entries(edit real, session, folder, source_folder, newcomers, is_misordered, edit moves)
    proof additions_join(old real, with_data, real, names, added, names_of(newcomers), [])
  }

  (homes, proof_only(added))
}

// Copies a file of the session to the real volume. Returns where it went, and what its entry should
// say there.
fn add_file(
  edit real: View,
  session: Session,
  target: Target,
  edit moves: Moves,
) -> (Extents, Location) fails Error {
  claim if succeeds {
    only_takes(old real, real)
      and every number: Int { result.0.owns(number) == is_taken(old real, real, number) }
  }

  placed = place_file(edit real, session, target.file, target.leftover.file)
  for run in target.file.outside(placed) { moves.missed_sectors.push((run.start, target.route)) }

  spec with_data = real
  location = placed.store(edit real)
  proof bitmap.bitmap_is_unchanged(with_data, real)
  (placed, location)
}

// Returns where the real folder begins that stands for the session's at `wanted`. It's the one that
// has stayed, or that was taken out to be moved, or else a new and empty one.
fn add_folder(
  edit real: View,
  session: Session,
  target: Target,
  wanted: Int,
  staying: Found?,
  edit moves: Moves,
) -> Int fails Error {
  claim if succeeds {
    identical(real, old real) or took_blank(old real, real, result)
  }

  match staying?.entry.node {
    // Replacing this file would commit its removal, which nobody chose.
    some(:file(_)) => fail :not_a_folder("{target.route}")
    some(:folder(first)) => {
      if first != wanted { moves.put_off.push(target.route) }
      first
    }
    none => {
      first =
        target.leftover.folder else place_folder(edit real, session, wanted, target.is_included)
      if first != wanted { moves.missed_sectors.push((wanted, target.route)) }
      first
    }
  }
}

// Brings an entry that has stayed in its slot up to date.
fn update_entry(edit real: View, target: Target, staying: Found, entry: Entry, edit moves: Moves) {
  if staying.entry != entry { folders.put(edit real, staying.slot, entry) }
  if target.seen?.slot != staying.slot { moves.put_off.push(target.route) }
}
