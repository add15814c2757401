// Works out what has to change on the real volume for some paths to be as the session has them.
// A plan includes the paths that were chosen for a commit, and any strays that move with them.
//
// A sector of a folder or of the bitmap is shared by many files, so it's never copied from the
// session. The plan starts from the real volume's own, and edits only the entries and bits of the
// included paths, and of the folders above them. All that crosses over is names, sizes and the
// included files' data.

part clear, fill, proofs/plan

import ../block/sectors { Run }
import ../errors { Error }
import ../fs/bitmap { is_in_use }
import ../fs/chain { chain_from }
import ../fs/entry { Entry, Node }
import ../fs/extents { Extents, Location }
import ../fs/folders { Found, Slot, entry_at, is_vacant_at }
import ../fs/paths { Route }
import ../fs/view { View }
import ../fs/volume
import ./batches { Batch, Leftover, Target, gather, names_in }
import ./entries { Newcomer, can_stay, move_folder, names_of, place_entries }
import ./neighbors {
  additions_join, adds_only, clears_only, entry_is_added, is_data, is_open_to, overwrites_only,
}
import ./placement { is_taken, only_takes, place_file, place_folder, took_blank }
import ./session { Session }
import ./strays { Moves }

// The included files' sectors, as `clear_old_version` and `add_file` returned them.
pub spec data Versions { removed: List<Extents>, added: List<Extents> }

// Leaves the plan in the draft of `real`, and notes in `moves` what it does to places.
pub fn plan_commit(
  edit real: View,
  session: Session,
  included: [Route],
  edit moves: Moves,
) -> ProofOnly<Versions> fails Error {
  proved require real.overlay is none

  // No neighbor's entry is lost or changed, and none comes along from the session.
  claim if succeeds {
    has_other_entries_of(real, old real, names_in(included), result.removed)
  }

  claim if succeeds {
    has_other_entries_of(old real, real, names_in(included), result.added)
  }

  // Those claims leave out the result's sectors, so it mustn't have any but the included files'.
  claim if succeeds {
    (every file in result.removed {
      any clear_old_version returned each { each.leftover.file == file }
    })
      and every file in result.added {
        any add_file returned each { each.0 == file }
      }
  }

  claim before volume.release(_, _, route) { included.has(route) }
  claim before add_file(_, _, target) { included.has(target.route) }

  var batches = gather(real, session, included)
  spec names = names_in(included)
  spec var versions = Versions { removed: [], added: [] }

  // All old versions go first, since any new one may want their space, as it does after a rename.
  for at in reverse 0..batches.size {
    // The claims follow from this loop only taking away, and the next only adding.
    invariant clears_only(old real, real, names, versions.removed)

    spec (earlier, own_names) = (real, batches[at].names())
    removed = clear_folder(edit real, session, edit batches[at], edit moves)
    proof removals_join(old real, earlier, real, names, versions.removed, own_names, removed)
    spec versions.removed += removed
  }

  spec cleared = real
  for at in 0..batches.size {
    // This loop only adds.
    invariant adds_only(cleared, real, names, versions.added)

    if batches[at].stored is none { continue }

    spec earlier = real
    move_folders(edit real, session, edit batches[at])
    proof additions_join(cleared, earlier, real, names, versions.added, [], [])
    spec moved = real
    (homes, added) = fill_folder(edit real, session, batches[at], edit moves)
    proof additions_join(cleared, moved, real, names, versions.added, batches[at].names(), added)
    spec versions.added += added

    for home in homes { batches[home.batch].stored = home.first }
  }

  if session.aim is :sparing_overlay { pass_links(edit real, session) }
  drop_unchanged(edit real)
  proof neighbors_are_unchanged(old real, cleared, real, names, versions)
  proof_only(versions)
}

// Whether a volume has each entry that another has under some other name than these, in the same
// place. The sectors of these files hold data, and are left out.
pub spec fn has_other_entries_of(view: View, other: View, names: [Str], files: [Extents]) -> Bool {
  every number in other.layout.root()..other.layout.sector_count {
    if is_in_use(other, number) and not is_data(files, number) {
      every position in 0..4 {
        is_open_to(other, number, position, names)
          or (is_in_use(view, number)
            and entry_at(view, number, position) == entry_at(other, number, position))
      }
    }
  }
}

// A kept call may link its entry's sector to an uncommitted one that the session reads from a free
// sector of the disk. Changing that link on the disk too saves holding the sector. It stays free,
// and gains nothing else.
fn pass_links(edit real: View, session: Session) {
  claim writes_only_free(old real, real)

  for number in session.relinked() {
    if not bitmap.is_used(real, number) { real.draft[number] = session.view.sector(number) }
  }
}

spec fn writes_only_free(before: View, after: View) -> Bool {
  after.has_base_of(before) and every number: Int {
    is_in_use(after, number) == is_in_use(before, number)
      and (not is_in_use(before, number) or after.at(number) == before.at(number))
  }
}

fn drop_unchanged(edit real: View) {
  proved require real.overlay is none
  claim real.has_base_of(old real)
    and every number: Int { real.at(number) == (old real).at(number) }

  disk = real.disk
  real.draft.retain((number, bytes) => disk.get(number) != bytes)
}
