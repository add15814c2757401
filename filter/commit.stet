// Works out what has to change on the real volume for some paths to be as the session has them.
//
// A sector of a folder or of the bitmap is shared by many files, so it's never copied from the
// session. The plan starts from the real volume's own, and edits only the chosen paths' entries and
// bits. All that crosses over is names, sizes and the chosen files' data.

part proofs/commit

import ../errors { Error }
import ../fs/bitmap { is_in_use }
import ../fs/chain { chain_from }
import ../fs/entry { Entry, is_named }
import ../fs/extents { Extents, Location }
import ../fs/folders { Found, entry_at, is_vacant_at }
import ../fs/paths { Route }
import ../fs/view { View }
import ../fs/volume { removes_only }
import ./placement { can_stay, is_taken, only_takes, place_entry, place_file, place_folder }
import ./session { Session }

// The chosen files' sectors, as `clear_old_version` and `add_new_version` returned them.
pub spec data Versions { removed: List<Extents>, added: List<Extents> }

// Leaves the plan in the draft of `real`.
pub fn plan_commit(edit real: View, session: Session, chosen: [Route]) -> ProofOnly<Versions>
    fails Error {
  proved require real.overlay is none

  // No neighbor's entry is lost or changed, and none comes along from the session.
  claim if succeeds {
    has_other_entries_of(real, old real, names_in(chosen), result.removed)
  }

  claim if succeeds {
    has_other_entries_of(old real, real, names_in(chosen), result.added)
  }

  // Those claims leave out the result's sectors, so it mustn't have any but the chosen files'.
  claim if succeeds {
    (every file in result.removed {
      any clear_old_version returned each { each == file }
    })
      and every file in result.added {
        any add_new_version returned each { each == file }
      }
  }

  claim before clear_old_version(_, _, route) { chosen.has(route) }
  claim before add_new_version(_, _, route) { chosen.has(route) }

  // In this order, a folder comes before what it holds.
  var routes = chosen.sorted_by(route => route.names[..])
  routes.dedup()
  spec names = names_in(chosen)
  prove every route in routes { chosen.has(route) }
  prove every route in routes {
    every name in route.names { names.has(name) }
  }

  // All old versions go first, since any new one may want their space, as it does after a rename.
  var previous = List.filled(routes.size, Extents {})
  spec var versions = Versions { removed: [], added: [] }
  for i, route in reverse routes {
    // Both claims hold after each path, of the versions that have been handled so far.
    invariant versions.agree(old real, real, names)

    spec earlier = real
    previous[i] = clear_old_version(edit real, session, route)
    proof removal_is_added(old real, earlier, real, names, versions, route.name(), previous[i])
    spec versions.removed += [previous[i]]
  }

  for i, route in routes {
    spec earlier = real
    file = add_new_version(edit real, session, route, previous[i])
    proof addition_is_added(old real, earlier, real, names, versions, route.names, file)
    spec versions.added += [file]
  }

  drop_unchanged(edit real)
  proof_only(versions)
}

pub spec fn names_in(routes: [Route]) -> [Str] { routes.flat_map(route => route.names) }

// Whether a volume has each entry that another has under some other name than these, in the same
// place. The sectors of these files hold data, and are left out.
pub spec fn has_other_entries_of(view: View, other: View, names: [Str], files: [Extents]) -> Bool {
  every number in other.layout.root()..other.layout.sector_count {
    if is_in_use(other, number) and not any file in files { file.owns(number) } {
      every position in 0..4 {
        is_open_to(other, number, position, names)
          or (is_in_use(view, number)
            and entry_at(view, number, position) == entry_at(other, number, position))
      }
    }
  }
}

fn drop_unchanged(edit real: View) {
  proved require real.overlay is none
  claim real.has_base_of(old real)
    and every number: Int { real.at(number) == (old real).at(number) }

  disk = real.disk
  real.draft.retain((number, bytes) => disk.get(number) != bytes)
}

// Removes what the real volume has at a route. If its entry can stay, a folder is left alone, and a
// file keeps just the entry. Returns a file's extents, which are freed.
fn clear_old_version(edit real: View, session: Session, route: Route) -> Extents fails Error {
  claim if succeeds {
    if paths.locate(old real, route) returns some(found) {
      removes_only(old real, real, found, result)
        and volume.extents_of(old real, found) returns file
        and result == file
    } else {
      identical(real, old real) and result == Extents {}
    }
  }

  claim if succeeds {
    route.names.size > 0 and clears_only(old real, real, route.name(), result)
  }

  current = paths.locate(session.view, route)
  stored = paths.locate(real, route) else {
    if current is none { fail :missing("{route}") }
    return Extents {}
  }

  file = volume.extents_of(real, stored)
  if current is some(source) and can_stay(real, session, stored, source) {
    file.release(edit real)
  } else {
    volume.delete(edit real, stored, route)
  }

  file
}

// Adds what the session has at a route, and any folders that it needs. Returns a file's sectors.
fn add_new_version(edit real: View, session: Session, route: Route, previous: Extents) -> Extents
    fails Error {
  claim if succeeds {
    adds_only(old real, real, route.names, result) and is_new(old real, real, result)
  }

  source = paths.locate(session.view, route) else return Extents {}
  :file(location) = source.entry.node else {
    _ = add_folders(edit real, session, route)
    return Extents {}
  }

  parent = add_folders(edit real, session, route.parent())
  spec with_folders = real
  file = add_file(edit real, session, parent, source, location, previous)
  proof name_is_among(old real, with_folders, route.parent().names, route.names)
  proof additions_join(old real, with_folders, real, route.names, source.entry.name, file)
  file
}

// Walks down a route of folders in the session and the real volume together, and adds those that
// are missing. Returns the last, on the real volume.
fn add_folders(edit real: View, session: Session, route: Route) -> Int fails Error {
  claim if succeeds { adds_only(old real, real, route.names, Extents {}) }

  var source_folder = real.layout.root(), real_folder = real.layout.root()
  for depth, name in route.names {
    source =
      folders.find(session.view, source_folder, name) else panic("the route was just followed")
    :folder(inner) = source.entry.node else panic("the route led through folders")
    source_folder = inner
    spec earlier = real
    real_folder = match folders.find(real, real_folder, name)?.entry.node {
      some(:folder(existing)) => existing
      // Replacing this file would commit its removal, which nobody chose.
      some(:file(_)) => fail :not_a_folder("{route.prefix(depth + 1)}")
      none => add_folder(edit real, session, real_folder, source, inner)
    }

    proof additions_join(old real, earlier, real, route.names, name, Extents {})
  }

  real_folder
}

fn add_folder(edit real: View, session: Session, parent: Int, source: Found, folder: Int) -> Int
    fails Error {
  proved require folders.is_folder(real, parent)
  claim if succeeds { adds_only(old real, real, [source.entry.name], Extents {}) }
  claim if succeeds { overwrites_only(old real, real, parent) }

  placed = place_folder(edit real, session, folder)
  proof folder_is_kept(old real, real, parent)
  slot = place_entry(edit real, session, parent, source)
  spec with_room = real
  folders.put(edit real, slot, Entry { name: source.entry.name, node: :folder(placed) })
  proof bitmap.bitmap_is_kept(with_room, real)
  placed
}

// Copies a file of the session into a folder of the real volume, and returns where it went.
fn add_file(
  edit real: View,
  session: Session,
  parent: Int,
  source: Found,
  location: Location,
  previous: Extents,
) -> Extents fails Error {
  claim if succeeds {
    adds_only(old real, real, [source.entry.name], result) and is_new(old real, real, result)
  }

  claim if succeeds { overwrites_only(old real, real, parent) }

  name = source.entry.name
  stored = folders.find(real, parent, name)
  file = place_file(edit real, session, Extents.load(session.view, location), previous)
  spec with_data = real
  placed = file.store(edit real)
  proof bitmap.bitmap_is_kept(with_data, real)
  prove only_takes(old real, real)
  proof folder_is_kept(old real, real, parent)
  slot = stored?.slot else { place_entry(edit real, session, parent, source) }
  spec with_room = real
  folders.put(edit real, slot, Entry { name, node: :file(placed) })
  proof bitmap.bitmap_is_kept(with_room, real)
  file
}

// Whether all that's new is this file's sectors, and entries with these names. Every sector stays
// in use, every entry with another name stays as it is, and a folder's new sectors hold nothing
// else.
spec fn adds_only(before: View, after: View, names: [Str], file: Extents) -> Bool {
  after.has_base_of(before) and every number in before.layout.root()..before.layout.sector_count {
    if is_in_use(before, number) {
      is_in_use(after, number) and every position in 0..4 {
        entry_at(after, number, position) == entry_at(before, number, position)
          or (is_open_to(before, number, position, names)
            and is_open_to(after, number, position, names))
      }
    } else {
      not is_in_use(after, number)
        or file.owns(number)
        or every position in 0..4 { is_open_to(after, number, position, names) }
    }
  }
}

// Whether each of a file's sectors was free, and is now in use.
spec fn is_new(before: View, after: View, file: Extents) -> Bool {
  every number: Int {
    if file.owns(number) { is_taken(before, after, number) }
  }
}

spec fn is_open_to(view: View, sector: Int, position: Int, names: [Str]) -> Bool {
  is_vacant_at(view, sector, position)
    or any name in names { is_named(entry_at(view, sector, position), name) }
}

// Whether the only sectors in use that changed are the bitmap's and this folder's.
spec fn overwrites_only(before: View, after: View, folder: Int) -> Bool {
  every number in before.layout.root()..before.layout.sector_count {
    not is_in_use(before, number)
      or chain_from(before, folder).has(number)
      or after.at(number) == before.at(number)
  }
}
