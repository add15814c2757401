// Works out what has to change on the real volume for some paths to be as the session has them.
//
// A sector of a folder or of the bitmap is shared by many files, so it's never copied from the
// session. The plan starts from the real volume's own, and edits only the chosen paths' entries and
// bits. All that crosses over is names, sizes and the chosen files' data.

import ../errors { Error }
import ../fs/entry { Entry }
import ../fs/extents { Extents }
import ../fs/folders { Found }
import ../fs/paths { Route }
import ../fs/view { View }
import ../fs/volume
import ./placement { place_entry, place_file, place_folder }
import ./session { Session }

// Leaves the plan in the draft of `real`.
pub fn plan_commit(edit real: View, session: Session, chosen: [Route]) fails Error {
  // In this order, a folder comes before what it holds.
  var routes = chosen.sorted_by(route => route.names[..])
  routes.dedup()

  // All old versions go first, since any new one may want their space, as it does after a rename.
  var previous = List.filled(routes.size, Extents {})
  for i, route in reverse routes { previous[i] = clear_old_version(edit real, session, route) }
  for i, route in routes { add_new_version(edit real, session, route, previous[i]) }

  disk = real.disk
  real.draft.retain((number, bytes) => bytes != disk[number])
}

// Removes what the real volume has at a route, unless the session has the same kind of thing there.
// Then a folder is left alone, and a file keeps its entry, while its extents are freed and
// returned.
fn clear_old_version(edit real: View, session: Session, route: Route) -> Extents fails Error {
  current = paths.locate(session.view, route)
  stored = paths.locate(real, route) else {
    if current is none { fail :missing("{route}") }
    return Extents {}
  }

  if current?.entry.is_folder() != stored.entry.is_folder() {
    volume.delete(edit real, stored, route)
    return Extents {}
  }

  :file(location) = stored.entry.node else return Extents {}
  file = Extents.load(real, location)
  file.release(edit real)
  file
}

// Walks down a route in the session and the real volume together, and adds what's missing.
fn add_new_version(edit real: View, session: Session, route: Route, previous: Extents) fails Error {
  if paths.locate(session.view, route) is none { return }

  var source_folder = real.layout.root(), real_folder = real.layout.root()
  for depth, name in route.names {
    source =
      folders.find(session.view, source_folder, name) else panic("the route was just followed")
    stored = folders.find(real, real_folder, name)
    match source.entry.node {
      :folder(inner) => {
        source_folder = inner
        real_folder = match stored?.entry.node {
          some(:folder(existing)) => existing
          // Replacing this file would commit its removal, which nobody chose.
          some(:file(_)) => fail :not_a_folder("{route.prefix(depth + 1)}")
          none => add_folder(edit real, session, real_folder, source, inner)
        }
      }
      :file(location) => {
        file = place_file(edit real, session, Extents.load(session.view, location), previous)
        slot = stored?.slot else { place_entry(edit real, session, real_folder, source) }
        placed = file.store(edit real)
        folders.put(edit real, slot, Entry { name, node: :file(placed) })
      }
    }
  }
}

fn add_folder(edit real: View, session: Session, parent: Int, source: Found, folder: Int) -> Int
    fails Error {
  placed = place_folder(edit real, session, folder)
  slot = place_entry(edit real, session, parent, source)
  folders.put(edit real, slot, Entry { name: source.entry.name, node: :folder(placed) })
  placed
}
