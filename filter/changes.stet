// Finds the paths where the session and the real volume differ.

import ../errors { Error }
import ../fs/entry { Entry, Node }
import ../fs/extents { Extents, Location }
import ../fs/folders
import ../fs/paths { Route }
import ../fs/view { View }
import ./session { Session }

// What one path leads to on the real volume, and in the session.
data Sides { stored: Node? = none, current: Node? = none }

// Returns the paths at or below the route that were added, removed or edited, sorted.
pub fn find_changes(real: View, session: Session, route: Route) -> List<Text> fails Error {
  top = Sides { stored: paths.node_at(real, route), current: paths.node_at(session.view, route) }
  if top == Sides {} { fail :missing("{route}") }

  var changed = List<Text>()
  var visited = Set<Int>()
  var waiting: List<(Text, Sides)> = [("{route}", top)]
  while waiting.pop() is some((path, sides)) {
    if not is_unchanged(real, session, sides) { changed.push(path) }

    // The real volume was checked at the start, but a session can write anything.
    if sides.current is some(:folder(folder)) {
      for sector in folders.sectors_of(session.view, folder) {
        if not visited.add(sector) { fail :damaged("the folder {path} shares sector {sector}") }
      }
    }

    var children = Map<Text, Sides>()
    for child in entries_of(real, sides.stored) {
      children[child.name] = Sides { stored: child.node }
    }

    for child in entries_of(session.view, sides.current) {
      children.get_or_insert(child.name, Sides {}).current = child.node
    }

    for name, child in children {
      waiting.push((if path.is_empty() { name } else { "{path}/{name}" }, child))
    }
  }

  changed.sorted()
}

fn entries_of(view: View, node: Node?) -> List<Entry> fails Error {
  if node is some(:folder(folder)) { folders.entries(view, folder) } else { [] }
}

fn is_unchanged(real: View, session: Session, sides: Sides) -> Bool fails Error {
  match (sides.stored, sides.current) {
    (some(:folder(_)), some(:folder(_))) => true
    (some(:file(stored)), some(:file(current))) => has_same_bytes(real, stored, session, current)
    else => false
  }
}

fn has_same_bytes(real: View, stored: Location, session: Session, current: Location) -> Bool
    fails Error {
  if stored.size != current.size { return false }

  (before, now) = (Extents.load(real, stored), Extents.load(session.view, current))
  var is_untouched = before.runs == now.runs
  for run in now.runs { session.each_changed(run, _ => is_untouched = false) }
  is_untouched or before.has_contents_of(real, now, session.view)
}
