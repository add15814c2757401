// Finds the paths where the session and the real volume differ.

import ../block/sectors { Run }
import ../errors { Error }
import ../fs/entry { Entry, Node }
import ../fs/extents { Extents, Location }
import ../fs/folders
import ../fs/paths { Route, is_in_tree }
import ../fs/view { View }
import ./batches { gather }
import ./session { Session }

// What one path leads to on the real volume, and in the session. It has moved if the real volume
// doesn't have the session's entry for it as it is.
data Sides { stored: Node? = none, seen: Node? = none, has_moved: Bool = false }

// What counts as a change.
pub type Comparison =
  // A path was added, removed or edited.
  | by_contents
  // That, or it lies somewhere else.
  | by_sectors

// Returns the paths at or below the route that have changed, sorted.
pub fn find_changes(
  real: View,
  session: Session,
  route: Route,
  comparison: Comparison,
) -> List<Route> fails Error {
  // Nothing outside a folder is listed, not even a neighbor whose name begins with the folder's.
  claim if succeeds {
    every each in result { is_in_tree(each.path, route.path) }
  }

  var top = Sides { stored: paths.node_at(real, route), seen: paths.node_at(session.view, route) }

  if top == Sides {} { fail :missing("{route}") }
  if comparison is :by_sectors { top.has_moved = has_moved(real, session, route) }

  var changed = List<Route>()
  var visited = Set<Int>()
  var waiting: List<(Route, Sides)> = [(route, top)]
  while waiting.pop() is some((here, sides)) {
    invariant every each in waiting { is_in_tree(each.0.path, route.path) }

    is_same = match comparison {
      :by_contents => is_unchanged(real, session, sides)
      :by_sectors => has_same_sectors(session, sides)
    }

    // The real volume was checked at the start, but a session can write anything.
    if sides.seen is some(:folder(folder)) {
      for sector in folders.sectors_of(session.view, folder) {
        if not visited.add(sector) { fail :damaged("the folder {here} shares sector {sector}") }
      }
    }

    var children = Map<Text, Sides>()
    for child in entries_of(real, sides.stored) {
      children[child.name] = Sides { stored: child.node }
    }

    for child in entries_of(session.view, sides.seen) {
      children.get_or_insert(child.name, Sides {}).seen = child.node
    }

    if comparison is :by_sectors
        and (sides.stored, sides.seen) is (some(:folder(stored)), some(:folder(seen))) {
      for slot in folders.unmatched_slots(session.view, seen, real, stored) {
        children[folders.entry_in(session.view, slot).name].has_moved = true
      }
    }

    for name, child in children { waiting.push((here.child(name), child)) }
    if not is_same { changed.push(here) }
  }

  changed.sorted()
}

// Returns those of the routes that a restart would leave as they are.
pub fn unchanged_among(real: View, session: Session, routes: [Route]) -> List<Route> fails Error {
  var unchanged = List<Route>()
  for batch in gather(real, session, routes) {
    for i, stored in batch.find_in(real, batch.stored) {
      target = batch.targets[i]
      sides = Sides { stored: stored?.entry.node, seen: target.seen?.entry.node }
      if target.is_included and is_unchanged(real, session, sides) { unchanged.push(target.route) }
    }
  }

  unchanged
}

// Whether both sides have an entry for a route, but not just the same one in the same place.
fn has_moved(real: View, session: Session, route: Route) -> Bool fails Error {
  if route.is_root() { return false }
  stored = paths.locate(real, route) else return false
  seen = paths.locate(session.view, route) else return false
  folders.unmatched_slots(session.view, seen.folder, real, stored.folder).has(seen.slot)
}

fn has_same_sectors(session: Session, sides: Sides) -> Bool fails Error {
  if sides.has_moved or sides.stored != sides.seen { return false }
  some(:file(location)) = sides.seen else return true
  is_untouched(session, Extents.load(session.view, location).owned())
}

fn entries_of(view: View, node: Node?) -> List<Entry> fails Error {
  if node is some(:folder(folder)) { folders.entries(view, folder) } else { [] }
}

fn is_unchanged(real: View, session: Session, sides: Sides) -> Bool fails Error {
  match (sides.stored, sides.seen) {
    (some(:folder(_)), some(:folder(_))) => true
    (some(:file(stored)), some(:file(seen))) => has_same_bytes(real, stored, session, seen)
    else => false
  }
}

fn has_same_bytes(real: View, stored: Location, session: Session, seen: Location) -> Bool
    fails Error {
  if stored.size != seen.size { return false }

  (before, now) = (Extents.load(real, stored), Extents.load(session.view, seen))
  (before.runs == now.runs and is_untouched(session, now.runs))
    or before.has_contents_of(real, now, session.view)
}

fn is_untouched(session: Session, runs: [Run]) -> Bool {
  var has_none = true
  for run in runs { session.each_changed(run, _ => has_none = false) }
  has_none
}
