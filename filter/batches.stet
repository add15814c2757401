// Groups a commit's paths by their folders. A folder can only be searched from its start, so a
// commit handles all of a folder's paths at once.

import ../errors { Error }
import ../fs/extents { Extents }
import ../fs/folders { Found }
import ../fs/paths { Route }
import ../fs/view { View }
import ../fs/volume { extents_of }
import ./session { Session }

// A path that the plan includes, or a folder above one that may have to be made or moved.
pub data Target {
  route: Route,
  name: Str,
  is_included: Bool = false,
  // The session's entry for it.
  seen: Found? = none,
  // The session's sectors for it, if it's an included file.
  file: Extents = Extents {},
  // The position of the batch that has the paths inside it.
  below: Int? = none,
  // What its old version left, once the plan has cleared that.
  leftover: Leftover = Leftover {},
}

// What a path's new version may take over from its old one: a file's sectors, which have been
// freed, or the first sector of a folder that has been taken out of its parent.
pub data Leftover { file: Extents = Extents {}, folder: Int? = none }

// The targets in one folder, sorted by name, and where that folder begins as it's `stored` on the
// real volume and `seen` in the session. The plan updates `stored` if it moves or makes the folder.
pub data Batch { targets: List<Target> = [], stored: Int? = none, seen: Int? = none }

pub spec fn names_in(routes: [Route]) -> [Str] { routes.flat_map(route => route.names()) }

// Whether each target has a name from these routes, and is one of them if it counts as included.
pub spec fn Batch.is_for(self, included: [Route]) -> Bool {
  every target in @targets {
    names_in(included).has(target.name) and (not target.is_included or included.has(target.route))
  }
}

// Whether two batches are for the same paths in the same folder, whatever their leftovers.
pub spec fn Batch.has_targets_of(self, other: Batch) -> Bool {
  @stored == other.stored and @targets.size == other.targets.size and every i, target in @targets {
    twin = other.targets[i]
    target.route == twin.route
      and target.name == twin.name
      and target.is_included == twin.is_included
  }
}

// The root's batch comes first, and each other comes after its parent's.
pub fn gather(real: View, session: Session, included: [Route]) -> List<Batch> fails Error {
  from included
  claim if succeeds {
    every batch in result { batch.is_for(included) }
  }

  var batches = group(included)
  batches[0].stored = real.layout.root()
  batches[0].seen = real.layout.root()
  for at in 0..batches.size {
    batches[at].look_up_in(session)
    if batches[at].targets.all(target => target.below is none) { continue }

    stored = batches[at].find_in(real, batches[at].stored)
    targets = replace(edit batches[at].targets, [])
    for i, target in take targets {
      if target.below is some(below) {
        batches[below].stored = folder_of(stored[i])
        batches[below].seen = folder_of(target.seen)
      }

      // Most often, the folders above a path need nothing done.
      if target.is_included or not is_in_place(real, session, stored[i], target.seen) {
        batches[at].targets.push(target)
      }
    }
  }

  batches
}

// Fills in what the session has for each target.
fn Batch.look_up_in(edit self, session: Session) fails Error {
  seen = @find_in(session.view, @seen)
  for i, found in take seen {
    edit target = @targets[i]
    if target.is_included and found is some(source) {
      target.file = extents_of(session.view, source)
    }

    target.seen = found
  }
}

fn group(included: [Route]) -> List<Batch> {
  claim every batch in result { batch.is_for(included) }

  var batches: List<Batch> = [Batch {}]
  var sorted = List.filled_by(included.size, i => (included[i].names(), i))
  sorted.sort()
  for (names, i) in sorted {
    var at = 0
    for depth, name in names {
      // In this order, an included folder is met before the paths inside it.
      is_included = depth == names.size - 1
      if batches[at].targets.last()?.name != name {
        route = if is_included { included[i] } else { Route.of_names(names[..=depth]) }
        batches[at].targets.push(Target { route, name, is_included })
      }

      if is_included { break }

      last = batches[at].targets.size - 1
      if batches[at].targets[last].below is some(below) {
        at = below
      } else {
        batches[at].targets[last].below = batches.size
        at = batches.size
        batches.push(Batch {})
      }
    }
  }

  batches
}

// Returns each target's entry in a folder, which may not exist.
pub fn Batch.find_in(self, view: View, folder: Int?) -> List<Found?> fails Error {
  claim if succeeds {
    result.size == @targets.size and every i, each in result {
      if each is some(found) {
        folder == found.folder and folders.is_found(view, found, @targets[i].name)
      }
    }
  }

  claim if succeeds and folder is some(first) { folders.is_folder(view, first) }

  first = folder else return @targets.map(_ => none)
  if @targets is [target] { return [folders.find(view, first, target.name)] }
  folders.find_each(view, first, @targets.map(target => target.name))
}

pub spec fn Batch.names(self) -> [Str] {
  claim every target in @targets { result.has(target.name) }

  @targets.map(target => target.name)
}

// Whether both sides have the same entry in the same place.
fn is_in_place(real: View, session: Session, stored: Found?, seen: Found?) -> Bool {
  (some(one), some(other)) = (stored, seen) else return false
  one.slot == other.slot
    and one.entry == other.entry
    and not session.is_out_of_order(real, one.slot.sector)
}

fn folder_of(found: Found?) -> Int? {
  if found?.entry.node is some(:folder(first)) { first } else { none }
}
