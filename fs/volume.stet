// The file system's driver. It runs on a bare disk or behind a filter, and can't tell which.

import ../block/disk { Disk }
import ../block/sectors { Patch }
import ../errors { Error }
import ./bitmap { is_in_use }
import ./chain { chain_from }
import ./entry { Entry }
import ./extents { Extents, Location }
import ./folders { Found, Slot, entry_at, is_vacant_at }
import ./layout { Layout, SectorCount }
import ./paths { Route }
import ./view { View }

// What the driver needs of the layer below it. Each operation stores all of its sectors at once, so
// a filter can refuse it as a whole.
pub trait Volume {
  view(self) -> View fails Error
  store(edit self, writes: Patch) fails Error
}

pub Disk is Volume {
  fn view(self) -> View {
    layout = Layout.of_disk(@sectors)
    if layout.has_unfinished_commit(@sectors) { fail :power_lost }
    View { layout, disk: @sectors }
  }

  fn store(edit self, writes: Patch) {
    @view().layout.check_inside(writes)
    for number, bytes in writes { @write(number, bytes) }
  }
}

// One line of a folder's listing. A folder's size is 0.
pub data Item { name: Text, is_folder: Bool, size: Int }

// Returns a disk that holds an empty volume.
pub fn format(sector_count: Int) -> Disk fails Error {
  layout = Layout { sector_count: SectorCount.of(sector_count) else fail :out_of_range }
  var disk = Disk.new(layout.disk_size())
  disk.write(0, layout.header())
  disk.change((edit view) => bitmap.mark(edit view, layout.reserved_area(), :used))
  disk
}

pub fn Volume.read_file(self, path: Str) -> List<u8> fails Error {
  (view, route) = (@view(), Route.parse_below_root(path))
  found = paths.locate(view, route) else fail :missing("{route}")
  load_file(view, found, route).contents(view)
}

// Returns what a folder holds, sorted by name. The root's path is "" or "/".
pub fn Volume.list(self, path: Str) -> List<Item> fails Error {
  view = @view()
  folders.entries(view, paths.folder_at(view, Route.parse(path))).map(each => match each.node {
    :file(location) => Item { name: each.name, is_folder: false, size: location.size }
    :folder(_) => Item { name: each.name, is_folder: true, size: 0 }
  })
}

// Creates a file or replaces its contents. Its folder has to exist.
pub fn Volume.write_file(edit self, path: Str, bytes: [u8]) fails Error {
  @edit_file(path, (edit view, edit file) => file.replace_from(edit view, 0, bytes))
}

// Adds to the end of a file, which is created if it's missing.
pub fn Volume.append_file(edit self, path: Str, bytes: [u8]) fails Error {
  @edit_file(path, (edit view, edit file) => file.replace_from(edit view, file.size, bytes))
}

// Creates one folder. Its parent has to exist.
pub fn Volume.make_folder(edit self, path: Str) fails Error {
  route = Route.parse_below_root(path)
  @change((edit view) => {
    slot = new_slot(edit view, route)
    folder = folders.create(edit view)
    folders.put(edit view, slot, Entry { name: route.name(), node: :folder(folder) })
  })
}

// Removes a file or an empty folder.
pub fn Volume.remove(edit self, path: Str) fails Error {
  route = Route.parse_below_root(path)
  @change((edit view) => {
    found = paths.locate(view, route) else fail :missing("{route}")
    delete(edit view, found, route)
  })
}

// Moves a file or a folder. A file replaces any file that's already there.
pub fn Volume.rename(edit self, old_path: Str, new_path: Str) fails Error {
  (source, target) = (Route.parse_below_root(old_path), Route.parse_below_root(new_path))
  @change((edit view) => {
    moved = paths.locate(view, source) else fail :missing("{source}")
    if target == source { return }
    if target.names.starts_with(source.names) { fail :bad_path(new_path) }

    folders.remove(edit view, moved)
    if paths.locate(view, target) is some(replaced) {
      if moved.entry.is_folder() or replaced.entry.is_folder() { fail :exists("{target}") }
      delete(edit view, replaced, target)
    }

    slot = new_slot(edit view, target)
    folders.put(edit view, slot, Entry { name: target.name(), node: moved.entry.node })
  })
}

// Removes the entry that was found at a route, and frees its sectors.
pub fn delete(edit view: View, found: Found, route: Route) fails Error {
  claim if succeeds
      and folders.is_folder(old view, found.folder)
      and folders.has_slot(old view, found.folder, found.slot) {
    extents_of(old view, found) returns file and removes_only(old view, view, found, file)
  }

  file = extents_of(view, found)
  if found.entry.node is :folder(folder) {
    if not folders.entries(view, folder).is_empty() { fail :not_empty("{route}") }
    for sector in folders.sectors_of(view, folder) { folders.release(edit view, sector) }
  } else {
    file.release(edit view)
  }

  spec released = view
  folders.remove(edit view, found)
  proof removal_follows(old view, released, view, found, file)
}

// Whether all that has changed is that this file's sectors, or some with no entries, are free.
spec fn has_freed(before: View, after: View, file: Extents) -> Bool {
  bitmap.only_frees(before, after)
    and every number in before.layout.root()..before.layout.sector_count {
      is_in_use(after, number)
        or not is_in_use(before, number)
        or file.owns(number)
        or folders.is_unused(before, number)
    }
}

proof fn removal_follows(before: View, released: View, after: View, found: Found, file: Extents) {
  require has_freed(before, released, file)
  claim if folders.has_slot(before, found.folder, found.slot)
      and folders.has_removed(released, after, found) {
    removes_only(before, after, found, file)
  }

  if folders.is_folder(released, found.folder) {
    folders.links_are_kept(before, released, found.folder)
  }
}

// A folder has none.
pub fn extents_of(view: View, found: Found) -> Extents fails Error {
  if found.entry.node is :file(location) { Extents.load(view, location) } else { Extents {} }
}

// Whether all that may have gone is this entry, this file's sectors, and sectors that had no other
// entry. Nothing is new, and the only sectors in use that changed are the bitmap's and the
// folder's.
pub spec fn removes_only(before: View, after: View, found: Found, file: Extents) -> Bool {
  after.has_base_of(before) and every number in before.layout.root()..before.layout.sector_count {
    if is_in_use(after, number) {
      is_in_use(before, number)
        and (chain_from(before, found.folder).has(number) or after.at(number) == before.at(number))
        and every position in 0..4 {
          entry_at(after, number, position) == entry_at(before, number, position)
            or (found.slot.is_at(number, position) and is_vacant_at(after, number, position))
        }
    } else {
      not is_in_use(before, number) or file.owns(number) or every position in 0..4 {
        found.slot.is_at(number, position) or is_vacant_at(before, number, position)
      }
    }
  }
}

// Runs an operation on a draft, and stores what it wrote if it succeeds.
fn Volume.change(edit self, operation: fn(edit View) fails Error) fails Error {
  var view = @view()
  operation(edit view)
  writes = take view.draft
  @store(writes)
}

fn Volume.edit_file(edit self, path: Str, write: fn(edit View, edit Extents) fails Error)
    fails Error {
  route = Route.parse_below_root(path)
  @change((edit view) => {
    var (slot, file) = match paths.locate(view, route) {
      some(found) => (found.slot, load_file(view, found, route))
      none => (new_slot(edit view, route), Extents {})
    }

    write(edit view, edit file)
    location = file.store(edit view)
    folders.put(edit view, slot, Entry { name: route.name(), node: :file(location) })
  })
}

fn load_file(view: View, found: Found, route: Route) -> Extents fails Error {
  :file(location) = found.entry.node else fail :not_a_file("{route}")
  Extents.load(view, location)
}

fn new_slot(edit view: View, route: Route) -> Slot fails Error {
  folder = paths.folder_at(view, route.parent())
  if folders.find(view, folder, route.name()) is not none { fail :exists("{route}") }
  folders.make_room(edit view, folder)
}
