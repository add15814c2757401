// The file system's driver. It runs on a bare disk or behind a filter.
//
// Behind a filter, a removal frees nothing on the real volume until it's committed, and whatever is
// put in that space would stay in the overlay even after its own commit. So the driver keeps out of
// it while there's other room, except to put back what was there.

import ../block/disk { Disk }
import ../block/sectors { Patch, sector_size }
import ../errors { Error }
import ./bitmap { Pool, is_in_use }
import ./chain { chain_from }
import ./check { runs_of_tree, tree_owns }
import ./entry { Entry }
import ./extents { Extents, Location }
import ./folders { Found, Slot, SlotChoice, entry_at, is_vacant_at }
import ./kept { Keeping }
import ./layout { Layout, SectorCount }
import ./paths { Route }
import ./view { View }

// What the driver needs of the layer below it. Each operation stores all of its sectors at once, so
// a filter can refuse it as a whole.
pub trait Volume {
  view(self) -> View fails Error
  store(edit self, writes: Patch) fails Error

  // Stores the sectors of a call for files. A filter commits the kept paths that the call names.
  store_call(edit self, writes: Patch, _call: Call) fails Error { @store(writes) }
  keeping(self, _route: Route) -> Keeping { :ordinary }

  // The driver's note to itself, which a filter keeps from one call to the next.
  last_freed(self) -> read Freed? { none }
  set_last_freed(edit self, take _freed: Freed?) {}
}

// What a filter is told of a call for files, besides its writes.
pub data Call { routes: [Route], is_rename: Bool = false }

// Where a file or a folder was before it was removed or shrunk. The real volume can't say, if it
// was renamed first. This is only a hint, since its sectors may have been taken since.
pub type Freed { route: Route, slot: Slot, file: Extents }

pub Disk is Volume {
  fn view(self) -> View {
    layout = Layout.of_disk(@sectors)
    if layout.has_unfinished_commit(@sectors) { fail :power_lost }
    View { layout, disk: @sectors }
  }

  fn store(edit self, writes: Patch) {
    @view().layout.check_inside(writes)
    for number, bytes in writes { @write(number, bytes) }
  }
}

// One line of a folder's listing. A folder's size is 0.
pub data Item { name: Text, is_folder: Bool, size: Int }

// Returns a disk that holds an empty volume.
pub fn format(sector_count: Int) -> Disk fails Error {
  layout = Layout { sector_count: SectorCount.of(sector_count) else fail :out_of_range }
  var disk = Disk.new(layout.disk_size())
  disk.write(0, layout.header())
  disk.store(disk.draft((edit view) => bitmap.mark(edit view, layout.reserved_area(), :used)))
  disk
}

pub fn Volume.read_file(self, path: Str) -> List<u8> fails Error {
  (view, route) = (@view(), Route.parse_below_root(path))
  found = paths.locate(view, route) else fail :missing("{route}")
  load_file(view, found, route).contents(view)
}

// Returns what a folder holds, sorted by name. The root's path is "" or "/".
pub fn Volume.list(self, path: Str) -> List<Item> fails Error {
  view = @view()
  folders.entries(view, paths.folder_at(view, Route.parse(path))).map(each => match each.node {
    :file(location) => Item { name: each.name, is_folder: false, size: location.size }
    :folder(_) => Item { name: each.name, is_folder: true, size: 0 }
  })
}

// Creates a file or replaces its contents. Its folder has to exist.
pub fn Volume.write_file(edit self, path: Str, bytes: [u8]) fails Error {
  @edit_file(path, bytes, offset_in: _ => 0)
}

// Adds to the end of a file, which is created if it's missing.
pub fn Volume.append_file(edit self, path: Str, bytes: [u8]) fails Error {
  @edit_file(path, bytes, offset_in: file => file.size)
}

// Creates one folder. Its parent has to exist.
pub fn Volume.make_folder(edit self, path: Str) fails Error {
  route = Route.parse_below_root(path)
  freed = @freed_at(route)
  @change_with_pool(Call { routes: [route] }, (edit view, pool, choice) => {
    slot = new_slot(edit view, route, pool, choice, wanted: freed?.slot.sector)
    original = paths.node_at(view.real(), route)
    wanted: Int? = if original is some(:folder(first)) { first } else { none }
    folder = folders.create(edit view, pool, wanted)
    folders.put(edit view, slot, Entry { name: route.name(), node: :folder(folder) })
  })
}

// Removes a file or an empty folder.
pub fn Volume.remove(edit self, path: Str) fails Error {
  route = Route.parse_below_root(path)
  @remove_by(route, (edit view, found) => delete(edit view, found, route))
}

// Removes a file, or a folder with all that it holds, as one change. A folder that isn't kept is
// refused while anything in it is.
pub fn Volume.remove_tree(edit self, path: Str) fails Error {
  route = Route.parse_below_root(path)

  // That removal wouldn't be committed, yet the kept path's next call would make it final.
  if @holds_kept_path(route) { fail :bad_path(path) }

  @remove_by(route, (edit view, found) => match found.entry.node {
    :file(_) => delete(edit view, found, route)
    :folder(folder) => delete_tree(edit view, found, folder)
  })
}

// Moves a file or a folder. A file replaces any file that's already there.
pub fn Volume.rename(edit self, old_path: Str, new_path: Str) fails Error {
  (source, target) = (Route.parse_below_root(old_path), Route.parse_below_root(new_path))

  // Moving a folder there would change a kept path that the call doesn't name.
  var above_kept: Str? = none
  if @keeping(target) is :above_kept { above_kept = new_path }
  if @keeping(source) is :above_kept { above_kept = old_path }

  call = Call { routes: [source, target], is_rename: true }
  @change_with_pool(call, (edit view, pool, choice) => {
    moved = paths.locate(view, source) else fail :missing("{source}")
    if moved.entry.is_folder() and above_kept is some(path) { fail :bad_path(path) }
    if target == source { return }
    if target.is_within(source) { fail :bad_path(new_path) }

    folders.remove(edit view, moved)
    if paths.locate(view, target) is some(replaced) {
      if moved.entry.is_folder() or replaced.entry.is_folder() { fail :exists("{target}") }
      delete(edit view, replaced, target)
    }

    wanted: Int? = if target.parent() == source.parent() { moved.slot.sector } else { none }
    slot = new_slot(edit view, target, pool, choice, wanted)
    folders.put(edit view, slot, Entry { name: target.name(), node: moved.entry.node })
  })
}

// Removes the entry that was found at a route, and frees its sectors.
fn delete(edit view: View, found: Found, route: Route) fails Error {
  claim if succeeds
      and folders.is_folder(old view, found.folder)
      and folders.has_slot(old view, found.folder, found.slot) {
    extents_of(old view, found) returns file and removes_only(old view, view, found, file)
  }

  file = release(edit view, found, route)
  spec released = view
  folders.remove(edit view, found)
  proof removal_follows(old view, released, view, found, file)
}

// Frees the sectors of the file or the empty folder that was found at a route, and returns a
// file's.
pub fn release(edit view: View, found: Found, route: Route) -> Extents fails Error {
  claim if succeeds {
    extents_of(old view, found) returns file and result == file and has_freed(old view, view, file)
  }

  file = extents_of(view, found)
  if found.entry.node is :folder(folder) {
    if not folders.entries(view, folder).is_empty() { fail :not_empty("{route}") }
    for sector in folders.sectors_of(view, folder) { folders.release(edit view, sector) }
  } else {
    file.release(edit view)
  }

  file
}

// Removes a folder's entry, and frees its sectors and those of all that it holds. It writes none of
// them, so only the bitmap and the parent folder change.
fn delete_tree(edit view: View, found: Found, folder: Int) fails Error {
  spec is_there = folders.is_found(old view, found, found.entry.name)
  spec slot = found.slot

  // The entry is gone, and no other entry or data that's still in use has changed.
  claim if succeeds and is_there {
    not is_in_use(view, slot.sector) or is_vacant_at(view, slot.sector, slot.position)
  }

  claim if succeeds and is_there {
    runs_of_tree(old view, folder) returns runs
      and removes_only(old view, view, found, Extents { runs })
  }

  // All of the tree's sectors are freed, and no other, except perhaps the one that had its entry.
  claim if succeeds and is_there {
    every number in view.layout.root() + 1..view.layout.sector_count {
      if tree_owns(old view, :folder(folder), number) {
        not is_in_use(view, number)
      } else {
        number == slot.sector or is_in_use(view, number) == is_in_use(old view, number)
      }
    }
  }

  tree = Extents { runs: runs_of_tree(view, folder) }
  tree.release(edit view)
  spec released = view
  folders.remove(edit view, found)
  proof removal_follows(old view, released, view, found, tree)
}

// Whether all that has changed is that this file's sectors, or some with no entries, are free.
pub spec fn has_freed(before: View, after: View, file: Extents) -> Bool {
  bitmap.only_frees(before, after)
    and every number in before.layout.root()..before.layout.sector_count {
      is_in_use(after, number)
        or not is_in_use(before, number)
        or file.owns(number)
        or folders.is_unused(before, number)
    }
}

proof fn removal_follows(before: View, released: View, after: View, found: Found, file: Extents) {
  require has_freed(before, released, file)
  claim if folders.has_slot(before, found.folder, found.slot)
      and folders.has_removed(released, after, found) {
    removes_only(before, after, found, file)
  }

  if folders.is_folder(released, found.folder) {
    folders.links_are_unchanged(before, released, found.folder)
  }
}

// A folder has none.
pub fn extents_of(view: View, found: Found) -> Extents fails Error {
  if found.entry.node is :file(location) { Extents.load(view, location) } else { Extents {} }
}

// Whether all that may have gone is this entry, this file's sectors, and sectors that had no other
// entry. Nothing is new, and the only sectors in use that changed are the bitmap's and the
// folder's.
pub spec fn removes_only(before: View, after: View, found: Found, file: Extents) -> Bool {
  after.has_base_of(before) and every number in before.layout.root()..before.layout.sector_count {
    if is_in_use(after, number) {
      is_in_use(before, number)
        and (chain_from(before, found.folder).has(number) or after.at(number) == before.at(number))
        and every position in 0..4 {
          entry_at(after, number, position) == entry_at(before, number, position)
            or (found.slot.is_at(number, position) and is_vacant_at(after, number, position))
        }
    } else {
      not is_in_use(before, number) or file.owns(number) or every position in 0..4 {
        found.slot.is_at(number, position) or is_vacant_at(before, number, position)
      }
    }
  }
}

// Runs an operation on a draft, and stores what it wrote if it succeeds.
fn Volume.change(edit self, call: Call, operation: fn(edit View) fails Error) fails Error {
  @store_call(@draft(operation), call)
}

// The same, for an operation that allocates. If it doesn't fit in the real volume's free space, all
// of it is done again as on a bare disk, so that keeping out is never why it's refused.
fn Volume.change_with_pool(
  edit self,
  call: Call,
  operation: fn(edit View, Pool, SlotChoice) fails Error,
) fails Error {
  pool: Pool = if @view().overlay is none { :any_free } else { :free_on_disk }
  writes = @draft((edit view) => operation(edit view, pool, :first_vacant)) catch :volume_full {
    @draft((edit view) => operation(edit view, :any_free, :first_vacant))
  }

  @store_or_redo(writes, call, (edit view) => operation(edit view, pool, :own_sector))
}

// Stores a call's writes. Among uncommitted entries, a kept one can leave a sector that differs on
// the two sides, so a kept call that the overlay refuses is redone with a sector of its own for its
// entry. This is the last of the tries that filter/tries.stet lists.
fn Volume.store_or_redo(
  edit self,
  writes: Patch,
  call: Call,
  in_own_sector: fn(edit View) fails Error,
) fails Error {
  @store_call(writes, call) catch :overlay_full {
    if not call.routes.any(route => @keeping(route) is :kept) { fail :overlay_full }

    // The sector is only wanted to spare the overlay. If the volume doesn't have it, it's still the
    // overlay that stopped the call, so that's the error.
    @change(call, in_own_sector) catch :volume_full { fail :overlay_full }
  }
}

fn Volume.draft(self, operation: fn(edit View) fails Error) -> Patch fails Error {
  var view = @view()
  operation(edit view)
  take view.draft
}

fn Volume.edit_file(edit self, path: Str, bytes: [u8], offset_in: fn(Extents) -> Int) fails Error {
  route = Route.parse_below_root(path)
  freed = @freed_at(route)
  var shrunk: Freed? = none
  @change_with_pool(Call { routes: [route] }, (edit view, pool, choice) => {
    var (slot, file) = match paths.locate(view, route) {
      some(found) => (found.slot, load_file(view, found, route))
      none => {
        folder = paths.folder_at(view, route.parent())
        (folders.make_room(edit view, folder, pool, freed?.slot.sector, choice), Extents {})
      }
    }

    offset = offset_in(file)
    size = offset + bytes.size
    if size < file.size { shrunk = Freed { route, slot, file } }

    var earlier = List<Extents>()
    if pool is :free_on_disk and size > file.sector_count() * sector_size {
      if paths.node_at(view.real(), route) is some(:file(location)) {
        earlier.push(Extents.load(view.real(), location))
      }

      if freed is some(last) { earlier.push(last.file) }
    }

    file.replace_from(edit view, offset, bytes, pool, earlier)
    location = file.store(edit view)
    folders.put(edit view, slot, Entry { name: route.name(), node: :file(location) })
  })

  @set_last_freed(shrunk)
}

fn Volume.remove_by(edit self, route: Route, removal: fn(edit View, Found) fails Error)
    fails Error {
  var freed: Freed? = none
  @change(Call { routes: [route] }, (edit view) => {
    found = paths.locate(view, route) else fail :missing("{route}")
    freed = Freed { route, slot: found.slot, file: extents_of(view, found) }
    removal(edit view, found)
  })

  @set_last_freed(freed)
}

// Whether a route that isn't kept leads to a folder with something kept in it.
fn Volume.holds_kept_path(self, route: Route) -> Bool fails Error {
  if @keeping(route) is not :above_kept { return false }
  if paths.node_at(@view(), route) is not some(:folder(_)) { return false }

  var waiting: List<Route> = [route]
  while waiting.pop() is some(folder) {
    for item in @list(folder.path) {
      child = folder.child(item.name)
      match @keeping(child) {
        :kept => return true
        :above_kept => if item.is_folder { waiting.push(child) }
        :ordinary => {}
      }
    }
  }

  false
}

fn Volume.freed_at(self, route: Route) -> Freed? {
  freed = try @last_freed()
  if freed.route == route { freed } else { none }
}

fn load_file(view: View, found: Found, route: Route) -> Extents fails Error {
  :file(location) = found.entry.node else fail :not_a_file("{route}")
  Extents.load(view, location)
}

fn new_slot(edit view: View, route: Route, pool: Pool, choice: SlotChoice, wanted: Int?) -> Slot
    fails Error {
  folder = paths.folder_at(view, route.parent())
  if folders.find(view, folder, route.name()) is not none { fail :exists("{route}") }
  folders.make_room(edit view, folder, pool, wanted, choice)
}
