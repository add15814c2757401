// How much room a step needs, so that a needless refusal is noticed.

import frozen { Filter, Volume }
import ./audit { Space, bitmap_size, free_sectors, has_vacant_slot, is_marked, spaces }
import ./steps { Step, edit_files, is_in_tree, parent_of, session_as_disk, take_step }

// Returns how many sectors a kiosk would hold after a step, if its overlay had no limit.
pub fn overlay_after(kiosk: Filter, step: Step, kept: [Text]) -> Int {
  twin_after(kiosk, step, kept).overlay_size()
}

fn twin_after(kiosk: Filter, step: Step, kept: [Text]) -> Filter {
  var twin = Filter.start(kiosk.disk(), kiosk.sector_count(), kept)

  // The first write drops any scribble on a removed file's sectors, since it also clears their
  // bits.
  for _ in 0..2 {
    twin.write_sectors(0, kiosk.read_sectors(0, kiosk.sector_count()))
  }

  expect twin.overlay_size() == kiosk.overlay_size()
  twin.set_last_freed(kiosk.last_freed())

  take_step(edit twin, step)
  twin
}

// Whether a valid step, or the commit of its kept paths, could need more sectors than are free.
pub fn may_fill_volume(kiosk: Filter, step: Step, kept: [Text]) -> Bool {
  if may_step_fill(kiosk, step) { return true }
  tops = step.kept_paths(kept)
  if tops.is_empty() { return false }

  twin = twin_after(kiosk, step, kept: [])
  may_step_fill(
    twin,
    :commit(twin.uncommitted("").filter(path => tops.any(top => is_in_tree(path, top)))),
  )
}

fn may_step_fill(kiosk: Filter, step: Step) -> Bool {
  session = kiosk.read_sectors(0, kiosk.sector_count())
  needed = match step {
    :write(path, text) => needed_for_file(session, path, text.size)
    :append(path, text) => {
      size = kiosk.read_file(path).size catch :missing(_) { 0 }
      needed_for_file(session, path, size + text.size)
    }
    :make_folder(path) => 1 + needed_for_entry(session, path)
    :rename(source, target) => if parent_of(source) == parent_of(target) {
      0
    } else {
      needed_for_entry(session, target)
    }
    :remove(_) | :remove_tree(_) | :restart | :scribble(_, _) => 0
    :commit(paths) => return may_commit_fill(kiosk.disk().image(), session, Set.of(paths))
    :commit_tree(path) =>
      return may_commit_fill(kiosk.disk().image(), session, Set.of(kiosk.uncommitted(path)))
  }

  needed > free_sectors(session).size and fills_bare_disk(kiosk, step)
}

fn fills_bare_disk(kiosk: Filter, step: Step) -> Bool {
  var disk = session_as_disk(kiosk)
  edit_files(edit disk, step) catch :volume_full { return true }
  false
}

fn needed_for_entry(image: [u8], path: Str) -> Int {
  found = spaces(image)
  folder = found.get(parent_of(path) else "") else return 0
  if found.has(path) or has_vacant_slot(image, folder) { 0 } else { 1 }
}

fn needed_for_file(image: [u8], path: Str, size: Int) -> Int {
  old_space = spaces(image).get(path) else Space {}
  growth = size.ceil_div(512) - data_size(old_space)

  // At worst the file gains a run in each gap, unless that gap follows its last sector.
  last = old_space.runs.last()?.last()
  gaps = free_sectors(image).count(at => is_marked(image, at - 1) and last != at - 1)
  chain = chain_size(old_space.runs.size + gaps.clamp(0, max(growth, 0)))
  needed_for_entry(image, path) + growth + chain - old_space.chain.size
}

fn may_commit_fill(real: [u8], session: [u8], chosen: Set<Text>) -> Bool {
  (stored, seen) = (spaces(real), spaces(session))
  var freed = 0, taken = 0, edited_folders = Set<Text>(), new_entries = List<Text>()
  for path in chosen {
    edited_folders.add(parent_of(path) else "")
    if stored.get(path) is some(space) and not (space.is_folder and is_folder(seen, path)) {
      freed += space.sectors().size
    }
  }

  for path, space in seen {
    if not chosen.any(each => "{each}/".starts_with("{path}/")) or path.is_empty() { continue }

    if stored.get(path)?.is_folder != space.is_folder {
      new_entries.push(path)
      edited_folders.add(parent_of(path) else "")
    }

    if not space.is_folder {
      // A file that's alone stays where it is if it can. Otherwise it may be split anywhere.
      others = stored.filter((other, _) => other != path).values().flat_map(each => each.sectors())
      stays = chosen.size == 1 and not space.sectors().any(at => others.has(at))
      taken += if stays and new_entries.size <= 1 {
        space.sectors().size
      } else {
        data_size(space) + chain_size(data_size(space))
      }
    } else if not is_folder(stored, path) {
      taken += 1
    }
  }

  // An entry may take a sector of its own to match the session's, but the last one doesn't have to.
  if chosen.size == 1 and new_entries is [path] {
    taken += needed_for_entry(real, path)
  } else {
    taken += new_entries.size
  }

  // What the journal can't hold goes in sectors that neither the session nor the commit wants.
  edited = edited_folders.keys().sum(path => stored.get(path)?.chain.size else 0)
  overwritten = freed + edited + bitmap_size(real)
  overflow = overwritten + overwritten.ceil_div(63) - (16 + 2 * bitmap_size(real))
  idle = free_sectors(real).count(at => not is_marked(session, at))
  taken - freed > free_sectors(real).size or (overflow > 0 and overflow > idle - taken)
}

fn is_folder(found: Map<Text, Space>, path: Str) -> Bool { found.get(path)?.is_folder == true }

fn data_size(space: Space) -> Int { space.runs.sum(run => run.size) }

fn chain_size(run_count: Int) -> Int { max(run_count - 1, 0).ceil_div(63) }
