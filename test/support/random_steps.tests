// Draws the steps of a random day, and the disks that it may start from.

import frozen { Disk, Filter, Volume }
import random { Rng }
import ./audit { free_sectors }
import ./kiosks { Tree, filler }
import ./model { Model, is_folder }
import ./steps { Step, parent_of }

// Some begin with others, differ only in case or in their last byte, or sort before a slash. The
// last three have 105 bytes, 105 and one too many.
pub const tricky_names: List<Text> = [
  "n0",
  "n1",
  "n2",
  "n3",
  "n",
  "N1",
  "n1.tmp",
  "año",
  "ñ".repeat(52),
  "ñ".repeat(52) + "a",
  "ñ".repeat(52) + "b",
  "ñ".repeat(53),
]

// A file that no step touches. It keeps the others near the end of the bitmap's first sector.
pub const ballast = "ballast"

// Some of these exist and some don't, and one is inside another.
pub const kept_paths: List<Text> = [
  "n1", "n1/n/n", "n2", "año", "n3/n0", "n3/n1", "n3/n2", "n/n0", "n/n1", "n/n/n",
]

pub fn disk_with_folders(sector_count: Int) -> Disk {
  var disk = frozen.format(sector_count)
  for folder in ["n1", "n3"] { disk.make_folder(folder) }
  disk
}

fn new_path(edit rng: Rng, model: Model) -> Text {
  name = tricky_names[rng.below(tricky_names.size)]
  folders = model.session.keys().filter(path => is_folder(model.session, path))
  if rng.chance(0.5) and rng.choice(folders) is some(folder) { "{folder}/{name}" } else { name }
}

pub fn random_step(edit rng: Rng, model: Model, largest_write: Int) -> Step {
  fresh = new_path(edit rng, model)
  known = rng.choice(model.paths().filter(path => path != ballast)) else fresh

  // With only three texts, a sector often matches what's on the disk already.
  most = if rng.chance(0.5) { largest_write } else { 6 }
  text = filler("text {rng.below(3)}", most)[..max(0, 256 * rng.below(2 * most + 1) - rng.below(2))]
  match rng.below(44) {
    0..=7 => :write(fresh, text)
    8..=10 => :write(known, text)
    11..=14 => :append(known, text)
    15..=17 => :make_folder(fresh)
    18..=25 => :remove(known)
    26..=29 => :rename(known, fresh)
    30..=37 =>
      :commit(rng.sample(model.uncommitted(), min(1 + rng.below(3), model.uncommitted().size)))
    38 => :commit([known, fresh, known])
    39 => :commit_tree(parent_of(known) else known)
    40 => :commit_tree([known, known, fresh, ""][rng.below(4)])
    41 => :remove_tree(parent_of(known) else known)
    42 => :remove_tree([known, known, fresh][rng.below(3)])
    else => if rng.chance(0.5) { :restart } else { :commit(model.uncommitted()) }
  }
}

pub fn free_in(kiosk: Filter) -> List<Int> { free_sectors(kiosk.read_sectors(0, 3)) }

// The driver takes the first free sectors next, and a commit takes the last as spares.
pub fn random_scribble(edit rng: Rng, kiosk: Filter) -> Step? {
  if not rng.chance(0.05) { return none }
  free = free_in(kiosk)
  number = try rng.choice(free.first_items(6) + free.last_items(2))
  Step.scribble(number, filler("text {rng.below(3)}", 1))
}

pub fn removal_or_shrink(edit rng: Rng, kiosk: Filter, path: Str) -> Step {
  text = kiosk.read_file(path).utf8_lossy()
  match rng.below(3) {
    0 => :remove(path)
    1 => :write(path, "x")
    else => :write(path, text[..rng.below(text.size)])
  }
}

// Replaces a file or a folder with a copy of itself, and returns the paths at or below it.
pub fn rebuild(edit kiosk: Filter, files: Tree, top: Str) -> List<Text> {
  paths = files.keys().filter(path => "{path}/".starts_with("{top}/")).sorted()
  for path in paths {
    twin = "copy" + path[top.size..]
    if files[path] is some(bytes) { kiosk.write_file(twin, bytes) } else { kiosk.make_folder(twin) }
  }

  for path in reverse paths { kiosk.remove(path) }
  kiosk.rename("copy", top)
  paths
}
