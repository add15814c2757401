// A session can write any bytes to any sector, and that mustn't harm the real volume's other files.

import frozen { Disk, Filter, Volume }
import random { Rng }
import ./support/audit { expect_exact_bitmap, spaces }
import ./support/kiosks { expect_unchanged, factory_disk, filler, new_kiosk, tree }
import ./support/steps { Step, is_in_tree, session_as_disk, take_step }

test "a commit from a corrupted session changes nothing but the chosen path" (seed: Int) {
  var rng = random.new(seed), kiosk = new_kiosk()
  kiosk.make_folder("ventas")
  kiosk.write_file("ventas/log", filler("log", 2))

  // These are the sector and offset of the bitmap, the folder's entry, and the log's link and
  // entry.
  targets = [(1, 0), (2, 131), (16, 0)]
  for _ in 0..20 {
    (number, offset) = targets[rng.below(targets.size)]
    intact = kiosk.read_sectors(number, 1)
    var bytes = copy intact
    bytes[offset + rng.below(26)] = u8(rng.below(24))
    kiosk.write_sectors(number, bytes)

    before = kiosk.disk().image()
    kiosk.commit("ventas/log") catch _ {
      expect kiosk.disk().image() == before
      kiosk.write_sectors(number, intact)
    }

    others = tree(kiosk.disk()).filter((path, _) => path != "ventas" and path != "ventas/log")
    expect others == tree(factory_disk())
    expect_exact_bitmap(kiosk.disk().image())
  }
}

// It has a folder of two sectors, a folder in a folder, and a file with a chain.
fn busy_kiosk(kept: [Text] = []) -> Filter {
  var disk = factory_disk(64)
  disk.make_folder("app/es")
  for i in 0..3 {
    for path in ["app/es/log", "app/films"] { disk.append_file(path, filler("{path} {i}", 1)) }
  }

  Filter.start(disk, 64, kept)
}

const paths: List<Text> = [
  "app", "app/es", "app/es/log", "app/films", "app/trailer", "app/app", "log", "app/es/app",
]

// Overwrites a link, a count, a bit or a field of an entry with a number that looks right.
fn corrupt(edit rng: Rng, edit kiosk: Filter) {
  chains = spaces(kiosk.disk().image()).values().flat_map(space => space.chain)
  number = rng.choice(chains + [1]) else panic("there's always the bitmap")
  var bytes = kiosk.read_sectors(number, 1)
  at = if rng.chance(0.5) {
    4 * rng.below(6)
  } else {
    4 + 127 * rng.below(4) + [0, 1, 2, 9, 13, 17, 21][rng.below(7)]
  }

  bytes[at] = u8(rng.below(if rng.chance(0.9) { 28 } else { 256 }))
  kiosk.write_sectors(number, bytes)
}

fn random_step(edit rng: Rng) -> Step {
  (path, other) = (paths[rng.below(paths.size)], paths[rng.below(paths.size)])
  match rng.below(13) {
    0 => :write(path, filler("new", rng.below(4)))
    1 => :append(path, filler("more", 1))
    2 => :make_folder(path)
    3 => :remove(path)
    4 | 5 => :rename(path, other)
    6 => :restart
    7 | 8 => :commit([path, other])
    9 => :remove_tree(path)
    else => :commit([path])
  }
}

// Expects a commit to have changed only the paths that its chosen ones cover. All that may appear
// besides those is the folders above them.
fn expect_no_other_harm(before: Disk, after: Disk, chosen: [Text], covers: fn(Str, Str) -> Bool) {
  (earlier, now) = (tree(before), tree(Filter.start(after, 0)))
  for path, contents in earlier {
    expect chosen.any(top => covers(path, top)) or now.get(path) == some(contents)
  }

  for path, _ in now {
    expect earlier.has(path) or chosen.any(top => covers(path, top) or is_in_tree(top, path))
  }

  expect_exact_bitmap(after.image())
}

test "a corrupted session can go on working and committing, and harms no other path" (seed: Int) {
  var rng = random.new(seed), kiosk = busy_kiosk()
  for _ in 0..60 {
    if rng.chance(0.2) { corrupt(edit rng, edit kiosk) }
    step = random_step(edit rng)
    before = copy kiosk.disk()
    chosen: List<Text> = if step is :commit(some_paths) { some_paths } else { [] }
    take_step(edit kiosk, step) catch _ {
      expect step is not :restart and kiosk.disk().sectors == before.sectors
    }

    _ = kiosk.uncommitted("") catch :damaged(_) { [] }

    expect_no_other_harm(before, kiosk.disk(), chosen, covers: (path, top) => path == top)
  }
}

test "committing a tree of a corrupted session harms nothing outside it" (seed: Int) {
  var rng = random.new(seed), kiosk = busy_kiosk()
  for _ in 0..60 {
    if rng.chance(0.2) { corrupt(edit rng, edit kiosk) }
    take_step(edit kiosk, random_step(edit rng)) catch _ {}

    (top, before) = (paths[rng.below(paths.size)], copy kiosk.disk())
    kiosk.commit_tree(top) catch _ { expect kiosk.disk().sectors == before.sectors }

    expect_no_other_harm(before, kiosk.disk(), [top], covers: is_in_tree)
  }
}

test "a kept call in a corrupted session harms nothing outside the kept paths that it names" (
  seed: Int,
) {
  kept: List<Text> = ["app/es", "app/films", "log"]
  var rng = random.new(seed), kiosk = busy_kiosk(kept)
  for _ in 0..60 {
    if rng.chance(0.2) { corrupt(edit rng, edit kiosk) }
    (step, before) = (random_step(edit rng), copy kiosk)
    take_step(edit kiosk, step) catch _ {
      expect kiosk.disk().sectors == before.disk().sectors
      expect kiosk.read_sectors(0, 64) == before.read_sectors(0, 64)
    }

    if step.is_commit() { continue }
    expect_no_other_harm(before.disk(), kiosk.disk(), step.kept_paths(kept), covers: is_in_tree)
  }
}

test "a corrupted image is refused, or else is safe to work and commit on" (seed: Int) {
  var rng = random.new(seed), source = busy_kiosk()
  for _ in 0..=rng.below(4) { corrupt(edit rng, edit source) }

  var kiosk = Filter.start(session_as_disk(source), 64) catch :damaged(_) { return }
  for _ in 0..30 {
    (step, earlier, session) = (random_step(edit rng), tree(kiosk.disk()), tree(kiosk))
    take_step(edit kiosk, step) catch error {
      expect error is not :damaged(_)
      continue
    }

    :commit(chosen) = step else continue
    now = tree(Filter.start(kiosk.disk(), 0))
    expect tree(kiosk) == session and chosen.all(path => now.get(path) == session.get(path))
    expect earlier.all((path, contents) => chosen.has(path) or now.get(path) == some(contents))
  }
}

test "a folder that leads nowhere, or back to the root, is refused" {
  var kiosk = new_kiosk(), root = kiosk.read_sectors(2, 1)
  root[5] = each(0, 2)
  kiosk.write_sectors(2, root)
  expect kiosk.uncommitted("") fails :damaged(_)
}

test "a folder whose chain runs on into the root is refused, so the root can't be freed" {
  var kiosk = new_kiosk(), app = kiosk.read_sectors(3, 1)
  app.store_le32(0, 2)
  kiosk.write_sectors(3, app)
  expect kiosk.rename("app/app", "other") fails :damaged(_)
}

test "a new folder whose entry points outside the volume isn't committed" {
  var kiosk = new_kiosk()
  kiosk.make_folder("ventas")
  var root = kiosk.read_sectors(2, 1)
  root.store_le32(132, each(200, 1024, 1 << 31))
  kiosk.write_sectors(2, root)
  expect kiosk.commit("ventas") fails :damaged(_)
}

fn set_link(edit kiosk: Filter, number: Int, link: Int) {
  var bytes = kiosk.read_sectors(number, 1)
  bytes.store_le32(0, u32(link))
  kiosk.write_sectors(number, bytes)
}

test "a folder that runs on into another isn't listed with that one's entries" {
  var kiosk = new_kiosk()
  kiosk.make_folder("ventas")
  set_link(edit kiosk, 16, 3)
  expect kiosk.uncommitted("") fails :damaged(_)
}

test "uncommitted refuses any session in which a folder's sector can be reached twice" (seed: Int) {
  var rng = random.new(seed), kiosk = busy_kiosk()
  kiosk.make_folder("ventas")
  for i in 0..rng.below(30) {
    folder = ["", "app", "app/es", "ventas"][rng.below(4)]
    kiosk.write_file("{folder}/{i}", "")
  }

  found = spaces(kiosk.read_sectors(0, kiosk.sector_count()))
  chains = found.values().filter(space => space.is_folder).map(space => space.chain)
  (one, other) = (chains[rng.below(chains.size)], chains[rng.below(chains.size)])
  set_link(edit kiosk, one[one.size - 1], other[rng.below(other.size)])
  expect kiosk.uncommitted("") fails :damaged(_)
}

// All of its 200,000 sectors are allocated. Its one file is empty, but has a chain of these runs.
fn disk_with_runs(runs: [(u32, u32)]) -> Disk {
  var disk = frozen.format(200_000)
  disk.write_file("film", "")
  for number in 1..50 { disk.write(number, [255; 512]) }

  var root = copy disk.sectors[50]
  root.store_le32(4 + 17, 51)
  disk.write(50, root)
  for i in 0..runs.size / 63 {
    var bytes = [u8(0); 512]
    if i + 1 < runs.size / 63 { bytes.store_le32(0, u32(52 + i)) }
    bytes.store_le32(4, 63)
    for position, (start, end) in runs.chunk(i, 63) {
      bytes.store_le32(8 + 8 * position, start)
      bytes.store_le32(12 + 8 * position, end)
    }

    disk.write(51 + i, bytes)
  }

  disk
}

test "a file that lists the whole volume again and again doesn't hold up a start" {
  // Backward runs make the total match the file's size.
  (start, end) = (u32(51), u32(200_000))
  second_half = List.filled(63 * 30_000, each((start, end), (end, start)))
  disk = disk_with_runs(List.filled(63 * 30_000, (start, end)) + second_half)
  expect Filter.start(disk, 0) fails :damaged(_)
}

test "a tree that leads back to itself, or to a folder above it, isn't removed" {
  var kiosk = new_kiosk()
  for folder in ["app/es", "app/es/mx"] { kiosk.make_folder(folder) }

  // These are where the entries for es and mx say that their folders begin. The root is in sector
  // 2, app is in 3 and es is in 16.
  (number, offset) = each((3, 4 + 3 * 127 + 1), (16, 4 + 1))
  var bytes = kiosk.read_sectors(number, 1)
  expect bytes.load_le32(offset) == if number == 3 { 16 } else { 17 }
  bytes.store_le32(offset, u32(each(2, 3, number)))
  kiosk.write_sectors(number, bytes)

  before = copy kiosk
  expect kiosk.remove_tree("app/es") fails :damaged(_)
  expect_unchanged(kiosk, before)
}
