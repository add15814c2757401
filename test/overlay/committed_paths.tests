// A kiosk that commits each change that it makes can go on all day, in any order (rule 17).

import frozen { Disk, Filter, Volume }
import random { Rng }
import ../support/audit { audit }
import ../support/cuts { cut_each_write, tears }
import ../support/day { expect_match }
import ../support/kiosks {
  disk_with_posters, expect_all_committed, factory_disk, fill_overlay, filler, sale, tree,
}
import ../support/model { Model }
import ../support/random_steps { ballast, disk_with_folders, kept_paths, random_step, rebuild }
import ../support/steps { Step, edit_files, is_in_tree, take_step }

test "an update that swaps in each file of a folder, and commits it, leaves nothing held" {
  var kiosk = Filter.start(disk_with_posters(99), 10)
  for i in reverse 0..99 {
    kiosk.write_file("download", "new {i}")
    kiosk.rename("download", "posters/{i}")
    kiosk.commit("posters/{i}")
  }

  expect kiosk.uncommitted("").is_empty() and kiosk.overlay_size() == 0
}

test "an update that swaps in whole folders, and commits their paths, leaves nothing held" {
  var disk = frozen.format(1000)
  for i in 0..40 {
    disk.make_folder("film {i}")
    disk.write_file("film {i}/poster", "old {i}")
  }

  var kiosk = Filter.start(disk, 10)
  for i in 0..40 {
    kiosk.make_folder("download")
    kiosk.write_file("download/poster", "new {i}")
    for path in ["film {i}/poster", "film {i}"] { kiosk.remove(path) }
    kiosk.rename("download", "film {i}")
    kiosk.commit_all(["film {i}", "film {i}/poster"])
  }

  expect kiosk.uncommitted("").is_empty() and kiosk.overlay_size() == 0
}

test "a committed file leaves nothing held if it gets its old slot, in a relinked sector" {
  // The root's chain is its first sector, the one with 8 to 11, and the one with just 4.
  var disk = frozen.format(100)
  for i in 0..12 { disk.write_file("{i}", "") }
  for i in 5..8 { disk.remove("{i}") }

  var kiosk = Filter.start(disk, 10)
  kiosk.remove("4")
  kiosk.write_file("4", "new")
  kiosk.commit("4")
  expect kiosk.overlay_size() == 0
}

test "an update far larger than the overlay is committed in pieces, and swapped in without a copy" {
  var kiosk = Filter.start(factory_disk(10_000), 110), update = ""
  for number in 0..45 {
    piece = filler("piece {number}", 100)
    update += piece
    kiosk.append_file("download", piece)
    kiosk.commit("download")
  }

  written = kiosk.disk().sectors_written
  kiosk.rename("download", "app/trailer")
  kiosk.commit_all(["download", "app/trailer"])
  expect kiosk.disk().sectors_written - written < 10

  kiosk.write_file("junk", filler("junk", 100))
  kiosk.remove("junk")
  expect kiosk.overlay_size() == 0
  expect kiosk.disk().read_file("app/trailer") == update.bytes
  audit(kiosk)
}

fn disk_with_receipts() -> Disk {
  var disk = frozen.format(4096)
  disk.make_folder("sales")
  for n in 0..1000 { disk.write_file("sales/{n}", sale(n)) }
  disk
}

fn expect_receipts(kiosk: Filter, folder: Str, first: Int) {
  expect kiosk.list(folder).size == 1000
  for n in first..first + 1000 { expect kiosk.read_file("{folder}/{n}") == sale(n).bytes }
}

test "a kiosk can move each committed sale into a kept folder, and then commit the old name" {
  var disk = frozen.format(4096)
  for folder in ["pending", "sales"] { disk.make_folder(folder) }

  var kiosk = Filter.start(disk, 64, kept: ["sales"])
  for n in 0..1000 {
    kiosk.write_file("pending/{n}", sale(n))
    kiosk.commit("pending/{n}")
    kiosk.rename("pending/{n}", "sales/{n}")
    kiosk.commit("pending/{n}")
    expect kiosk.overlay_size() <= 8
  }

  expect_all_committed(edit kiosk)
  expect kiosk.list("pending").is_empty()
  expect_receipts(kiosk, "sales", 0)
}

test "a kiosk can replace its oldest receipt all day, committing the new one first" {
  var kiosk = Filter.start(disk_with_receipts(), 64)
  for n in 0..1000 {
    kiosk.remove("sales/{n}")
    kiosk.write_file("sales/{n + 1000}", sale(n + 1000))
    kiosk.commit("sales/{n + 1000}")
    kiosk.commit("sales/{n}")
    expect kiosk.overlay_size() <= 8
  }

  expect_all_committed(edit kiosk)
  expect_receipts(kiosk, "sales", 1000)
}

// Cuts the power at each write of the commit of an archived receipt's old name.
fn expect_receipt_to_survive(ready: Filter, n: Int) {
  for torn_at in tears {
    cut_each_write(ready, :commit(["sales/{n}"]), torn_at, kiosk => {
      expect kiosk.read_file("archive/{n}") == sale(n).bytes
      expect (kiosk.read_file("sales/{n}") == sale(n).bytes) catch :missing(_) { true }
    })
  }
}

test "a kiosk can archive receipts, committing each new name first, and a power cut loses none" {
  var disk = disk_with_receipts()
  disk.make_folder("archive")

  var kiosk = Filter.start(disk, 64)
  for n in 0..1000 {
    kiosk.rename("sales/{n}", "archive/{n}")
    kiosk.commit("archive/{n}")
    if n < 9 or n > 994 { expect_receipt_to_survive(kiosk, n) }
    kiosk.commit("sales/{n}")
    expect kiosk.overlay_size() <= 8
  }

  expect_all_committed(edit kiosk)
  expect kiosk.list("sales").is_empty()
  expect_receipts(kiosk, "archive", 0)
}

// Returns the steps that make a tree of files and folders at `top`, each after its parent.
fn random_tree(edit rng: Rng, top: Text) -> List<Step> {
  var steps: List<Step> = [:make_folder(top)], folders: List<Text> = [top]
  for i in 0..rng.below(80) {
    path = "{folders[rng.below(min(folders.size, 1 + rng.below(8)))]}/{i}"
    if rng.chance(0.4) {
      steps.push(:make_folder(path))
      folders.push(path)
    } else {
      steps.push(:write(path, sale(i)))
    }
  }

  steps
}

test "a folder that's replaced leaves nothing held, though it's committed apart from its contents" (
  seed: Int,
) {
  var rng = random.new(seed), disk = frozen.format(600)
  steps = random_tree(edit rng, "top")
  for step in steps { edit_files(edit disk, step) }

  // The tree is made again in its own place, or beside it and then swapped in.
  var kiosk = Filter.start(disk, 600), paths = List<Text>()
  place = if rng.chance(0.5) { "top" } else { "new" }
  if place == "top" { kiosk.remove_tree("top") }
  for step in steps {
    match step {
      :write(path, _) => kiosk.write_file(place + path[3..], "new")
      :make_folder(path) => kiosk.make_folder(place + path[3..])
      else => {}
    }

    if step is :write(path, _) | :make_folder(path) { paths.push(path) }
  }

  if place == "new" {
    kiosk.remove_tree("top")
    kiosk.rename("new", "top")
  }

  rng.shuffle(edit paths)
  for path in paths { kiosk.commit(path) }
  expect kiosk.overlay_size() == 0
  expect_all_committed(edit kiosk)
}

test "a copy that there's no room to move doesn't stop the commit, and moves with a later one" {
  var disk = frozen.format(100)
  disk.make_folder("old")
  for name in ["a", "b"] { disk.write_file("old/{name}", name) }

  // Alone in the folder's first sector, new/a would leave that unlike the session's.
  var kiosk = Filter.start(disk, 10)
  kiosk.rename("old", "new")
  kiosk.commit("new/a")
  fill_overlay(edit kiosk, "cache")
  kiosk.commit_tree("old")

  kiosk.remove("cache")
  kiosk.commit("new/b")
  expect kiosk.overlay_size() == 0
  expect_all_committed(edit kiosk)
}

// Returns the paths that a step changed or wrote. A file may have moved with the same bytes.
fn touched_by(step: Step, before: Model, after: Model) -> List<Text> {
  var paths = Model { session: after.session, saved: before.session }.uncommitted()
  if step is :write(path, _) | :rename(_, path) { paths.push(path) }
  paths
}

test "a kiosk that commits each change as it goes never has anything left in its overlay" (
  seed: Int,
) {
  var rng = random.new(seed), model = Model {}, kiosk = Filter.start(frozen.format(400), 400)
  for _ in 0..120 {
    step = random_step(edit rng, model, 6)
    next = model.after(step) else continue

    if step is :write(path, _) and model.session.has(path) and rng.chance(0.5) {
      kiosk.remove(path)
    }

    take_step(edit kiosk, step)
    kiosk.commit_all(touched_by(step, model, next))
    expect kiosk.overlay_size() == 0
    model = Model { session: next.session, saved: next.session }

    if rng.chance(0.1) and rng.choice(model.paths()) is some(top) {
      rebuilt = rebuild(edit kiosk, model.session, top)
      kiosk.commit_all(rebuilt)
      expect kiosk.overlay_size() == 0
    }
  }

  expect_match(kiosk, model, [])
}

test "committing a path at a time, in any order and some of them late, leaves none of them held" (
  seed: Int,
) {
  var rng = random.new(seed), disk = disk_with_folders(1000)
  disk.write_file(ballast, "old")
  kept: List<Text> = if rng.chance(0.5) { kept_paths } else { [] }
  var kiosk = Filter.start(disk, 1000, kept), waiting = List<Text>()

  // This is never committed, and holds one sector.
  kiosk.write_file(ballast, "new")
  var model = Model { session: tree(kiosk), saved: tree(disk), kept }
  for _ in 0..200 {
    step = random_step(edit rng, model, 3)
    if step.is_commit() or step is :restart { continue }
    next = model.after(step) else continue
    take_step(edit kiosk, step)
    for path in touched_by(step, model, next) { waiting.push_unique(path) }
    waiting.retain(path => not step.kept_paths(kept).any(top => is_in_tree(path, top)))
    model = next

    // A folder's removal may have to wait for that of its contents.
    left = [0, 0, 1, 3, 20][rng.below(5)]
    while waiting.size > left {
      path = waiting[rng.below(waiting.size)]
      if model.paths().has(path) {
        model = model.after(:commit([path])) else continue
        kiosk.commit(path)
      }

      waiting.retain(other => other != path)
    }

    if waiting.is_empty() { expect kiosk.overlay_size() == 1 }
  }

  expect_match(kiosk, model, [])
}
