// A kiosk that commits each change that it makes has to be able to go on all day.

import frozen { Disk, Filter, Volume }
import random { Rng }
import ./support/audit { audit, spaces }
import ./support/cuts { cut_each_write, tears }
import ./support/kiosks { fill_overlay, sale, tree }
import ./support/steps { Step, edit_files }

// Ends a day, and checks that a restart finds all that the kiosk saw.
fn expect_all_kept(edit kiosk: Filter) {
  expect kiosk.uncommitted("").is_empty()
  audit(kiosk)
  seen = tree(kiosk)
  kiosk.restart()
  expect tree(kiosk) == seen
}

fn disk_with_receipts() -> Disk {
  var disk = frozen.format(4096)
  disk.make_folder("sales")
  for n in 0..1000 { disk.write_file("sales/{n}", sale(n)) }
  disk
}

fn expect_receipts(kiosk: Filter, folder: Str, first: Int) {
  expect kiosk.list(folder).size == 1000
  for n in first..first + 1000 { expect kiosk.read_file("{folder}/{n}") == sale(n).bytes }
}

test "it can move each committed sale into a kept folder, and then commit the old name" {
  var disk = frozen.format(4096)
  for folder in ["pending", "sales"] { disk.make_folder(folder) }

  var kiosk = Filter.start(disk, 64, kept: ["sales"])
  for n in 0..1000 {
    kiosk.write_file("pending/{n}", sale(n))
    kiosk.commit("pending/{n}")
    kiosk.rename("pending/{n}", "sales/{n}")
    kiosk.commit("pending/{n}")
    expect kiosk.overlay_size() <= 8
  }

  expect_all_kept(edit kiosk)
  expect kiosk.list("pending").is_empty()
  expect_receipts(kiosk, "sales", 0)
}

test "it can keep the latest receipts, committing each new one before the old one's removal" {
  var kiosk = Filter.start(disk_with_receipts(), 64)
  for n in 0..1000 {
    kiosk.remove("sales/{n}")
    kiosk.write_file("sales/{n + 1000}", sale(n + 1000))
    kiosk.commit("sales/{n + 1000}")
    kiosk.commit("sales/{n}")
    expect kiosk.overlay_size() <= 8
  }

  expect_all_kept(edit kiosk)
  expect_receipts(kiosk, "sales", 1000)
}

// Cuts the power at each write of the commit of an archived receipt's old name.
fn expect_receipt_to_survive(ready: Filter, n: Int) {
  for torn_at in tears {
    cut_each_write(ready, :commit(["sales/{n}"]), torn_at, kiosk => {
      expect kiosk.read_file("archive/{n}") == sale(n).bytes
      expect (kiosk.read_file("sales/{n}") == sale(n).bytes) catch :missing(_) { true }
    })
  }
}

test "it can archive receipts, committing each new name first, and a power cut loses none" {
  var disk = disk_with_receipts()
  disk.make_folder("archive")

  var kiosk = Filter.start(disk, 64)
  for n in 0..1000 {
    kiosk.rename("sales/{n}", "archive/{n}")
    kiosk.commit("archive/{n}")
    if n < 9 or n > 994 { expect_receipt_to_survive(kiosk, n) }
    kiosk.commit("sales/{n}")
    expect kiosk.overlay_size() <= 8
  }

  expect_all_kept(edit kiosk)
  expect kiosk.list("sales").is_empty()
  expect_receipts(kiosk, "archive", 0)
}

test "it can rename a marker over an equal one, with commit_tree or in a kept folder" {
  var disk = frozen.format(100)
  for name in ["new", "done"] { disk.write_file(name, "") }

  is_kept = each(false, true)
  var kiosk = Filter.start(disk, 64, kept: if is_kept { [""] } else { [] })
  kiosk.rename("new", "done")
  if not is_kept {
    for path in ["done", "new"] { kiosk.commit_tree(path) }
  }

  expect kiosk.overlay_size() == 0
  expect_all_kept(edit kiosk)
}

// It has removed 300 folders at once, and committed only the new folder above them.
fn kiosk_after_clearing(overlay_limit: Size) -> Filter {
  var disk = frozen.format(4096)
  disk.make_folder("sales")
  for n in 0..300 {
    disk.make_folder("sales/{n}")
    disk.write_file("sales/{n}/old", sale(n))
  }

  var kiosk = Filter.start(disk, overlay_limit)
  kiosk.remove_tree("sales")
  kiosk.make_folder("sales")
  kiosk.commit("sales")
  kiosk
}

fn sell_in_new_folder(edit kiosk: Filter, n: Int, name: Str) {
  kiosk.make_folder("sales/{n}")
  kiosk.commit("sales/{n}")
  kiosk.write_file("sales/{n}/{name}", sale(1000 + n))
  kiosk.commit("sales/{n}/{name}")
}

test "it can sell into folders with the old names, after removing their whole tree" {
  var kiosk = kiosk_after_clearing(64)
  for n in 0..300 {
    sell_in_new_folder(edit kiosk, n, "old")
    expect kiosk.overlay_size() <= 8
  }

  expect_all_kept(edit kiosk)
  for n in 0..300 {
    expect kiosk.read_file("sales/{n}/old") == sale(1000 + n).bytes
  }
}

test "each of those folders that keeps an old receipt costs two sectors, until commit_tree" {
  var kiosk = kiosk_after_clearing(4096)
  for n in 0..300 {
    sell_in_new_folder(edit kiosk, n, "new")
    expect kiosk.overlay_size() <= 8 + 2 * (n + 1)
  }

  kiosk.commit_tree("sales")
  expect kiosk.overlay_size() == 0
  expect_all_kept(edit kiosk)
}

// Returns the steps that make a tree of files and folders at `top`, each after its parent.
fn random_tree(edit rng: Rng, top: Text) -> List<Step> {
  var steps: List<Step> = [:make_folder(top)], folders: List<Text> = [top]
  for i in 0..rng.below(80) {
    path = "{folders[rng.below(min(folders.size, 1 + rng.below(8)))]}/{i}"
    if rng.chance(0.4) {
      steps.push(:make_folder(path))
      folders.push(path)
    } else {
      steps.push(:write(path, sale(i)))
    }
  }

  steps
}

test "a folder that's replaced leaves nothing held, though it's committed apart from its contents" (
  seed: Int,
) {
  var rng = random.new(seed), disk = frozen.format(600)
  steps = random_tree(edit rng, "top")
  for step in steps { edit_files(edit disk, step) }

  // The tree is made again in its own place, or beside it and then swapped in.
  var kiosk = Filter.start(disk, 600), paths = List<Text>()
  place = if rng.chance(0.5) { "top" } else { "new" }
  if place == "top" { kiosk.remove_tree("top") }
  for step in steps {
    match step {
      :write(path, _) => kiosk.write_file(place + path[3..], "new")
      :make_folder(path) => kiosk.make_folder(place + path[3..])
      else => {}
    }

    if step is :write(path, _) | :make_folder(path) { paths.push(path) }
  }

  if place == "new" {
    kiosk.remove_tree("top")
    kiosk.rename("new", "top")
  }

  rng.shuffle(edit paths)
  for path in paths { kiosk.commit(path) }
  expect kiosk.overlay_size() == 0
  expect_all_kept(edit kiosk)
}

// It has archived a receipt, and committed only the new name. That's a copy on the real volume.
fn kiosk_with_copy() -> Filter {
  var disk = frozen.format(100)
  for folder in ["sales", "archive"] { disk.make_folder(folder) }
  disk.write_file("sales/0", sale(0))

  var kiosk = Filter.start(disk, 64)
  kiosk.rename("sales/0", "archive/0")
  kiosk.commit("archive/0")
  kiosk
}

test "freeing a copy's place keeps nothing that was done to it since" {
  var kiosk = kiosk_with_copy()
  match each(0..5) {
    0 => kiosk.write_file("archive/0", sale(1))
    1 => kiosk.remove("archive/0")
    2 => kiosk.rename("archive", "moved")
    3 => {
      kiosk.remove("archive/0")
      kiosk.make_folder("archive/0")
    }
    else => {
      // Its folder now leads off the disk.
      number = spaces(kiosk.disk().image())["archive"].chain[0]
      var bytes = kiosk.read_sectors(number, 1)
      bytes.store_le32(0, 9999)
      kiosk.write_sectors(number, bytes)
    }
  }

  kiosk.commit("sales/0")
  kiosk.restart()
  expect tree(kiosk).keys().sorted() == ["archive", "archive/0", "sales"]
  expect kiosk.read_file("archive/0") == sale(0).bytes
}

test "a copy that there's no room to move doesn't stop the commit, and moves with a later one" {
  var disk = frozen.format(100)
  disk.make_folder("old")
  for name in ["a", "b"] { disk.write_file("old/{name}", name) }

  // Alone in the folder's first sector, new/a would leave that unlike the session's.
  var kiosk = Filter.start(disk, 10)
  kiosk.rename("old", "new")
  kiosk.commit("new/a")
  fill_overlay(edit kiosk, "cache")
  kiosk.commit_tree("old")

  kiosk.remove("cache")
  kiosk.commit("new/b")
  expect kiosk.overlay_size() == 0
  expect_all_kept(edit kiosk)
}
