// A rename changes two paths, and each is committed by itself. README.md warns of what that means.

import frozen { Disk, Filter, Volume }
import ./support/kiosks { Tree, names_in, random_bytes, sale, tree }

// Installs these folders, and then a sale in each of these files.
fn disk_with(folders: [Str], files: [Str]) -> Disk {
  var disk = frozen.format(4096)
  for folder in folders { disk.make_folder(folder) }
  for number, path in files { disk.write_file(path, sale(number)) }
  disk
}

fn tree_with(folders: [Str], files: [Str]) -> Tree { tree(disk_with(folders, files)) }

test "a folder that's renamed out of a kept path loses its contents, unless its tree is committed" {
  disk = disk_with(["sales", "sales/jan"], ["sales/jan/0", "sales/jan/1"])
  var by_path = Filter.start(disk, 64, kept: ["sales"])
  by_path.rename("sales/jan", "archive")
  var by_tree = copy by_path

  by_path.commit("archive")
  by_path.restart()
  expect tree(by_path) == tree_with(["sales", "archive"], [])

  by_tree.commit_tree("archive")
  by_tree.restart()
  expect tree(by_tree) == tree_with(["sales", "archive"], ["archive/0", "archive/1"])
}

test "committing just the two names of a renamed folder with contents is refused" {
  var kiosk = Filter.start(disk_with(["a"], ["a/0", "a/1"]), 64)
  kiosk.rename("a", "b")
  expect kiosk.commit_all(["a", "b"]) fails :not_empty("a")

  kiosk.commit_all(kiosk.uncommitted(""))
  expect kiosk.overlay_size() == 0
  kiosk.restart()
  expect tree(kiosk) == tree_with(["b"], ["b/0", "b/1"])
}

test "committing a renamed file's old name is refused if that was never committed" {
  var kiosk = Filter.start(frozen.format(4096), 64)
  kiosk.write_file("a", sale(0))
  kiosk.rename("a", "b")
  expect kiosk.commit_all(["a", "b"]) fails :missing("a")

  kiosk.commit("b")
  kiosk.restart()
  expect tree(kiosk) == tree_with([], ["b"])
}

test "a rotated log loses its earlier sales, unless both of its files are committed" {
  var alone = Filter.start(disk_with([], ["log"]), 64)
  alone.rename("log", "log.1")
  alone.append_file("log", sale(1))
  var together = copy alone

  alone.commit("log")
  alone.restart()
  expect names_in(alone, "") == ["log"] and alone.read_file("log") == sale(1).bytes

  together.commit_all(["log", "log.1"])
  together.restart()
  expect tree(together) == tree_with([], ["log.1", "log"])
}

test "a file that's renamed into a kept path has both names, until the old one is committed" {
  var kiosk = Filter.start(disk_with(["pending", "sales"], ["pending/0"]), 64, kept: ["sales"])
  kiosk.rename("pending/0", "sales/0")
  kiosk.restart()
  for path in ["pending/0", "sales/0"] { expect kiosk.read_file(path) == sale(0).bytes }

  kiosk.remove("pending/0")
  kiosk.commit("pending/0")
  expect kiosk.overlay_size() == 0
  kiosk.restart()
  expect tree(kiosk) == tree_with(["pending", "sales"], ["sales/0"])
}

test "renaming a download out of a kept path needs a sector of overlay for each 2 MiB" {
  var disk = frozen.format(32_768)
  disk.make_folder("downloads")
  film = random_bytes(1, 10 << 20)
  var cramped = Filter.start(disk, 6, kept: ["downloads"])
  var roomy = Filter.start(disk, 7, kept: ["downloads"])

  cramped.write_file("downloads/film", film)
  expect cramped.overlay_size() == 0
  expect cramped.rename("downloads/film", "film") fails :overlay_full
  cramped.restart()
  expect names_in(cramped, "") == ["downloads"] and cramped.read_file("downloads/film") == film

  roomy.write_file("downloads/film", film)
  expect roomy.overlay_size() == 0
  roomy.rename("downloads/film", "film")
  expect roomy.overlay_size() == 7
  roomy.commit("film")
  expect roomy.overlay_size() == 0
  roomy.restart()
  expect roomy.read_file("film") == film and roomy.list("downloads").is_empty()
}

fn commit_every_fourth_receipt(edit kiosk: Filter) {
  for number in 0..1000 by 4 {
    kiosk.commit("jan/{number}")
    kiosk.commit("sales/{number}")
  }
}

test "scattered commits of a renamed folder's paths can fill the overlay, but its tree still fits" {
  var disk = disk_with(["sales"], [])
  for number in 0..1000 { disk.write_file("sales/{number}", sale(number)) }

  var kiosk = Filter.start(disk, 64)
  kiosk.rename("sales", "jan")
  expect commit_every_fourth_receipt(edit kiosk) fails :overlay_full

  kiosk.commit_tree("")
  expect kiosk.overlay_size() == 0
  kiosk.restart()
  expect names_in(kiosk, "") == ["jan"] and kiosk.list("jan").size == 1000
  for number in 0..1000 { expect kiosk.read_file("jan/{number}") == sale(number).bytes }
}
