// What a commit takes, and what it leaves behind.

import frozen { Filter, Volume }
import ./support/audit { spaces }
import ./support/kiosks { Tree, factory_disk, filler, new_kiosk, sale, tree }
import ./support/unaware { Driver }

// The factory's files, with these files and folders added or replaced.
fn original_with(files: [(Str, Str)], folders: [Str] = []) -> Tree {
  var expected = tree(factory_disk())
  for (path, text) in files { expected[path] = copy text.bytes }
  for path in folders { expected[path] = none }
  expected
}

// Commits, and returns what a restart would show.
fn commit(edit kiosk: Filter, paths: [Text]) -> Tree {
  before = tree(kiosk)
  kiosk.commit_all(paths)
  expect tree(kiosk) == before
  tree(Filter.start(kiosk.disk(), 0))
}

test "a commit leaves out the neighbors that share its folder's sector and its bitmap's" {
  var kiosk = new_kiosk()
  kiosk.write_file("app/junk", filler("junk", 3))
  kiosk.write_file("app/prices", filler("prices", 2))
  kiosk.write_file("app/theme", "rosa")
  kiosk.remove("app/trailer")
  expect commit(edit kiosk, ["app/prices"]) == original_with([("app/prices", filler("prices", 2))])
}

test "a commit creates the folders that it needs, and nothing else in them" {
  var kiosk = new_kiosk()
  for folder in ["ventas", "ventas/tmp", "ventas/2027"] {
    kiosk.make_folder(folder)
    for i in 0..6 { kiosk.write_file("{folder}/junk {i}", "junk") }
  }

  kiosk.write_file("ventas/2027/log", "uno")
  expect commit(edit kiosk, ["ventas/2027/log"])
    == original_with([("ventas/2027/log", "uno")], ["ventas", "ventas/2027"])
}

test "a file that reused the space and the slot of a removed one doesn't overwrite it" {
  var kiosk = new_kiosk()
  kiosk.remove("app/trailer")
  each(Driver.all).run(edit kiosk, :write("app/log", filler("log", 12)))
  expect commit(edit kiosk, ["app/log"]) == original_with([("app/log", filler("log", 12))])
}

test "committing only the new name of a renamed folder's file makes a copy" {
  var kiosk = new_kiosk()
  kiosk.rename("app", "old")
  expect commit(edit kiosk, ["old/theme"]) == original_with([("old/theme", "azul")], ["old"])
}

test "a commit that would remove something that wasn't chosen is refused" {
  var kiosk = new_kiosk()
  kiosk.remove("app/theme")
  kiosk.make_folder("app/theme")
  kiosk.write_file("app/theme/dark", "negro")
  expect kiosk.commit("app/theme/dark") fails :not_a_folder("app/theme")
  expect kiosk.commit_all(["app/theme", "typo"]) fails :missing("typo")
  kiosk.rename("app", "old")
  expect kiosk.commit_all(["app", "app/prices"]) fails :not_empty("app")
  expect kiosk.disk().image() == factory_disk().image()
}

test "a commit makes room in a full overlay, and later edits are still forgotten" {
  var kiosk = new_kiosk(10)
  kiosk.make_folder("ventas")
  kiosk.write_file("ventas/log", filler("log", 7))
  expect kiosk.overlay_size() == 10
  kiosk.commit("ventas/log")
  expect kiosk.overlay_size() == 0

  kiosk.write_file("ventas/log", "tampered")
  kiosk.restart()
  expect tree(kiosk) == original_with([("ventas/log", filler("log", 7))], ["ventas"])
}

test "all of a folder's changes can be listed and committed, and nothing outside it is" {
  var kiosk = new_kiosk()
  kiosk.write_file("apple", "junk")
  kiosk.write_file("app/theme", "rosa")
  kiosk.remove("app/prices")
  kiosk.make_folder("app/es")
  kiosk.rename("app/trailer", "app/es/trailer")
  kiosk.write_file("app/prices", "adulto 90")  // It has moved, but its bytes are the same.

  changed = kiosk.uncommitted("/app/")
  expect changed == ["app/es", "app/es/trailer", "app/theme", "app/trailer"]
  kiosk.commit_all(changed)
  expect kiosk.uncommitted("") == ["apple"]
  expect kiosk.commit_all(kiosk.uncommitted("app")) succeeds
  expect kiosk.uncommitted("typo") fails :missing("typo")
}

test "a commit can take the real volume's last free sector" {
  // The factory's files take 16 sectors, and the trailer's stay taken on the real volume.
  var kiosk = Filter.start(factory_disk(24), 100)
  kiosk.remove("app/trailer")
  kiosk.make_folder("ventas")
  each(Driver.all).run(edit kiosk, :write("ventas/log", filler("log", 8)))
  expect kiosk.commit("ventas/log") fails :volume_full

  kiosk.write_file("ventas/log", filler("log", 7))
  expect commit(edit kiosk, ["ventas/log"])
    == original_with([("ventas/log", filler("log", 7))], ["ventas"])
}

test "a commit can take the overlay's last sector" {
  // The rename changes one sector. The copy then changes the bitmap, which the session still reads.
  (limit, fits) = each((1, false), (2, true))
  var kiosk = new_kiosk(limit)
  kiosk.rename("app/theme", "app/old")
  if fits {
    expect commit(edit kiosk, ["app/old"]) == original_with([("app/old", "azul")])
  } else {
    expect kiosk.commit("app/old") fails :overlay_full
    expect kiosk.disk().image() == factory_disk().image()
  }

  expect kiosk.overlay_size() == limit
}

test "a file's entry stays in its old slot if there's no room to follow the session's" {
  // The folder is full, so the session's new entry is in a new sector. The real volume has just the
  // one free sector, and the log needs it.
  var disk = factory_disk(17)
  disk.write_file("app/lock", "")
  var kiosk = Filter.start(disk, 100)
  kiosk.remove("app/lock")
  kiosk.write_file("app/junk", "")
  kiosk.write_file("app/lock", "")
  kiosk.remove("app/trailer")
  kiosk.write_file("log", "uno")
  expect commit(edit kiosk, ["app/lock", "log"])
    == original_with([("app/lock", ""), ("log", "uno")])
}

// It has archived a receipt, and committed only the new name. That's a copy on the real volume.
fn kiosk_with_copy() -> Filter {
  var disk = frozen.format(100)
  for folder in ["sales", "archive"] { disk.make_folder(folder) }
  disk.write_file("sales/0", sale(0))

  var kiosk = Filter.start(disk, 64)
  kiosk.rename("sales/0", "archive/0")
  kiosk.commit("archive/0")
  kiosk
}

test "freeing a copy's place commits nothing that was done to the copy since" {
  var kiosk = kiosk_with_copy()
  match each(0..5) {
    0 => kiosk.write_file("archive/0", sale(1))
    1 => kiosk.remove("archive/0")
    2 => kiosk.rename("archive", "moved")
    3 => {
      kiosk.remove("archive/0")
      kiosk.make_folder("archive/0")
    }
    else => {
      // Its folder now leads off the disk.
      number = spaces(kiosk.disk().image())["archive"].chain[0]
      var bytes = kiosk.read_sectors(number, 1)
      bytes.store_le32(0, 9999)
      kiosk.write_sectors(number, bytes)
    }
  }

  kiosk.commit("sales/0")
  kiosk.restart()
  expect tree(kiosk).keys().sorted() == ["archive", "archive/0", "sales"]
  expect kiosk.read_file("archive/0") == sale(0).bytes
}
