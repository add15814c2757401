// Committing a whole folder.

import frozen { Filter, Volume }
import ./support/kiosks { cinema_disk, filler, tree }

test "commit_tree takes a tree that's unchanged or removed, but not one that's on neither side" {
  var kiosk = Filter.start(cinema_disk(), 64)
  expect kiosk.commit_tree("nada") fails :missing("nada")
  expect kiosk.commit_tree("app/..") fails :bad_path("app/..")
  kiosk.commit_tree(each("", "/", "app", "app/theme"))
  expect kiosk.disk().image() == cinema_disk().image()

  for path in ["app/trailer", "app/theme", "app"] { kiosk.remove(path) }
  kiosk.commit_tree("app")
  kiosk.restart()
  expect tree(kiosk).keys() == ["sales"]
}

test "a tree's parents are made without their other contents, and never in a file's place" {
  var kiosk = Filter.start(cinema_disk(), 64)
  kiosk.remove("app/theme")
  for folder in ["app/theme", "app/theme/dark"] {
    kiosk.make_folder(folder)
    kiosk.write_file("{folder}/ini", "x")
  }

  path = each("app/theme/dark", "/app/theme/dark/ini")
  expect kiosk.commit_tree(path) fails :not_a_folder("app/theme")
  expect kiosk.disk().image() == cinema_disk().image()

  kiosk.rename("app/theme", "app/skin")
  kiosk.commit_tree(path.replace("theme", "skin"))
  expect kiosk.uncommitted("") == ["app/skin/ini", "app/theme"]
}

test "an equal file that there's no room to move doesn't stop its tree's commit" {
  // The copy is one sector before the original, so moving it would overflow the journal.
  var disk = frozen.format(44)
  disk.write_file("gap", "x")
  disk.write_file("film", filler("film", 40))
  disk.remove("gap")

  var kiosk = Filter.start(disk, 64)
  kiosk.remove("film")
  kiosk.write_file("download", filler("film", 40))
  kiosk.rename("download", "film")
  expect kiosk.commit("film") fails :volume_full

  if each(false, true) { kiosk.write_file("done", "") }
  kiosk.commit_tree("")
  expect tree(kiosk.disk()) == tree(kiosk)
}
