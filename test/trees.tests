// Keeping a whole folder.

import frozen { Filter, Volume }
import ./support/kiosks { cinema_disk, filler, random_bytes, tree }

test "an update whose files are mostly the same as before leaves nothing held" {
  var disk = frozen.format(4096)
  disk.make_folder("posters")
  for i in 0..100 { disk.write_file("posters/{i}", random_bytes(i, 4000)) }

  var kiosk = Filter.start(disk, 64), expected = tree(disk)
  for i in 0..100 {
    poster = random_bytes(if i % 10 == 0 { 100 + i } else { i }, 4000)
    expected["posters/{i}"] = poster
    kiosk.write_file("download", poster)
    kiosk.rename("download", "posters/{i}")
    kiosk.commit_tree("posters")
    expect kiosk.overlay_size() == 0
  }

  kiosk.restart()
  expect tree(kiosk) == expected
}

test "so does one that swaps in folders, each with an unchanged poster" {
  var disk = frozen.format(4096)
  for i in 0..100 {
    disk.make_folder("f{i}")
    disk.write_file("f{i}/poster", random_bytes(i, 4000))
    disk.write_file("f{i}/times", "old")
  }

  var kiosk = Filter.start(disk, 64), expected = tree(disk)
  for i in 0..100 {
    expected["f{i}/times"] = copy "new".bytes
    kiosk.make_folder("new")
    kiosk.write_file("new/poster", random_bytes(i, 4000))
    kiosk.write_file("new/times", "new")
    for path in ["f{i}/poster", "f{i}/times", "f{i}"] { kiosk.remove(path) }
    kiosk.rename("new", "f{i}")
    kiosk.commit_tree("f{i}")
  }

  expect kiosk.overlay_size() == 0
  kiosk.restart()
  expect tree(kiosk) == expected
}

test "a tree may be unchanged or removed, but has to be on one side" {
  var kiosk = Filter.start(cinema_disk(), 64)
  expect kiosk.commit_tree("nada") fails :missing("nada")
  expect kiosk.commit_tree("app/..") fails :bad_path("app/..")
  kiosk.commit_tree(each("", "/", "app", "app/theme"))
  expect kiosk.disk().image() == cinema_disk().image()

  for path in ["app/trailer", "app/theme", "app"] { kiosk.remove(path) }
  kiosk.commit_tree("app")
  kiosk.restart()
  expect tree(kiosk).keys() == ["sales"]
}

test "a tree's parents are made without their other contents, and never in a file's place" {
  var kiosk = Filter.start(cinema_disk(), 64)
  kiosk.remove("app/theme")
  for folder in ["app/theme", "app/theme/dark"] {
    kiosk.make_folder(folder)
    kiosk.write_file("{folder}/ini", "x")
  }

  path = each("app/theme/dark", "/app/theme/dark/ini")
  expect kiosk.commit_tree(path) fails :not_a_folder("app/theme")
  expect kiosk.disk().image() == cinema_disk().image()

  kiosk.rename("app/theme", "app/skin")
  kiosk.commit_tree(path.replace("theme", "skin"))
  expect kiosk.uncommitted("") == ["app/skin/ini", "app/theme"]
}

test "an equal file that there's no room to move doesn't stop its folder from being kept" {
  // The copy is one sector before the original, so moving it would overflow the journal.
  var disk = frozen.format(44)
  disk.write_file("gap", "x")
  disk.write_file("film", filler("film", 40))
  disk.remove("gap")

  var kiosk = Filter.start(disk, 64)
  kiosk.remove("film")
  kiosk.write_file("download", filler("film", 40))
  kiosk.rename("download", "film")
  expect kiosk.commit("film") fails :volume_full

  if each(false, true) { kiosk.write_file("done", "") }
  kiosk.commit_tree("")
  expect tree(kiosk.disk()) == tree(kiosk)
}
