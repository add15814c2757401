// Keeping a whole folder.

import frozen { Filter, Volume }
import ./kiosks { random_bytes, tree }

// This is the way that README.md gives.
pub fn keep_folder(edit kiosk: Filter, path: Str) { kiosk.commit_all(kiosk.uncommitted(path)) }

test "an update whose files are mostly the same as before leaves nothing held" {
  var disk = frozen.format(4096)
  disk.make_folder("posters")
  for i in 0..100 { disk.write_file("posters/{i}", random_bytes(i, 4000)) }

  var kiosk = Filter.start(disk, 64), expected = tree(disk)
  for i in 0..100 {
    poster = random_bytes(if i % 10 == 0 { 100 + i } else { i }, 4000)
    expected["posters/{i}"] = poster
    kiosk.write_file("download", poster)
    kiosk.rename("download", "posters/{i}")
    keep_folder(edit kiosk, "posters")
    expect kiosk.overlay_size() == 0
  }

  kiosk.restart()
  expect tree(kiosk) == expected
}

test "so does one that swaps in folders, each with an unchanged poster" {
  var disk = frozen.format(4096)
  for i in 0..100 {
    disk.make_folder("f{i}")
    disk.write_file("f{i}/poster", random_bytes(i, 4000))
    disk.write_file("f{i}/times", "old")
  }

  var kiosk = Filter.start(disk, 64), expected = tree(disk)
  for i in 0..100 {
    expected["f{i}/times"] = copy "new".bytes
    kiosk.make_folder("new")
    kiosk.write_file("new/poster", random_bytes(i, 4000))
    kiosk.write_file("new/times", "new")
    for path in ["f{i}/poster", "f{i}/times", "f{i}"] { kiosk.remove(path) }
    kiosk.rename("new", "f{i}")
    keep_folder(edit kiosk, "f{i}")
  }

  expect kiosk.overlay_size() == 0
  kiosk.restart()
  expect tree(kiosk) == expected
}
