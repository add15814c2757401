// Junk that fills the overlay mustn't stop the sales, even if it's in the kept log's own folder.

import frozen { Filter, Volume }
import ./audit { audit }
import ./kiosks { filler, sale, tree }

// Takes every sector of the overlay that's left.
fn top_up(edit kiosk: Filter) {
  loop {
    kiosk.append_file("cache", filler("cache", 1)) catch :overlay_full { return }
  }
}

test "the first sale fits, however many junk files are beside the log" {
  var kiosk = Filter.start(frozen.format(200), 20, kept: ["log", "sales"])
  for i in 0..each(0..13) { kiosk.write_file("junk {i}", "junk") }
  top_up(edit kiosk)
  expect kiosk.overlay_size() == 20

  kiosk.append_file("log", sale(1))
  kiosk.make_folder("sales")
  kiosk.append_file("sales/log", sale(2))
  audit(kiosk)
  expect tree(kiosk.disk()).keys().sorted() == ["log", "sales", "sales/log"]
}

test "removing a kept file can need a sector, if the junk beside it keeps its place in the folder" {
  // The root's chain is its first sector, the one with just sales, and the log's.
  var disk = frozen.format(200)
  for name in ["cache", "a", "b", "c"] { disk.write_file(name, "") }
  var kiosk = Filter.start(disk, 20, kept: ["log", "sales"])
  for name in ["log", "junk 1", "junk 2", "junk 3", "sales"] { kiosk.write_file(name, "x") }
  top_up(edit kiosk)
  expect kiosk.remove("log") fails :overlay_full

  kiosk.write_file("junk 1", "")
  kiosk.remove("log")
  expect kiosk.overlay_size() == 20
}
