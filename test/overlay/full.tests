// A full overlay refuses only what needs more room (rule 8), and doesn't stop the sales, even if
// the junk that fills it is in the kept log's own folder (rule 14).

import frozen { Filter, Volume }
import random { Rng }
import ../support/audit { audit, free_sectors }
import ../support/kiosks {
  cinema_disk, expect_unchanged, factory_disk, fill_overlay, filler, new_kiosk, sale, tree,
}
import ../support/steps { Step, edit_files, take_step }
import ../support/unaware { Driver }

test "a full overlay refuses a whole write, and a removal makes room" {
  // The file takes 8 sectors, and the folder and the bitmap take one each.
  var kiosk = new_kiosk(10)
  kiosk.write_file("poster", filler("poster", 8))
  before = tree(kiosk)
  expect kiosk.write_file("poster", filler("other", 9)) fails :overlay_full
  expect tree(kiosk) == before

  kiosk.remove("poster")
  expect kiosk.write_file("app/poster", filler("other", 8)) succeeds
}

test "a kiosk can clear the cache that filled its overlay" {
  var kiosk = Filter.start(cinema_disk(), 64, kept: ["sales"])
  for folder in ["cache", "cache/a", "cache/a/b"] { kiosk.make_folder(folder) }
  for path in ["cache/a/1", "cache2"] { kiosk.write_file(path, "x") }
  fill_overlay(edit kiosk, "cache/a/b/big")

  kiosk.remove_tree("/cache/")
  expect kiosk.overlay_size() == 3 and kiosk.uncommitted("") == ["cache2"]
  expect kiosk.read_file("cache2") == "x".bytes
  audit(kiosk)
}

test "a log in a removed file's space can still be committed when the overlay is full" {
  // The log and the junk take 8 sectors, and the bitmap and the folder take one each.
  var kiosk = Filter.start(factory_disk(10_000), 10)
  kiosk.remove("app/trailer")
  driver = each(Driver.all)
  driver.run(edit kiosk, :write("app/log", filler("log", 3)))
  driver.run(edit kiosk, :write("app/junk", filler("junk", 5)))
  expect kiosk.overlay_size() == 10

  kiosk.commit("app/log")
  audit(kiosk)
  kiosk.restart()
  expect kiosk.read_file("app/log") == filler("log", 3).bytes
  expect kiosk.read_file("app/trailer") == filler("trailer", 10).bytes
}

test "a rename out of a kept path needs room for the new name" {
  var kiosk = Filter.start(cinema_disk(), 64, kept: ["sales"])
  kiosk.append_file("sales/log", sale(1))
  fill_overlay(edit kiosk)
  before = copy kiosk
  expect kiosk.rename("sales/log", "sent") fails :overlay_full
  expect_unchanged(kiosk, before)
}

test "a full overlay doesn't stop the sales, and nor does having none" {
  limit = each(64, 0)
  var kiosk = Filter.start(cinema_disk(), overlay_limit: limit, kept: ["sales"])
  var expected = tree(kiosk), log = ""
  fill_overlay(edit kiosk)
  expect kiosk.overlay_size() == limit

  for number in 0..10_000 {
    log += sale(number)
    kiosk.append_file("sales/log", sale(number))
  }

  for number in 0..500 {
    expected["sales/{number}"] = sale(number).into_bytes()
    kiosk.write_file("sales/{number}", sale(number))
  }

  expect kiosk.uncommitted("").join(" ") == if limit == 0 { "" } else { "app/cache" }
  audit(kiosk)
  kiosk.restart()
  expected["sales/log"] = copy log.bytes
  expect log.size == 450_000 and tree(kiosk) == expected
}

test "the first sale fits, however many junk files are beside the log" {
  var kiosk = Filter.start(frozen.format(200), 20, kept: ["log", "sales"])
  for i in 0..each(0..13) { kiosk.write_file("junk {i}", "junk") }
  fill_overlay(edit kiosk, "cache")
  expect kiosk.overlay_size() == 20

  kiosk.append_file("log", sale(1))
  kiosk.make_folder("sales")
  kiosk.append_file("sales/log", sale(2))
  audit(kiosk)
  expect tree(kiosk.disk()).keys().sorted() == ["log", "sales", "sales/log"]
}

test "removing a kept file can need a sector, if the junk beside it holds its place in the folder" {
  // The root's chain is its first sector, the one with just sales, and the log's.
  var disk = frozen.format(200)
  for name in ["cache", "a", "b", "c"] { disk.write_file(name, "") }
  var kiosk = Filter.start(disk, 20, kept: ["log", "sales"])
  for name in ["log", "junk 1", "junk 2", "junk 3", "sales"] { kiosk.write_file(name, "x") }
  fill_overlay(edit kiosk, "cache")
  expect kiosk.remove("log") fails :overlay_full

  kiosk.write_file("junk 1", "")
  kiosk.remove("log")
  expect kiosk.overlay_size() == 20
}

test "the first sale fits after an uncommitted removal from the folder that it or its parent joins" {
  // The root's chain is its first sector, the one with 8 to 11, and the one with 4 to 7.
  var disk = frozen.format(200)
  for i in 0..12 { disk.write_file("{i}", "") }

  (log, removed) = each(("log", 4), ("var/log", 1))
  var kiosk = Filter.start(disk, 20, kept: [log]), expected = tree(disk)
  for i in 4..4 + removed { kiosk.remove("{i}") }
  if log == "var/log" {
    kiosk.make_folder("var")
    kiosk.write_file("var/junk", "")
    expected["var"] = none
  } else {
    for name in ["0", "junk 1", "junk 2", "junk 3", "junk 4"] { kiosk.write_file(name, "junk") }
  }

  fill_overlay(edit kiosk, cache: "8")
  kiosk.append_file(log, sale(1))
  expected[log] = sale(1).into_bytes()
  expect tree(kiosk.disk()) == expected
  audit(kiosk)
}

test "a folder that was renamed in needs no room once both names are committed" {
  var disk = frozen.format(4096)
  disk.make_folder("incoming")
  for i, name in ["log", "prices"] { disk.write_file("incoming/{name}", sale(i)) }

  var kiosk = Filter.start(disk, 64, kept: ["sales"])
  kiosk.rename("incoming", "sales")
  kiosk.commit_tree("incoming")
  fill_overlay(edit kiosk, "cache")
  kiosk.append_file("sales/log", sale(2))
  kiosk.write_file("sales/new", sale(3))

  kiosk.restart()
  expect tree(kiosk).keys().sorted() == ["sales", "sales/log", "sales/new", "sales/prices"]
  expect kiosk.read_file("sales/log") == concat([sale(0), sale(2)])
  expect kiosk.read_file("sales/prices") == sale(1).bytes
  expect kiosk.read_file("sales/new") == sale(3).bytes
}

test "the first sale fits beside a folder that the installer also made, and removed" {
  var disk = frozen.format(4096)
  for name in ["cache", "a", "b", "c"] { disk.write_file(name, "") }
  disk.make_folder("tmp")
  disk.remove("tmp")

  var kiosk = Filter.start(disk, 64, kept: ["log"]), expected = tree(disk)
  kiosk.make_folder("tmp")
  fill_overlay(edit kiosk, "cache")
  kiosk.append_file("log", sale(1))
  audit(kiosk)

  kiosk.restart()
  expected["log"] = sale(1).into_bytes()
  expect tree(kiosk) == expected
}

const logs: List<Text> = ["var/log/sales", "var/log/refunds", "var/snacks", "vouchers"]
const folders: List<Text> = ["", "var", "var/log"]

fn random_junk(edit rng: Rng, places: [Text], prefix: Str) -> Step {
  paths = List.filled_by(2, _ => "{places[rng.below(places.size)]}/{prefix} {rng.below(14)}")
  match rng.below(8) {
    0..=2 => :write(paths[0], filler("junk", rng.below(3)))
    3 => :make_folder(paths[0])
    4 => :rename(paths[0], paths[1])
    else => :remove(paths[0])
  }
}

test "whatever junk fills the overlay, a kiosk can start a kept log and sell into it" (seed: Int) {
  var rng = random.new(seed), disk = frozen.format([600, 5000][rng.below(2)])
  installed = 1 + rng.below(3)
  for folder in folders[1..installed] { disk.make_folder(folder) }
  disk.write_file("cache", "")
  for _ in 0..rng.below(150) {
    edit_files(edit disk, random_junk(edit rng, folders[..installed], "old")) catch _ {}
  }

  var kiosk = Filter.start(disk, 8 + rng.below(40), kept: logs)
  for folder in folders[installed..] { kiosk.make_folder(folder) }
  for path in logs {
    for _ in 0..rng.below(150) {
      step = random_junk(edit rng, folders, ["old", "new"][rng.below(2)])
      take_step(edit kiosk, step) catch _ {}
    }

    var log = ""
    for number in 0..30 {
      fill_overlay(edit kiosk, "cache")
      log += sale(number)
      kiosk.append_file(path, sale(number))
    }

    expect kiosk.disk().read_file(path) == log.bytes
  }

  audit(kiosk)
}

test "whatever was renamed in takes sales past a full overlay, once both names are committed" (
  seed: Int,
) {
  var rng = random.new(seed), disk = frozen.format([600, 5000][rng.below(2)])
  disk.write_file("cache", "")
  places: List<Text> = ["", "in", "in/a", "in/a/b"]
  for folder in places[1..] { disk.make_folder(folder) }
  for _ in 0..rng.below(150) {
    edit_files(edit disk, random_junk(edit rng, places, "old")) catch _ {}
  }

  var kiosk = Filter.start(disk, 8 + rng.below(60), kept: ["sales"])
  for _ in 0..rng.below(20) {
    take_step(edit kiosk, random_junk(edit rng, [""], "new")) catch _ {}
  }

  kiosk.rename(places[1 + rng.below(3)], "sales") catch :overlay_full { return }

  var old_paths = kiosk.uncommitted("in")
  if rng.chance(0.5) {
    if rng.chance(0.5) { fill_overlay(edit kiosk, "cache") }
    kiosk.commit_tree("in")
  } else {
    // A folder has to come after what it held.
    rng.shuffle(edit old_paths)
    for path in old_paths.sorted_by(each => -each.count("/")) {
      kiosk.commit(path) catch :overlay_full { return }
    }
  }

  for path, contents in tree(kiosk).filter((each, _) => each.starts_with("sales")) {
    log = if contents is none { "{path}/log" } else { path }
    fill_overlay(edit kiosk, "cache")
    kiosk.append_file(log, sale(1))
    expect kiosk.disk().read_file(log) == concat([contents else [], sale(1)])
  }

  audit(kiosk)
}

test "a kept log can be started, though the junk has the same bytes as the disk's free sectors" (
  seed: Int,
) {
  var rng = random.new(seed), disk = frozen.format([600, 5000][rng.below(2)])
  disk.write_file("cache", "")
  for i in 0..rng.below(9) { disk.write_file("{i}", "") }
  installed = 1 + rng.below(3)
  for folder in folders[1..installed] { disk.make_folder(folder) }

  var steps = List.filled_by(rng.below(30), _ => random_junk(edit rng, folders, "new"))
  for folder in reverse folders[installed..] {
    steps.insert(rng.below(1 + steps.size / 2), :make_folder(folder))
  }

  for folder in folders[installed..] { steps.push(:make_folder(folder)) }

  // The free sectors are left as if all of that had been done before, and undone.
  var earlier = copy disk
  for step in steps {
    edit_files(edit earlier, step) catch _ {}
  }

  for number in free_sectors(disk.image()) { disk.write(number, earlier.sectors[number]) }

  var kiosk = Filter.start(disk, 20 + rng.below(20), kept: logs)
  for step in steps {
    take_step(edit kiosk, step) catch _ {}
  }

  for path in rng.sample(logs, logs.size) {
    var log = ""
    for number in 0..13 {
      fill_overlay(edit kiosk, "cache")
      log += sale(number)
      kiosk.append_file(path, sale(number))
    }

    expect kiosk.disk().read_file(path) == log.bytes
  }

  expect tree(kiosk.disk()).all((path, _) => not path.contains("new"))
  audit(kiosk)
}
