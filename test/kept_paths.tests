// Kept paths, whose writes go straight through.

import frozen { Filter, Volume }
import ./support/audit { spaces }
import ./support/kiosks {
  cinema_disk, expect_unchanged, long_trailer, names_in, random_bytes, sale, tree,
}

fn kiosk_keeping(kept: [Text]) -> Filter { Filter.start(cinema_disk(), 64, kept) }

test "a download far larger than the overlay waits for approval once it's renamed out" {
  var kiosk = kiosk_keeping(["downloads"])
  update = random_bytes(1, 1_000_000)
  kiosk.make_folder("downloads")
  kiosk.write_file("downloads/trailer", update)
  expect kiosk.overlay_size() == 0

  kiosk.rename("downloads/trailer", "app/trailer")
  expect kiosk.uncommitted("") == ["app/trailer"] and kiosk.read_file("app/trailer") == update

  is_approved = each(false, true)
  if is_approved {
    kiosk.commit("app/trailer")
    expect kiosk.overlay_size() == 0
  }

  kiosk.restart()
  expect kiosk.read_file("app/trailer") == if is_approved { update } else { long_trailer() }
  expect kiosk.list("downloads").is_empty()
}

test "a path is kept by whole names, and a rename into it carries nothing else" {
  var kiosk = kiosk_keeping(["app/prices"]), expected = tree(kiosk)
  kiosk.write_file("app/theme", "rosa")
  kiosk.write_file("app/prices2", "x")
  kiosk.write_file("app/prices.tmp", "95")
  kiosk.rename("app/prices.tmp", "app/prices")
  kiosk.restart()
  expected["app/prices"] = copy "95".bytes
  expect tree(kiosk) == expected
}

test "a kept log's parents are made without their junk, and the list outlasts a restart" {
  var kiosk = kiosk_keeping(["var/log/sales"])
  for folder in ["var", "var/log"] { kiosk.make_folder(folder) }
  kiosk.write_file("var/junk", "junk")
  kiosk.append_file("var/log/sales", sale(1))

  before = copy kiosk
  expect kiosk.rename("var", "old") fails :bad_path("var")
  expect_unchanged(kiosk, before)

  kiosk.restart()
  expect names_in(kiosk, "var") == ["log"] and names_in(kiosk, "var/log") == ["sales"]
  kiosk.append_file("var/log/sales", sale(2))
  kiosk.restart()
  expect kiosk.read_file("var/log/sales") == concat([sale(1), sale(2)])
}

test "a kept log can't be started where a file stands for its folder, until that's committed" {
  var disk = frozen.format(4096)
  disk.write_file("var", sale(0))

  var kiosk = Filter.start(disk, 64, kept: ["var/log"])
  kiosk.remove("var")
  kiosk.make_folder("var")
  expect kiosk.append_file("var/log", sale(1)) fails :not_a_folder("var")
  expect kiosk.list("var").is_empty()

  kiosk.commit("var")
  kiosk.append_file("var/log", sale(1))
  kiosk.restart()
  expect kiosk.read_file("var/log") == sale(1).bytes
}

test "a kept write that the real volume has no room for changes neither side" {
  var kiosk = Filter.start(cinema_disk(600), 64, kept: ["sales"])
  kiosk.remove("app/trailer")
  before = copy kiosk
  expect kiosk.write_file("sales/big", random_bytes(1, 20_000)) fails :volume_full
  expect_unchanged(kiosk, before)
  expect kiosk.write_file("junk", random_bytes(1, 20_000)) succeeds
}

test "a write of sectors goes through only with its own file's next kept call" {
  var disk = cinema_disk()
  for name in ["a", "b"] { disk.write_file("sales/{name}", name) }
  var kiosk = Filter.start(disk, 64, kept: ["sales"])
  number = spaces(disk.image())["sales/b"].sectors()[0]
  var sector = copy disk.sectors[number]
  sector[0] = 'X'
  if each(false, true) {
    kiosk.write_sectors(number, sector)
  } else {
    kiosk.store(Map.of_pairs([(number, sector)]))
  }

  kiosk.append_file("sales/a", "1")
  expect kiosk.uncommitted("") == ["sales/b"]

  expected = each("b", "X2", "X")
  if expected != "b" { kiosk.append_file("sales/b", expected[1..]) }
  kiosk.restart()
  expect kiosk.read_file("sales/a") == "a1".bytes and kiosk.read_file("sales/b") == expected.bytes
}

test "a folder that's renamed in is copied, and one that's renamed out is gone" {
  var kiosk = kiosk_keeping(["/sales/", "sales", "sales/log"])
  kiosk.rename("app", "sales/app")
  kiosk.restart()
  for folder in ["app", "sales/app"] {
    expect kiosk.read_file("{folder}/trailer") == long_trailer()
    expect kiosk.read_file("{folder}/theme") == "azul".bytes
  }

  kiosk.rename("sales/app", "old")
  kiosk.remove("sales")
  kiosk.restart()
  expect tree(kiosk) == tree(cinema_disk()).filter((path, _) => path != "sales")
}

test "an invalid kept path fails the start" {
  expect kiosk_keeping(["", "sales/../app"]) fails :bad_path("sales/../app")
}

test "with the root kept, everything is, and a kept path inside another adds nothing" {
  var kiosk = Filter.start(cinema_disk(), 0, kept: ["app/a/b", each("", "/"), "old/a"])
  kiosk.rename("app", "old")
  kiosk.write_file("old/theme", "rosa")
  expect tree(kiosk.disk()) == tree(kiosk)
}

test "a file can be renamed to or from a path above a kept one, but a folder can't" {
  var kiosk = kiosk_keeping(["var/log", "app/prices"])
  expect kiosk.rename("sales", "/var") fails :bad_path("/var")
  expect kiosk.rename("app", each("app", "old", "app/prices")) fails :bad_path("app")
  expect kiosk.rename("var", "old") fails :missing("var")
  kiosk.rename("app/theme", "var")
  kiosk.rename("var", "theme")
  kiosk.rename("sales", "va")
  expect kiosk.disk().sectors == cinema_disk().sectors
}
