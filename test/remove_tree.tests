// Removing a folder with all that it holds.

import frozen { Disk, Filter, Volume }
import random
import ./support/audit { audit, expect_exact_bitmap }
import ./support/kiosks {
  cinema_disk, expect_unchanged, filler, names_in, random_bytes, sale, tree,
}
import ./support/model { Model, is_folder }
import ./support/random_steps { random_step }
import ./support/steps { is_in_tree, take_step }

fn start(disk: Disk, overlay_limit: Size = 64) -> Filter {
  Filter.start(disk, overlay_limit, kept: ["sales"])
}

test "a restart brings a removed tree back, unless that's committed" {
  var kiosk = start(cinema_disk())
  kiosk.remove_tree("app")
  expect names_in(kiosk, "") == ["sales"] and kiosk.overlay_size() == 2
  expect kiosk.uncommitted("") == ["app", "app/theme", "app/trailer"]
  audit(kiosk)

  is_committed = each(false, true)
  if is_committed {
    kiosk.commit_tree("app")
    expect kiosk.overlay_size() == 0
  }

  kiosk.restart()
  expect tree(kiosk) == tree(cinema_disk()).filter((path, _) => path == "sales" or not is_committed)
}

test "a kept tree is removed from a full volume, with no overlay" {
  var kiosk = start(cinema_disk(1000), 0)
  for day in 0..1000 {
    kiosk.make_folder("sales/{day}") catch :volume_full { break }
    kiosk.write_file("sales/{day}/log", sale(day)) catch :volume_full { break }
  }

  expect kiosk.write_file("sales/0/more", sale(0)) fails :volume_full
  kiosk.remove_tree("sales")
  expect tree(kiosk.disk()) == tree(cinema_disk()).filter((path, _) => path != "sales")
  audit(kiosk)
}

test "remove_tree refuses a missing or invalid path, and remove a folder with contents" {
  var kiosk = start(cinema_disk())
  missing = each("nada", "app/nada", "app/theme/nada", "sales/nada")
  expect kiosk.remove_tree(missing) fails :missing(missing)
  for path in ["", "/", "app/../sales"] { expect kiosk.remove_tree(path) fails :bad_path(path) }
  expect kiosk.remove("app") fails :not_empty("app")
  expect_unchanged(kiosk, start(cinema_disk()))

  kiosk.remove_tree("app/theme")
  expect names_in(kiosk, "app") == ["trailer"]
}

test "on a file or an empty folder, remove_tree does what remove does" {
  var kiosk = start(cinema_disk())
  kiosk.make_folder("empty")
  kiosk.rename("app/trailer", "moved")
  var twin = copy kiosk
  path = each("moved", "app/theme", "empty", "sales")
  kiosk.remove_tree(path)
  twin.remove(path)
  expect_unchanged(kiosk, twin)
  expect kiosk.last_freed() == twin.last_freed()
}

test "on a bare disk, a removed tree's space can be used again" {
  var disk = cinema_disk()
  big = random_bytes(1, 2_000_000)
  expect disk.write_file("big", big) fails :volume_full
  disk.remove_tree("app")
  disk.write_file("big", big)
  expect names_in(start(disk), "") == ["big", "sales"]
}

test "a tree of any depth is freed, with its files' chains" {
  var disk = frozen.format(60_000)
  disk.make_folder("top")
  for i in 0..70 {
    for path in ["top/a", "top/b"] { disk.append_file(path, filler("{path} {i}", 1)) }
  }

  for _ in 0..50_000 {
    disk.make_folder("outer")
    disk.rename("top", "outer/top")
    disk.rename("outer", "top")
  }

  disk.remove_tree("top")
  expect disk.list("").is_empty()
  expect_exact_bitmap(disk.image())
}

fn kiosk_with_log_in_var(kept: Text) -> Filter {
  var kiosk = Filter.start(cinema_disk(), 64, kept: [kept])
  for folder in ["var", "var/log", "var/tmp"] { kiosk.make_folder(folder) }
  kiosk.write_file("var/tmp/junk", "junk")
  kiosk.append_file("var/log/sales", sale(1))
  kiosk
}

test "clearing a folder above a kept log never loses a sale that was kept" {
  var kiosk = kiosk_with_log_in_var(kept: each("var/log", "var/log/sales"))
  kiosk.remove_tree("var") catch _ {}
  for folder in ["var", "var/log"] {
    kiosk.make_folder(folder) catch :exists(_) {}
  }

  kiosk.append_file("var/log/sales", sale(2))
  kiosk.restart()
  expect kiosk.read_file("var/log/sales") == concat([sale(1), sale(2)])
}

test "remove_tree refuses a folder above a kept path just while that path exists" {
  kept = each("var/log", "var/log/sales")
  var kiosk = kiosk_with_log_in_var(kept)
  before = copy kiosk
  expect kiosk.remove_tree("/var") fails :bad_path("/var")
  expect_unchanged(kiosk, before)

  kiosk.remove_tree(kept)
  kiosk.write_file("var/log2", "junk")
  saved = tree(kiosk.disk())
  kiosk.remove_tree("var")
  expect kiosk.remove_tree("var") fails :missing("var")
  kiosk.write_file("var", "junk")
  kiosk.remove_tree("var")
  kiosk.restart()
  expect saved.has("var") and tree(kiosk) == saved
}

test "a kept folder is removed with any listed path inside it" {
  var kiosk = Filter.start(cinema_disk(), 0, kept: ["app/theme", "app"])
  kiosk.remove_tree("app")
  expect tree(kiosk.disk()).keys() == ["sales"]
}

test "removing a tree leaves the same volume as removing each path in it" (seed: Int) {
  var rng = random.new(seed), model = Model {}, kiosk = Filter.start(frozen.format(1000), 1000)
  for _ in 0..300 {
    step = random_step(edit rng, model, 6)
    if step is :remove_tree(_) | :restart { continue }
    model = model.after(step) else continue
    take_step(edit kiosk, step)
  }

  for top in model.session.keys().filter(path => is_folder(model.session, path)) {
    var at_once = copy kiosk, by_hand = copy kiosk
    at_once.remove_tree(top)
    for path in reverse model.session.keys().sorted() {
      if is_in_tree(path, top) { by_hand.remove(path) }
    }

    expect at_once.read_sectors(0, 1000) == by_hand.read_sectors(0, 1000)
    expect at_once.overlay_size() == by_hand.overlay_size()
  }
}
