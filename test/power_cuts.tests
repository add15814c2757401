// Power cuts in the middle of a commit, a kept call or a restart, and the journal that they need.

import frozen { Disk, Filter, Volume, sector_size }
import ./support/audit { audit }
import ./support/cuts { after_step, expect_all_or_none, tears }
import ./support/kiosks {
  cinema_disk, factory_disk, fill_overlay, filler, names_in, new_kiosk, sale, tree,
}
import ./support/steps { Step }
import ./support/unaware { Driver }

// The update overwrites more sectors than the journal's area holds, or one sector of its chain
// lists. Its new sectors are in the removed trailer's space.
fn kiosk_with_update() -> Filter {
  var disk = factory_disk()
  disk.write_file("app/program", filler("version 1", 64))
  var kiosk = Filter.start(disk, 100)
  kiosk.write_file("junk", filler("junk", 3))
  kiosk.remove("app/trailer")
  Driver.unaware.run(edit kiosk, :write("app/program", filler("version 2", 66)))
  kiosk.make_folder("ventas")
  Driver.unaware.run(edit kiosk, :write("ventas/log", filler("log", 9)))
  kiosk
}

const update: List<Text> = ["app/program", "app/trailer", "ventas/log"]

test "wherever the power is cut, a restart finds all of a commit or none of it" {
  expect_all_or_none(kiosk_with_update(), :commit(update), each(tears))
}

test "wherever the power is cut, a restart finds all of a commit_tree or none of it" {
  var ready = Filter.start(cinema_disk(), 64)
  ready.make_folder("app/ads")
  for path in ["app/ads/a", "app2"] { ready.write_file(path, "x") }
  ready.rename("app/theme", "sales/theme")

  var finished = after_step(ready, :commit_tree("app"))
  expect tree(finished) == tree(ready) and tree(ready.disk()) == tree(cinema_disk())
  finished.restart()
  expect tree(finished).keys().sorted() == ["app", "app/ads", "app/ads/a", "app/trailer", "sales"]

  expect_all_or_none(ready, :commit_tree("app"), each(tears))
}

test "wherever the power is cut, a restart finds all of a kept call or none of it" {
  var ready = Filter.start(cinema_disk(), 64, kept: ["sales"])
  for number in 0..1000 { ready.append_file("sales/log", sale(number)) }
  (step, name, size) = each(
    (Step.rename("sales/log", "sales/log.1"), "log.1", 45_000),
    (Step.append("sales/log", "x".repeat(2000)), "log", 47_000),
  )

  finished = after_step(ready, step)
  expect finished.disk().list("sales") == [frozen.Item { name, is_folder: false, size }]
  expect tree(ready.disk()) == tree(ready) and tree(finished.disk()) == tree(finished)

  expect_all_or_none(ready, step, each(tears))
}

test "a kept tree is removed past a full overlay, and whole or not at all if the power is cut" {
  var ready = Filter.start(cinema_disk(), 64, kept: ["sales"])
  for folder in ["sales/jan", "sales/jan/2"] { ready.make_folder(folder) }
  for number in 0..500 { ready.write_file("sales/jan/2/{number}", sale(number)) }
  ready.write_file("sales/feb", sale(500))
  fill_overlay(edit ready)

  var finished = after_step(ready, :remove_tree("sales/jan"))
  audit(finished)
  finished.restart()
  expect names_in(finished, "sales") == ["feb"]
  expect tree(finished) == tree(ready.disk()).filter((path, _) => not path.starts_with("sales/jan"))

  expect_all_or_none(ready, :remove_tree("sales/jan"), each(tears))
}

test "a restart that's itself cut short, again and again, still finishes the commit" {
  var finished = kiosk_with_update(), kiosk = kiosk_with_update()
  finished.commit_all(update)

  // This is just past the mark, so nearly all of the 64 overwritten sectors are still to come.
  kiosk.cut_power_after((finished.disk().sectors_written - kiosk.disk().sectors_written - 66) * 512)
  expect kiosk.commit_all(update) fails :power_lost
  var recovered = copy kiosk
  recovered.restart()
  write_count = recovered.disk().sectors_written - kiosk.disk().sectors_written
  expect write_count > 64

  // Each cut is tried alone, and also after all of the later ones.
  torn_at = each(0, 3, 200)
  for whole in reverse 0..write_count {
    var once = copy kiosk
    expect_restart_to_be_cut(edit once, whole * sector_size + torn_at)
    once.restart()
    expect tree(once) == tree(finished.disk())

    // A torn write of the last sector, the head, may leave nothing to do again.
    if whole < write_count - 1 {
      expect_restart_to_be_cut(edit kiosk, whole * sector_size + torn_at)
    }
  }

  kiosk.restart()
  expect kiosk.disk().image() == finished.disk().image()
}

fn expect_restart_to_be_cut(edit kiosk: Filter, bytes: Size) {
  kiosk.cut_power_after(bytes)
  expect kiosk.restart() fails :power_lost
  expect kiosk.list("") fails :power_lost
}

// An edit to one sector takes a copy, a chain and the mark before the sector itself.
fn interrupted_edit() -> Filter {
  var kiosk = new_kiosk()
  kiosk.write_file("app/theme", "rosa")
  kiosk.cut_power_after(3 * sector_size + 2)
  expect kiosk.commit("app/theme") fails :power_lost
  kiosk
}

test "after a power cut, nobody can use the half-written volume until a restart" {
  var kiosk = interrupted_edit()
  expect kiosk.read_file("app/theme") fails :power_lost
  expect kiosk.write_sectors(50, filler("late", 1)) fails :power_lost
  expect kiosk.commit("app/theme") fails :power_lost

  saved = Disk.from_image(kiosk.disk().image())
  expect saved.read_file("app/theme") fails :power_lost
  expect Filter.start(saved, 0).read_file("app/theme") == "rosa".bytes
}

test "a damaged journal is refused" {
  var image = interrupted_edit().disk().image()
  image.store_le32(201 * sector_size + each(0, 4, 8, 12), 9999)
  expect Filter.start(Disk.from_image(image), 0) fails :damaged(_)
}

test "on a full volume, a large rewrite is refused, but a small edit or a removal is committed" {
  var disk = frozen.format(43)
  disk.write_file("film", filler("old", 40))
  var kiosk = Filter.start(disk, 100)
  kiosk.write_file("film", filler("new", 40))
  expect kiosk.commit("film") fails :volume_full
  expect kiosk.disk().image() == disk.image()

  kiosk.write_file("film", filler("old", 40).replace("old 9", "new 9"))
  expect kiosk.commit("film") succeeds
  kiosk.remove("film")
  kiosk.commit("film")
  expect tree(kiosk.disk()).is_empty()
}

test "a rewrite needs just the free sectors that the journal lacks" {
  // It stages 40 sectors and lists them in one more, and the journal's area has 18.
  (free, fits) = each((22, false), (23, true))
  var disk = frozen.format(43 + free)
  disk.write_file("film", filler("old", 40))
  var kiosk = Filter.start(disk, 100)
  kiosk.write_file("film", filler("new", 40))
  kiosk.commit("film") catch :volume_full {}
  expect kiosk.disk().read_file("film") == filler(if fits { "new" } else { "old" }, 40).bytes
}

test "a restart with the power on calls off a cut that hasn't come" {
  var kiosk = new_kiosk()
  kiosk.cut_power_after(0)
  kiosk.restart()
  kiosk.write_file("app/theme", "rosa")
  expect kiosk.commit("app/theme") succeeds
}
