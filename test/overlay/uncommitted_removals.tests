// A removal that isn't committed leaves space that's free in the session, but not on the real
// volume. It costs a few sectors of overlay, however much is committed after it (rule 9).

import frozen { Disk, Filter, Volume }
import random { Rng }
import ../support/audit { audit }
import ../support/kiosks {
  cinema_disk, disk_with_posters, expect_all_committed, factory_disk, filler, long_trailer,
  patchy_disk, random_bytes, sale, tree, ways_to_lose_the_trailer,
}
import ../support/random_steps { removal_or_shrink }
import ../support/steps { take_step }
import ../support/unaware { Driver }

test "a kiosk sells all day, though a removal, a shrink or a replacement is never committed" {
  var kiosk = Filter.start(cinema_disk(), 64), log = ""
  step = each(ways_to_lose_the_trailer)
  take_step(edit kiosk, step)
  for number in 0..10_000 {
    log += sale(number)
    kiosk.append_file("sales/log", sale(number))
    kiosk.commit("sales/log")
    expect kiosk.overlay_size() <= 8
  }

  if step is not :rename(_, _) { expect kiosk.uncommitted("") == ["app/trailer"] }
  kiosk.restart()
  expect kiosk.read_file("app/trailer") == long_trailer()
  expect log.size == 450_000 and kiosk.read_file("sales/log") == log.bytes
}

test "a kiosk commits a file for each receipt and then an update, after an uncommitted removal" {
  var kiosk = Filter.start(cinema_disk(), 64), expected = tree(kiosk)
  kiosk.remove("app/trailer")
  for number in 0..500 {
    expected["sales/{number}"] = sale(number).into_bytes()
    kiosk.write_file("sales/{number}", sale(number))
    kiosk.commit("sales/{number}")
    expect kiosk.overlay_size() <= 8
  }

  update = random_bytes(1, 50 * 8192)
  expected["app/update"] = update
  for piece in update.chunks(8192) {
    kiosk.append_file("app/update", piece)
    kiosk.commit("app/update")
    expect kiosk.overlay_size() <= 8
  }

  kiosk.restart()
  expect tree(kiosk) == expected
}

test "without other room, a write takes the removed file's space, but can't be committed there" {
  var kiosk = Filter.start(cinema_disk(600), 64)
  junk = random_bytes(1, 20_000)
  kiosk.remove("app/trailer")
  kiosk.write_file("junk", junk)
  held = kiosk.overlay_size()

  expect kiosk.commit("junk") fails :volume_full
  expect kiosk.read_file("junk") == junk and kiosk.overlay_size() == held
  expect kiosk.disk().image() == cinema_disk(600).image()
  kiosk.restart()
  expect tree(kiosk) == tree(cinema_disk(600))
}

test "with room, what's committed after uncommitted removals adds nothing to their cost" (
  seed: Int,
) {
  var rng = random.new(seed), kiosk = Filter.start(patchy_disk(edit rng), 64)
  kiosk.remove("old/0")
  for i in 1..9 {
    match rng.below(4) {
      0 | 1 => take_step(edit kiosk, removal_or_shrink(edit rng, kiosk, "old/{i}"))
      2 if i < 8 => kiosk.rename("old/{i}", "old/{i + 1}")
      else => {}
    }
  }

  cost = kiosk.overlay_size()
  var folders: List<Text> = ["", "new"]
  for i in 0..80 {
    (folder, text) = (folders[rng.below(folders.size)], filler("new {i}", 6)[..rng.below(6 * 512)])
    var path = "{folder}/{i}"
    match rng.below(6) {
      0 => {
        kiosk.make_folder(path)
        folders.push(path)
      }
      1 => kiosk.write_file(path, text)
      2 => {
        // A download may have a removed file's name.
        kiosk.write_file("old/0", text)
        kiosk.rename("old/0", path)
      }
      else => {
        path = "{folder}/log"
        kiosk.append_file(path, text)
      }
    }

    kiosk.commit(path)
    expect kiosk.overlay_size() <= cost
  }

  audit(kiosk)
}

test "one uncommitted removal doesn't push every later file out of its slot" {
  var disk = disk_with_posters(100)
  for i in 1..100 by 4 { disk.remove("posters/{i}") }
  var kiosk = Filter.start(disk, 10)
  kiosk.remove("posters/0")
  for i in 0..40 {
    kiosk.write_file("posters/new {i}", "new {i}")
    kiosk.commit("posters/new {i}")
  }

  expect kiosk.uncommitted("") == ["posters/0"]
}

test "one uncommitted removal doesn't push every file that an update swaps in out of its slot" {
  var kiosk = Filter.start(disk_with_posters(100), 10)
  kiosk.remove("posters/0")
  for i in reverse 1..100 {
    kiosk.write_file("download", "new {i}")
    kiosk.rename("download", "posters/{i}")
    kiosk.commit("posters/{i}")
  }

  expect kiosk.uncommitted("") == ["posters/0"]
}

test "one uncommitted removal doesn't push data out of place in each sector of the bitmap" {
  // The overlay's limit is under the bitmap's 20 sectors.
  var disk = factory_disk(80_000)
  for zone in 0..9 {
    disk.write_file("gap {zone}", filler("gap", 6))
    disk.write_file("film {zone}", List.filled(4090 * 512, u8(7)))
  }

  for zone in 0..9 { disk.write_file("gap {zone}", "") }
  var kiosk = Filter.start(disk, 18)
  driver = each(Driver.all)
  kiosk.remove("app/theme")
  for i in 0..9 {
    driver.run(edit kiosk, :write("gap {i}", filler("update", if i == 0 { 2 } else { 6 })))
    kiosk.commit("gap {i}")
  }

  expect kiosk.uncommitted("") == ["app/theme"]
}

// Its folder has vacant slots all through it, and its first free sectors are spread over 12 of the
// bitmap's 20 sectors. Those between them are allocated to nothing.
fn worn_disk(edit rng: Rng) -> Disk {
  var disk = frozen.format(80_000)
  disk.make_folder("posters")
  disk.write_file("trailer", filler("trailer", 1 + rng.below(2)))
  for i in 0..80 { disk.write_file("posters/{i}", "") }
  for i in 1..80 {
    if rng.chance(0.3) { disk.remove("posters/{i}") }
  }

  for number in 1..=12 {
    var bits = [u8(255); 512]
    bits[100 + rng.below(400)] = 0
    disk.write(number, bits)
  }

  disk
}

test "uncommitted removals cost a few sectors, however much is committed after them" (seed: Int) {
  var rng = random.new(seed), disk = worn_disk(edit rng)
  var kiosk = Filter.start(disk, if rng.chance(0.5) { 19 } else { 100 })
  (removed, most) = each(
    // Its entry and two sectors, the entries of the files that take those, and their stand-ins'
    // bits.
    ("trailer", 1 + 2 + 2 + 1),
    // Its slot's sector and its stand-in's. Once the folder is full, a link and a bit as well.
    ("posters/0", 2 + 2),
  )

  driver = each(Driver.all)
  kiosk.remove(removed)
  for i in 0..50 {
    driver.run(edit kiosk, :write("posters/new {i}", filler("new {i}", rng.below(7))))
    kiosk.commit("posters/new {i}")
    expect kiosk.overlay_size() <= most
  }
}

test "uncommitted removals cost a few sectors, whatever is committed in their own folder" (
  seed: Int,
) {
  var rng = random.new(seed), kiosk = Filter.start(disk_with_posters(60), 100)
  var paths = List.filled_by(60, i => "posters/{i}")
  rng.shuffle(edit paths)
  removed = paths.split_off(paths.size - 1 - rng.below(3))
  for path in removed { kiosk.remove(path) }

  for round in 0..60 {
    var batch = rng.sample(paths, rng.below(4))
    for path in batch {
      match rng.below(3) {
        0 => kiosk.append_file(path, "more")
        1 => {
          kiosk.write_file("download", "new {round}")
          kiosk.rename("download", path)
        }
        else => {
          kiosk.remove(path)
          paths.retain(other => other != path)
        }
      }
    }

    for i in 0..rng.below(4) {
      path = "posters/new {round} {i}"
      batch.push(path)
      if rng.chance(0.2) {
        kiosk.make_folder(path)
      } else {
        kiosk.write_file(path, path)
        paths.push(path)
      }
    }

    // Each removal has its slot's sector and a link to its stand-in's, and they share the bitmap.
    kiosk.commit_all(batch)
    expect kiosk.overlay_size() <= 2 * removed.size + 1
  }
}

test "a large folder's removal needs room only for its parent and the bitmap" {
  var disk = cinema_disk()
  disk.make_folder("posters")
  for i in 0..1000 { disk.write_file("posters/{i}", "x") }

  var roomy = Filter.start(disk, 2, kept: ["sales"])
  var cramped = Filter.start(disk, 1, kept: ["sales"])
  roomy.remove_tree("posters")
  expect roomy.overlay_size() == 2 and tree(roomy) == tree(cinema_disk())
  audit(roomy)

  expect cramped.remove_tree("posters") fails :overlay_full
  expect cramped.overlay_size() == 0 and tree(cramped) == tree(disk)
}

// It has removed 300 folders at once, and committed only the new folder above them.
fn kiosk_after_clearing(overlay_limit: Size) -> Filter {
  var disk = frozen.format(4096)
  disk.make_folder("sales")
  for n in 0..300 {
    disk.make_folder("sales/{n}")
    disk.write_file("sales/{n}/old", sale(n))
  }

  var kiosk = Filter.start(disk, overlay_limit)
  kiosk.remove_tree("sales")
  kiosk.make_folder("sales")
  kiosk.commit("sales")
  kiosk
}

fn sell_in_new_folder(edit kiosk: Filter, n: Int, name: Str) {
  kiosk.make_folder("sales/{n}")
  kiosk.commit("sales/{n}")
  kiosk.write_file("sales/{n}/{name}", sale(1000 + n))
  kiosk.commit("sales/{n}/{name}")
}

test "a kiosk can sell into folders with the old names, after removing their whole tree" {
  var kiosk = kiosk_after_clearing(64)
  for n in 0..300 {
    sell_in_new_folder(edit kiosk, n, "old")
    expect kiosk.overlay_size() <= 8
  }

  expect_all_committed(edit kiosk)
  for n in 0..300 {
    expect kiosk.read_file("sales/{n}/old") == sale(1000 + n).bytes
  }
}

test "a folder that's made again over an old receipt costs two sectors, until commit_tree" {
  var kiosk = kiosk_after_clearing(4096)
  for n in 0..300 {
    sell_in_new_folder(edit kiosk, n, "new")
    expect kiosk.overlay_size() <= 8 + 2 * (n + 1)
  }

  kiosk.commit_tree("sales")
  expect kiosk.overlay_size() == 0
  expect_all_committed(edit kiosk)
}
