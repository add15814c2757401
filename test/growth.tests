// What has been committed mustn't pile up in the overlay as a day goes on.

import frozen { Disk, Filter, Volume }
import random { Rng }
import ./support/kiosks { disk_with_posters, factory_disk, filler }
import ./support/unaware { Driver }

test "one uncommitted removal doesn't push every later file out of its slot" {
  var disk = disk_with_posters(100)
  for i in 1..100 by 4 { disk.remove("posters/{i}") }
  var kiosk = Filter.start(disk, 10)
  kiosk.remove("posters/0")
  for i in 0..40 {
    kiosk.write_file("posters/new {i}", "new {i}")
    kiosk.commit("posters/new {i}")
  }

  expect kiosk.uncommitted("") == ["posters/0"]
}

test "nor every file that an update swaps in" {
  var kiosk = Filter.start(disk_with_posters(100), 10)
  kiosk.remove("posters/0")
  for i in reverse 1..100 {
    kiosk.write_file("download", "new {i}")
    kiosk.rename("download", "posters/{i}")
    kiosk.commit("posters/{i}")
  }

  expect kiosk.uncommitted("") == ["posters/0"]
}

test "nor does it push out more data in each sector of the bitmap, if the overlay is small" {
  // The overlay's limit is under the bitmap's 20 sectors.
  var disk = factory_disk(80_000)
  for zone in 0..9 {
    disk.write_file("gap {zone}", filler("gap", 6))
    disk.write_file("film {zone}", List.filled(4090 * 512, u8(7)))
  }

  for zone in 0..9 { disk.write_file("gap {zone}", "") }
  var kiosk = Filter.start(disk, 18)
  driver = each(Driver.all)
  kiosk.remove("app/theme")
  for i in 0..9 {
    driver.run(edit kiosk, :write("gap {i}", filler("update", if i == 0 { 2 } else { 6 })))
    kiosk.commit("gap {i}")
  }

  expect kiosk.uncommitted("") == ["app/theme"]
}

// Its folder has vacant slots all through it, and its first free sectors are spread over 12 of the
// bitmap's 20 sectors. Those between them are allocated to nothing.
fn worn_disk(edit rng: Rng) -> Disk {
  var disk = frozen.format(80_000)
  disk.make_folder("posters")
  disk.write_file("trailer", filler("trailer", 1 + rng.below(2)))
  for i in 0..80 { disk.write_file("posters/{i}", "") }
  for i in 1..80 {
    if rng.chance(0.3) { disk.remove("posters/{i}") }
  }

  for number in 1..=12 {
    var bits = [u8(255); 512]
    bits[100 + rng.below(400)] = 0
    disk.write(number, bits)
  }

  disk
}

test "uncommitted removals cost a few sectors, however much is committed after them" (seed: Int) {
  var rng = random.new(seed), disk = worn_disk(edit rng)
  var kiosk = Filter.start(disk, if rng.chance(0.5) { 19 } else { 100 })
  (removed, most) = each(
    // Its entry and two sectors, the entries of the files that take those, and their stand-ins'
    // bits.
    ("trailer", 1 + 2 + 2 + 1),
    // Its slot's sector and its stand-in's. Once the folder is full, a link and a bit as well.
    ("posters/0", 2 + 2),
  )

  driver = each(Driver.all)
  kiosk.remove(removed)
  for i in 0..50 {
    driver.run(edit kiosk, :write("posters/new {i}", filler("new {i}", rng.below(7))))
    kiosk.commit("posters/new {i}")
    expect kiosk.overlay_size() <= most
  }
}

test "that holds for any committed work in the removed files' own folder" (seed: Int) {
  var rng = random.new(seed), kiosk = Filter.start(disk_with_posters(60), 100)
  var paths = List.filled_by(60, i => "posters/{i}")
  rng.shuffle(edit paths)
  removed = paths.split_off(paths.size - 1 - rng.below(3))
  for path in removed { kiosk.remove(path) }

  for round in 0..60 {
    var batch = rng.sample(paths, rng.below(4))
    for path in batch {
      match rng.below(3) {
        0 => kiosk.append_file(path, "more")
        1 => {
          kiosk.write_file("download", "new {round}")
          kiosk.rename("download", path)
        }
        else => {
          kiosk.remove(path)
          paths.retain(other => other != path)
        }
      }
    }

    for i in 0..rng.below(4) {
      path = "posters/new {round} {i}"
      batch.push(path)
      if rng.chance(0.2) {
        kiosk.make_folder(path)
      } else {
        kiosk.write_file(path, path)
        paths.push(path)
      }
    }

    // Each removal has its slot's sector and a link to its stand-in's, and they share the bitmap.
    kiosk.commit_all(batch)
    expect kiosk.overlay_size() <= 2 * removed.size + 1
  }
}
