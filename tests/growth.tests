// What has been committed mustn't pile up in the overlay as a day goes on.

import frozen { Disk, Filter, Volume }
import ./kiosks { factory_disk, filler }

fn disk_with_posters(count: Int) -> Disk {
  var disk = frozen.format(1000)
  disk.make_folder("posters")
  for i in 0..count { disk.write_file("posters/{i}", "old {i}") }
  disk
}

test "an update that swaps in each file of a folder, and commits it, leaves nothing held" {
  var kiosk = Filter.start(disk_with_posters(99), 10)
  for i in reverse 0..99 {
    kiosk.write_file("download", "new {i}")
    kiosk.rename("download", "posters/{i}")
    kiosk.commit("posters/{i}")
  }

  expect kiosk.uncommitted("").is_empty() and kiosk.overlay_size() == 0
}

test "one uncommitted removal doesn't push every later file out of its slot" {
  var disk = disk_with_posters(100)
  for i in 1..100 by 4 { disk.remove("posters/{i}") }
  var kiosk = Filter.start(disk, 10)
  kiosk.remove("posters/0")
  for i in 0..40 {
    kiosk.write_file("posters/new {i}", "new {i}")
    kiosk.commit("posters/new {i}")
  }

  expect kiosk.uncommitted("") == ["posters/0"]
}

test "nor does it push out more data in each sector of the bitmap, if the overlay is small" {
  // The overlay's limit is under the bitmap's 20 sectors.
  var disk = factory_disk(80_000)
  for zone in 0..9 {
    disk.write_file("gap {zone}", filler("gap", 6))
    disk.write_file("film {zone}", List.filled(4090 * 512, u8(7)))
  }

  for zone in 0..9 { disk.write_file("gap {zone}", "") }
  var kiosk = Filter.start(disk, 18)
  kiosk.remove("app/theme")
  for i in 0..9 {
    kiosk.write_file("gap {i}", filler("update", if i == 0 { 2 } else { 6 }))
    kiosk.commit("gap {i}")
  }

  expect kiosk.uncommitted("") == ["app/theme"]
}
