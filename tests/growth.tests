// What has been committed mustn't pile up in the overlay as a day goes on.

import frozen { Disk, Filter, Volume }

fn disk_with_posters(count: Int) -> Disk {
  var disk = frozen.format(1000)
  disk.make_folder("posters")
  for i in 0..count { disk.write_file("posters/{i}", "old {i}") }
  disk
}

test "an update that swaps in each file of a folder, and commits it, leaves nothing held" {
  var kiosk = Filter.start(disk_with_posters(99), 10)
  for i in reverse 0..99 {
    kiosk.write_file("download", "new {i}")
    kiosk.rename("download", "posters/{i}")
    kiosk.commit("posters/{i}")
  }

  expect kiosk.uncommitted("").is_empty() and kiosk.overlay_size() == 0
}
