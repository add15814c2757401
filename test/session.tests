// A session's reads and writes, which a restart forgets.

import frozen { Disk, Filter, Volume }
import ./support/kiosks { factory_disk, filler, new_kiosk, tree }

test "a session sees its changes, and a restart forgets them" {
  var kiosk = new_kiosk()
  kiosk.write_file("app/theme", "rosa")
  kiosk.remove("app/trailer")
  kiosk.make_folder("cache")
  expect kiosk.read_file("app/theme") == "rosa".bytes
  expect kiosk.disk().image() == factory_disk().image()

  kiosk.restart()
  expect tree(kiosk) == tree(factory_disk()) and kiosk.overlay_size() == 0
}

test "a session that overwrites the whole volume harms nothing" {
  var kiosk = new_kiosk(200)
  kiosk.write_sectors(0, filler("wiped", kiosk.sector_count()))
  expect kiosk.list("") fails :damaged(_)
  kiosk.restart()
  expect kiosk.disk().image() == factory_disk().image()
}

test "sectors outside the volume are refused" {
  var kiosk = new_kiosk()
  expect kiosk.read_sectors(each(-1, 199, Int.max_value()), 2) fails :out_of_range
  expect kiosk.read_sectors(1, each(-1, Int.max_value())) fails :out_of_range
  expect kiosk.write_sectors(199, filler("x", 2)) fails :out_of_range
  expect kiosk.write_sectors(0, "short") fails :out_of_range
}

test "a filter doesn't start on a volume whose bitmap is wrong" {
  var image = factory_disk().image()

  // This frees the header, the bitmap, the root, a folder or a file.
  image[512] ^= u8(1) << each(0..8)
  expect Filter.start(Disk.from_image(image), 10) fails :damaged(_)
}

test "a store outside the volume is refused, by a filter or a bare disk" {
  // The journal's head is at 200.
  writes = Map.of_pairs([(each(200, -1, 1000), [u8(1); 512])])
  var kiosk = new_kiosk(), disk = factory_disk()
  expect kiosk.store(writes) fails :out_of_range
  expect disk.store(writes) fails :out_of_range
  expect kiosk.overlay_size() == 0 and disk.image() == factory_disk().image()
}
