// A session can write any bytes to any sector, and that mustn't harm the real volume's other files.

import frozen { Volume }
import random
import ./audit { expect_exact_bitmap }
import ./kiosks { factory_disk, filler, new_kiosk, tree }

test "a commit from a corrupted session changes nothing but the chosen path" (seed: Int) {
  var rng = random.new(seed), kiosk = new_kiosk()
  kiosk.make_folder("ventas")
  kiosk.write_file("ventas/log", filler("log", 2))

  // These are the sector and offset of the bitmap, the folder's entry, and the log's link and
  // entry.
  targets = [(1, 0), (2, 131), (16, 0)]
  for _ in 0..20 {
    (number, offset) = targets[rng.below(targets.size)]
    intact = kiosk.read_sectors(number, 1)
    var bytes = copy intact
    bytes[offset + rng.below(26)] = u8(rng.below(24))
    kiosk.write_sectors(number, bytes)

    before = kiosk.disk().image()
    kiosk.commit("ventas/log") catch _ {
      expect kiosk.disk().image() == before
      kiosk.write_sectors(number, intact)
    }

    others = tree(kiosk.disk()).filter((path, _) => path != "ventas" and path != "ventas/log")
    expect others == tree(factory_disk())
    expect_exact_bitmap(kiosk.disk().image())
  }
}

test "a folder that leads nowhere, or back to the root, is refused" {
  var kiosk = new_kiosk(), root = kiosk.read_sectors(2, 1)
  root[5] = each(0, 2)
  kiosk.write_sectors(2, root)
  expect kiosk.uncommitted("") fails :damaged(_)
}

test "a folder whose chain runs on into the root is refused, so the root can't be freed" {
  var kiosk = new_kiosk(), app = kiosk.read_sectors(3, 1)
  app.store_le32(0, 2)
  kiosk.write_sectors(3, app)
  expect kiosk.rename("app/app", "other") fails :damaged(_)
}

test "a new folder whose entry points outside the volume isn't committed" {
  var kiosk = new_kiosk()
  kiosk.make_folder("ventas")
  var root = kiosk.read_sectors(2, 1)
  root.store_le32(132, each(200, 1024, 1 << 31))
  kiosk.write_sectors(2, root)
  expect kiosk.commit("ventas") fails :damaged(_)
}
