// The overlay drops a sector that becomes free or returns to its original bytes (rules 5 and 11).

import frozen { Filter, Volume }
import random
import ../support/audit { audit }
import ../support/kiosks {
  cinema_disk, filler, long_trailer, new_kiosk, patchy_disk, ways_to_lose_the_trailer,
}
import ../support/random_steps { removal_or_shrink }
import ../support/steps { take_step, take_step_by_sectors }

test "only the sectors that differ from the original are held" {
  var kiosk = new_kiosk()
  kiosk.write_file("app/trailer", filler("trailer", 10).replace("trailer 7", "TRAILER 7"))
  expect kiosk.overlay_size() == 1
  kiosk.write_file("app/trailer", filler("trailer", 10))
  expect kiosk.overlay_size() == 0
}

test "temporary files leave nothing behind" {
  var kiosk = new_kiosk()
  kiosk.make_folder("cache")
  for i in 0..20 { kiosk.write_file("cache/{i}", filler("poster", 3)) }
  for i in 0..20 { kiosk.remove("cache/{i}") }
  kiosk.remove("cache")
  expect kiosk.overlay_size() == 0
}

test "a sector that's written before its bit is set is held until the bit is cleared" {
  var kiosk = new_kiosk()
  original = kiosk.read_sectors(1, 1)
  var bits = copy original
  bits[20] = 1

  kiosk.write_sectors(160, filler("early", 1))
  kiosk.write_sectors(1, original)
  kiosk.write_sectors(1, bits)
  expect kiosk.read_sectors(160, 1) == filler("early", 1).bytes

  kiosk.write_sectors(1, original)
  expect kiosk.overlay_size() == 0
}

test "a file that's removed or shrunk, and then written back, leaves nothing held" {
  var kiosk = Filter.start(cinema_disk(), 64)
  take_step(edit kiosk, each(ways_to_lose_the_trailer[..2]))
  kiosk.write_file("app/trailer", long_trailer())
  expect kiosk.overlay_size() == 0
}

test "a tree that's removed and written back returns to its sectors" {
  var kiosk = Filter.start(cinema_disk(), 64, kept: ["sales"])
  kiosk.remove_tree("app")
  kiosk.make_folder("app")
  kiosk.write_file("app/trailer", long_trailer())
  kiosk.write_file("app/theme", "azul")
  expect kiosk.overlay_size() == 0
}

test "writing a file back costs no more than with a driver that doesn't know of the filter" (
  seed: Int,
) {
  var rng = random.new(seed), kiosk = Filter.start(patchy_disk(edit rng), 1500)
  var folder = "old", names = List.filled_by(9, i => "{i}")
  rng.shuffle(edit names)
  for name in names[1..1 + rng.below(9)] {
    take_step(edit kiosk, removal_or_shrink(edit rng, kiosk, "old/{name}"))
  }

  // The real volume may know the file by another path.
  if rng.chance(0.3) {
    folder = "renamed"
    kiosk.rename("old", folder)
  }

  path = if rng.chance(0.3) { "new/moved" } else { "{folder}/{names[0]}" }
  kiosk.rename("{folder}/{names[0]}", path)

  (original, before) = (kiosk.read_file(path).utf8_lossy(), kiosk.overlay_size())
  take_step(edit kiosk, removal_or_shrink(edit rng, kiosk, path))
  var unaware = copy kiosk
  take_step_by_sectors(edit rng, edit unaware, :write(path, original))
  kiosk.write_file(path, original)
  expect kiosk.read_file(path) == original.bytes
  expect kiosk.overlay_size() <= unaware.overlay_size()

  // Its entry may have moved, which changes two sectors and a bit, but none of its data is held.
  expect kiosk.overlay_size() <= before + 3
  audit(kiosk)
}
