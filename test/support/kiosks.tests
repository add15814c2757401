// The disks, kiosks and checks that several files of tests share.

import frozen { Disk, Filter, Volume }
import random { Rng }
import ./audit { audit }
import ./steps { Step }

// Each file's contents by its path. A folder has none.
pub type Tree = Map<Text, List<u8>?>

pub fn tree(volume: any Volume) -> Tree {
  var found = Tree(), waiting: List<Text> = [""]
  while waiting.pop() is some(folder) {
    for item in volume.list(folder) {
      path = folder + item.name
      found[path] = if item.is_folder { none } else { volume.read_file(path) }
      if item.is_folder { waiting.push("{path}/") }
    }
  }

  found
}

// Returns this many sectors of text, no two of them alike.
pub fn filler(label: Str, sector_count: Int) -> Text {
  List.filled_by(sector_count, i => "{label} {i}".pad_end(frozen.sector_size, '.')).join("")
}

pub fn factory_disk(sector_count: Int = 200) -> Disk {
  var disk = frozen.format(sector_count)
  disk.make_folder("app")
  disk.write_file("app/prices", "adulto 90")
  disk.write_file("app/theme", "azul")
  disk.write_file("app/trailer", filler("trailer", 10))
  disk
}

pub fn new_kiosk(overlay_limit: Size = 100) -> Filter {
  Filter.start(factory_disk(), overlay_limit)
}

pub fn random_bytes(seed: Int, size: Size) -> List<u8> {
  var rng = random.new(seed)
  rng.bytes(size)
}

pub fn long_trailer() -> List<u8> { random_bytes(-1, 300_000) }

// It uses 592 sectors, of which the trailer has 586.
pub fn cinema_disk(sector_count: Int = 4096) -> Disk {
  var disk = frozen.format(sector_count)
  disk.make_folder("app")
  disk.write_file("app/trailer", long_trailer())
  disk.write_file("app/theme", "azul")
  disk.make_folder("sales")
  disk
}

pub fn sale(number: Int) -> Text { "boleto {number}".pad_end(45) }

pub fn names_in(kiosk: Filter, folder: Str) -> List<Text> {
  kiosk.list(folder).map(item => item.name)
}

// Takes every sector of the overlay that's left.
pub fn fill_overlay(edit kiosk: Filter, cache: Str = "app/cache") {
  loop {
    kiosk.append_file(cache, filler("cache", 1)) catch :overlay_full { return }
  }
}

pub fn expect_unchanged(kiosk: Filter, before: Filter) {
  count = kiosk.sector_count()
  expect kiosk.read_sectors(0, count) == before.read_sectors(0, count)
  expect kiosk.overlay_size() == before.overlay_size()
  expect kiosk.disk().sectors == before.disk().sectors
}

pub fn disk_with_posters(count: Int) -> Disk {
  var disk = frozen.format(1000)
  disk.make_folder("posters")
  for i in 0..count { disk.write_file("posters/{i}", "old {i}") }
  disk
}

// Its files old/0 to old/8 are in pieces, with gaps between them.
pub fn patchy_disk(edit rng: Rng) -> Disk {
  var disk = frozen.format(1500)
  for folder in ["old", "new"] { disk.make_folder(folder) }
  for i in 0..27 {
    path = "old/{if i < 9 { i } else { rng.below(9) }}"
    disk.append_file(path, filler("piece {i}", 20)[..1 + rng.below(20 * 512)])
    disk.append_file("gaps", filler("gap", rng.below(2)))
  }

  disk.remove("gaps")
  disk
}

pub const ways_to_lose_the_trailer: List<Step> = [
  :remove("app/trailer"),
  :write("app/trailer", "x"),
  :rename("app/theme", "app/trailer"),
]

// Ends a day, and checks that a restart finds all that the kiosk saw.
pub fn expect_all_committed(edit kiosk: Filter) {
  expect kiosk.uncommitted("").is_empty()
  audit(kiosk)
  seen = tree(kiosk)
  kiosk.restart()
  expect tree(kiosk) == seen
}
