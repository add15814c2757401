// What several files of tests share.

import frozen { Disk, Filter, Volume }

// Each file's contents by its path. A folder has none.
pub type Tree = Map<Text, List<u8>?>

pub fn tree(volume: any Volume) -> Tree {
  var found = Tree(), waiting: List<Text> = [""]
  while waiting.pop() is some(folder) {
    for item in volume.list(folder) {
      path = folder + item.name
      found[path] = if item.is_folder { none } else { volume.read_file(path) }
      if item.is_folder { waiting.push("{path}/") }
    }
  }

  found
}

// Returns this many sectors of text, no two of them alike.
pub fn filler(label: Str, sector_count: Int) -> Text {
  List.filled_by(sector_count, i => "{label} {i}".pad_end(frozen.sector_size, '.')).join("")
}

pub fn factory_disk(sector_count: Int = 200) -> Disk {
  var disk = frozen.format(sector_count)
  disk.make_folder("app")
  disk.write_file("app/prices", "adulto 90")
  disk.write_file("app/theme", "azul")
  disk.write_file("app/trailer", filler("trailer", 10))
  disk
}

pub fn new_kiosk(overlay_limit: Size = 100) -> Filter {
  Filter.start(factory_disk(), overlay_limit)
}
