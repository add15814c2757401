// A check of a whole volume. A commit trusts the real volume's bitmap to say where it may write, so
// on a volume that failed this check it could overwrite a neighbor.

import bitset { BitSet }
import ../block/sectors { Run }
import ../errors { Error }
import ./bitmap
import ./extents { Extents }
import ./folders
import ./view { View }

// Fails unless every file and folder can be read, and has allocated sectors that nothing else
// shares. A sector that's allocated to nothing harms nobody, and is accepted.
pub fn check_volume(view: View) fails Error {
  reserved = view.layout.reserved_area()
  if bitmap.find(view, reserved, :free) < reserved.end {
    fail :damaged("its header, bitmap or root folder is marked as free")
  }

  var owned = BitSet.new(), waiting: List<Int> = [view.layout.root()]
  while waiting.pop() is some(folder) {
    add_owned(edit owned, folders.sectors_of(view, folder).map(Run.of_one))

    entries = folders.entries(view, folder)
    for position, entry in entries {
      if position > 0 and entries[position - 1].name == entry.name {
        fail :damaged("a folder has two entries named {entry.name}")
      }

      match entry.node {
        :file(location) => add_owned(edit owned, Extents.load(view, location).owned())
        :folder(inner) => waiting.push(inner)
      }
    }
  }
}

fn add_owned(edit owned: BitSet, runs: [Run]) fails Error {
  for run in runs {
    if owned.add_range(run.start, run.end) < run.count() {
      fail :damaged("two things share the space at sector {run.start}")
    }
  }
}
