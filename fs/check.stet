// A check of a whole volume. A commit trusts the real volume's bitmap to say where it may write, so
// on a volume that failed this check it could overwrite a neighbor.

import bitset { BitSet }
import ../block/sectors { Run }
import ../errors { Error }
import ./bitmap
import ./extents { Extents }
import ./folders
import ./view { View }

// Fails unless every file and folder can be read, and has allocated sectors that nothing else
// shares. A sector that's allocated to nothing harms nobody, and is accepted.
pub fn check_volume(view: View) fails Error {
  reserved = view.layout.reserved_area()
  if bitmap.find(view, reserved, :free) < reserved.end {
    fail :damaged("its header, bitmap or root folder is marked as free")
  }

  _ = runs_of_tree(view, view.layout.root())
}

// Returns the sectors of a folder and of all that it holds. It fails if it meets one twice, so a
// folder that leads back to itself, or to one above it, is refused.
pub fn runs_of_tree(view: View, top: Int) -> List<Run> fails Error {
  var owned = Tally {}, waiting: List<Int> = [top]
  while waiting.pop() is some(folder) {
    owned.add(folders.sectors_of(view, folder).map(Run.of_one))

    entries = folders.entries(view, folder)
    for position, entry in entries {
      if position > 0 and entries[position - 1].name == entry.name {
        fail :damaged("a folder has two entries named {entry.name}")
      }

      match entry.node {
        :file(location) => owned.add(Extents.load(view, location).owned())
        :folder(inner) => waiting.push(inner)
      }
    }
  }

  take owned.runs
}

// The sectors that have been met so far, in both forms.
type Tally { runs: List<Run> = [], bits: BitSet = BitSet.new() }

fn Tally.add(edit self, runs: [Run]) fails Error {
  for run in runs {
    if @bits.add_range(run.start, run.end) < run.count() {
      fail :damaged("two things share the space at sector {run.start}")
    }
  }

  @runs.extend(runs)
}
