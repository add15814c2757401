// A check of a whole volume, or of one folder's tree. A commit trusts the real volume's bitmap to
// say where it may write, so on a volume that failed this check it could overwrite a neighbor.

part proofs/check

import bitset { BitSet }
import ../block/sectors { Run, covers }
import ../errors { Error }
import ./bitmap
import ./chain { chain_from }
import ./entry { Entry, Node }
import ./extents { Extents }
import ./folders
import ./view { View }

// Fails unless every file and folder can be read, and has allocated sectors that nothing else
// shares. A sector that's allocated to nothing harms nobody, and is accepted.
pub fn check_volume(view: View) fails Error {
  reserved = view.layout.reserved_area()
  if bitmap.find(view, reserved, :free) < reserved.end {
    fail :damaged("its header, bitmap or root folder is marked as free")
  }

  _ = runs_of_tree(view, view.layout.root())
}

// Whether a sector belongs to a file or a folder, or to something at most this far below it.
spec fn owns_within(view: View, node: Node, number: Int, depth: Depth) -> Bool {
  decreases depth.levels

  match node {
    :file(location) => Extents.load(view, location) returns file and file.owns(number)
    :folder(folder) => chain_from(view, folder).has(number)
      or (depth.levels > 0
        and folders.entries(view, folder) returns entries
        and any entry in entries {
          owns_within(view, entry.node, number, Depth { levels: depth.levels - 1 })
        })
  }
}

// An `any` over a plain Int would stop at 64 bits, so there mightn't be a level to add.
spec data Depth { levels: Int }

pub spec fn tree_owns(view: View, node: Node, number: Int) -> Bool {
  any depth: Depth { depth.levels >= 0 and owns_within(view, node, number, depth) }
}

// Returns the sectors of a folder and of all that it holds. It fails if it meets one twice, so a
// folder that leads back to itself, or to one above it, is refused.
pub fn runs_of_tree(view: View, top: Int) -> List<Run> fails Error {
  claim if succeeds {
    every number: Int {
      covers(result, number) == tree_owns(view, :folder(top), number)
    }
  }

  var owned = Tally {}, waiting: List<Int> = [top]
  while waiting.pop() is some(folder) {
    invariant every number: Int {
      tree_owns(view, :folder(top), number)
        == (covers(owned.runs, number)
          or any later in waiting { tree_owns(view, :folder(later), number) })
    }

    owned.add(folders.sectors_of(view, folder).map(Run.of_one))

    entries = folders.entries(view, folder)
    proof tree_is_its_parts(view, folder, entries)
    for position, entry in entries {
      invariant every number: Int {
        tree_owns(view, :folder(top), number)
          == (covers(owned.runs, number)
            or (any later in waiting { tree_owns(view, :folder(later), number) })
            or any later in entries[position..] { tree_owns(view, later.node, number) })
      }

      if position > 0 and entries[position - 1].name == entry.name {
        fail :damaged("a folder has two entries named {entry.name}")
      }

      match entry.node {
        :file(location) => owned.add(Extents.load(view, location).owned())
        :folder(inner) => waiting.push(inner)
      }
    }
  }

  take owned.runs
}

// The sectors that have been met so far, in both forms.
type Tally { runs: List<Run> = [], bits: BitSet = BitSet.new() }

fn Tally.add(edit self, runs: [Run]) fails Error {
  claim if succeeds {
    every number: Int {
      covers(@runs, number) == (covers(old @runs, number) or covers(runs, number))
    }
  }

  for run in runs {
    if @bits.add_range(run.start, run.end) < run.count() {
      fail :damaged("two things share the space at sector {run.start}")
    }
  }

  @runs.extend(runs)
}
