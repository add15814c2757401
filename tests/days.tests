// A kiosk that commits each change that it makes has to be able to go on all day.

import frozen { Filter, Volume }
import random { Rng }
import ./audit { audit }
import ./kiosks { sale, tree }
import ./steps { Step, edit_files }

// Ends a day, and checks that a restart finds all that the kiosk saw.
fn expect_all_kept(edit kiosk: Filter) {
  expect kiosk.uncommitted("").is_empty()
  audit(kiosk)
  seen = tree(kiosk)
  kiosk.restart()
  expect tree(kiosk) == seen
}

// It has removed 300 folders at once, and committed only the new folder above them.
fn kiosk_after_clearing(overlay_limit: Size) -> Filter {
  var disk = frozen.format(4096)
  disk.make_folder("sales")
  for n in 0..300 {
    disk.make_folder("sales/{n}")
    disk.write_file("sales/{n}/old", sale(n))
  }

  var kiosk = Filter.start(disk, overlay_limit)
  kiosk.remove_tree("sales")
  kiosk.make_folder("sales")
  kiosk.commit("sales")
  kiosk
}

fn sell_in_new_folder(edit kiosk: Filter, n: Int, name: Str) {
  kiosk.make_folder("sales/{n}")
  kiosk.commit("sales/{n}")
  kiosk.write_file("sales/{n}/{name}", sale(1000 + n))
  kiosk.commit("sales/{n}/{name}")
}

test "it can sell into folders with the old names, after removing their whole tree" {
  var kiosk = kiosk_after_clearing(64)
  for n in 0..300 {
    sell_in_new_folder(edit kiosk, n, "old")
    expect kiosk.overlay_size() <= 8
  }

  expect_all_kept(edit kiosk)
  for n in 0..300 {
    expect kiosk.read_file("sales/{n}/old") == sale(1000 + n).bytes
  }
}

test "each of those folders that keeps an old receipt costs two sectors, until commit_tree" {
  var kiosk = kiosk_after_clearing(4096)
  for n in 0..300 {
    sell_in_new_folder(edit kiosk, n, "new")
    expect kiosk.overlay_size() <= 8 + 2 * (n + 1)
  }

  kiosk.commit_tree("sales")
  expect kiosk.overlay_size() == 0
  expect_all_kept(edit kiosk)
}

// Returns the steps that make a tree of files and folders at `top`, each after its parent.
fn random_tree(edit rng: Rng, top: Text) -> List<Step> {
  var steps: List<Step> = [:make_folder(top)], folders: List<Text> = [top]
  for i in 0..rng.below(80) {
    path = "{folders[rng.below(min(folders.size, 1 + rng.below(8)))]}/{i}"
    if rng.chance(0.4) {
      steps.push(:make_folder(path))
      folders.push(path)
    } else {
      steps.push(:write(path, sale(i)))
    }
  }

  steps
}

test "a folder that's replaced leaves nothing held, though it's committed apart from its contents" (
  seed: Int,
) {
  var rng = random.new(seed), disk = frozen.format(600)
  steps = random_tree(edit rng, "top")
  for step in steps { edit_files(edit disk, step) }

  // The tree is made again in its own place, or beside it and then swapped in.
  var kiosk = Filter.start(disk, 600), paths = List<Text>()
  place = if rng.chance(0.5) { "top" } else { "new" }
  if place == "top" { kiosk.remove_tree("top") }
  for step in steps {
    match step {
      :write(path, _) => kiosk.write_file(place + path[3..], "new")
      :make_folder(path) => kiosk.make_folder(place + path[3..])
      else => {}
    }

    if step is :write(path, _) | :make_folder(path) { paths.push(path) }
  }

  if place == "new" {
    kiosk.remove_tree("top")
    kiosk.rename("new", "top")
  }

  rng.shuffle(edit paths)
  for path in paths { kiosk.commit(path) }
  expect kiosk.overlay_size() == 0
  expect_all_kept(edit kiosk)
}
