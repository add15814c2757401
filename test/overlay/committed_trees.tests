// What `commit_tree` or a kept call takes in leaves the overlay, even if it was only replaced by an
// equal file or folder.

import frozen { Filter, Volume }
import random
import ../support/day { expect_match }
import ../support/kiosks { expect_all_committed, random_bytes, tree }
import ../support/model { Model }
import ../support/random_steps { random_step, rebuild, tricky_names }
import ../support/steps { take_step }
import ../support/unaware { Driver }

test "commit_tree leaves nothing held of an update whose files are mostly the same as before" {
  var disk = frozen.format(4096)
  disk.make_folder("posters")
  for i in 0..100 { disk.write_file("posters/{i}", random_bytes(i, 4000)) }

  var kiosk = Filter.start(disk, 64), expected = tree(disk)
  for i in 0..100 {
    poster = random_bytes(if i % 10 == 0 { 100 + i } else { i }, 4000)
    expected["posters/{i}"] = poster
    kiosk.write_file("download", poster)
    kiosk.rename("download", "posters/{i}")
    kiosk.commit_tree("posters")
    expect kiosk.overlay_size() == 0
  }

  kiosk.restart()
  expect tree(kiosk) == expected
}

test "commit_tree leaves nothing held of a folder that's swapped in with an unchanged poster" {
  var disk = frozen.format(4096)
  for i in 0..100 {
    disk.make_folder("f{i}")
    disk.write_file("f{i}/poster", random_bytes(i, 4000))
    disk.write_file("f{i}/times", "old")
  }

  var kiosk = Filter.start(disk, 64), expected = tree(disk)
  for i in 0..100 {
    expected["f{i}/times"] = copy "new".bytes
    kiosk.make_folder("new")
    kiosk.write_file("new/poster", random_bytes(i, 4000))
    kiosk.write_file("new/times", "new")
    for path in ["f{i}/poster", "f{i}/times", "f{i}"] { kiosk.remove(path) }
    kiosk.rename("new", "f{i}")
    kiosk.commit_tree("f{i}")
  }

  expect kiosk.overlay_size() == 0
  kiosk.restart()
  expect tree(kiosk) == expected
}

test "renaming a marker over an equal one leaves nothing held after commit_tree or a kept call" {
  var disk = frozen.format(100)
  for name in ["new", "done"] { disk.write_file(name, "") }

  is_kept = each(false, true)
  var kiosk = Filter.start(disk, 64, kept: if is_kept { [""] } else { [] })
  kiosk.rename("new", "done")
  if not is_kept {
    for path in ["done", "new"] { kiosk.commit_tree(path) }
  }

  expect kiosk.overlay_size() == 0
  expect_all_committed(edit kiosk)
}

test "commit_tree leaves nothing of a folder in the overlay, whatever was done there" (seed: Int) {
  var rng = random.new(seed), disk = frozen.format(1000)
  top = if rng.chance(0.5) { "" } else { "tree" }
  if top != "" {
    // With these, the folder's entry may be alone in its sector, or have a vacant slot to move to.
    neighbors = tricky_names[..rng.below(10)]
    for name in neighbors { disk.write_file(name, name) }
    disk.make_folder(top)
    for i in 0..rng.below(6) { disk.write_file("later {i}", "") }
    for name in rng.sample(neighbors, rng.below(neighbors.size + 1)) { disk.remove(name) }
  }

  var model = Model {}, kiosk = Filter.start(disk, 1000)
  driver = Driver.all[rng.below(2)]
  for _ in 0..200 {
    step = random_step(edit rng, model, 6)
    model = model.after(step) else continue
    if step.is_commit() or step is :restart {
      take_step(edit kiosk, step.inside(top))
    } else {
      driver.run(edit kiosk, step.inside(top))
    }

    if rng.chance(0.15) {
      files = tree(kiosk)
      path = rng.choice(files.keys().filter(each => each.starts_with(top))) else continue
      if rng.chance(0.5) {
        _ = rebuild(edit kiosk, files, path)
      } else {
        kiosk.rename(path, "away")
        kiosk.rename("away", path)
      }
    }

    if rng.chance(0.1) {
      kiosk.commit_tree(top)
      model.saved = model.session
      expect kiosk.overlay_size() == 0
    }
  }
}

test "a kiosk that keeps its whole volume needs no overlay" (seed: Int) {
  var rng = random.new(seed), model = Model { kept: [""] }
  var kiosk = Filter.start(frozen.format(400), 0, model.kept)
  for _ in 0..200 {
    step = random_step(edit rng, model, 6)
    model = model.after(step) else continue
    take_step(edit kiosk, step)
  }

  expect_match(kiosk, model, [])
}
