// Random days at a kiosk, compared with the model.

import frozen { Disk, Filter, Volume }
import random
import ./support/audit { Space }
import ./support/day { Day, expect_match, run_day }
import ./support/kiosks { Tree, filler, tree }
import ./support/model { Model, is_folder }
import ./support/random_steps { ballast, disk_with_folders, kept_paths, random_step, tricky_names }
import ./support/steps { Step, is_in_tree, take_step }
import ./support/unaware { Driver }

test "a kiosk with plenty of room does exactly what the model does" (seed: Int) {
  _ = run_day(seed, frozen.format(400), Day { overlay_limit: 400 })
}

test "so does one whose driver writes a sector at a time, in any order" (seed: Int) {
  _ = run_day(seed, frozen.format(400), Day { overlay_limit: 400, has_own_driver: true })
}

test "on a crowded volume, a step is refused only if it needs more room" (seed: Int) {
  _ = run_day(seed, frozen.format(32), Day { overlay_limit: 32, may_run_out: true })
}

test "with a small overlay, a step is refused only if it needs more room" (seed: Int) {
  _ = run_day(seed, frozen.format(48), Day { overlay_limit: 12, may_run_out: true })
}

test "a kiosk with kept paths does exactly what the model does" (seed: Int) {
  _ = run_day(seed, disk_with_folders(400), Day { overlay_limit: 400, kept: kept_paths })
}

test "a kept call is refused only if it or its commit needs more room" (seed: Int) {
  (sector_count, overlay_limit) = [(32, 32), (48, 12), (100, 4)][seed.floor_mod(3)]
  day = Day { overlay_limit, may_run_out: true, kept: kept_paths }
  _ = run_day(seed, disk_with_folders(sector_count), day)
}

test "a kiosk that keeps its whole volume needs no overlay" (seed: Int) {
  var rng = random.new(seed), model = Model { kept: [""] }
  var kiosk = Filter.start(frozen.format(400), 0, model.kept)
  for _ in 0..200 {
    step = random_step(edit rng, model, 6)
    model = model.after(step) else continue
    take_step(edit kiosk, step)
  }

  expect_match(kiosk, model, [])
}

// Replaces a file or a folder with a copy of itself, and returns the paths at or below it.
fn rebuild(edit kiosk: Filter, files: Tree, top: Str) -> List<Text> {
  paths = files.keys().filter(path => "{path}/".starts_with("{top}/")).sorted()
  for path in paths {
    twin = "copy" + path[top.size..]
    if files[path] is some(bytes) { kiosk.write_file(twin, bytes) } else { kiosk.make_folder(twin) }
  }

  for path in reverse paths { kiosk.remove(path) }
  kiosk.rename("copy", top)
  paths
}

// Returns the paths that a step changed or wrote. A file may have moved with the same bytes.
fn touched_by(step: Step, before: Model, after: Model) -> List<Text> {
  var paths = Model { session: after.session, saved: before.session }.uncommitted()
  if step is :write(path, _) | :rename(_, path) { paths.push(path) }
  paths
}

test "a kiosk that commits each change as it goes never has anything left in its overlay" (
  seed: Int,
) {
  var rng = random.new(seed), model = Model {}, kiosk = Filter.start(frozen.format(400), 400)
  for _ in 0..120 {
    step = random_step(edit rng, model, 6)
    next = model.after(step) else continue

    if step is :write(path, _) and model.session.has(path) and rng.chance(0.5) {
      kiosk.remove(path)
    }

    take_step(edit kiosk, step)
    kiosk.commit_all(touched_by(step, model, next))
    expect kiosk.overlay_size() == 0
    model = Model { session: next.session, saved: next.session }

    if rng.chance(0.1) and rng.choice(model.paths()) is some(top) {
      rebuilt = rebuild(edit kiosk, model.session, top)
      kiosk.commit_all(rebuilt)
      expect kiosk.overlay_size() == 0
    }
  }

  expect_match(kiosk, model, [])
}

test "so does one that commits a path at a time, in any order, and some of them late" (seed: Int) {
  var rng = random.new(seed), disk = disk_with_folders(1000)
  disk.write_file(ballast, "old")
  kept: List<Text> = if rng.chance(0.5) { kept_paths } else { [] }
  var kiosk = Filter.start(disk, 1000, kept), waiting = List<Text>()

  // This is never committed, and holds one sector.
  kiosk.write_file(ballast, "new")
  var model = Model { session: tree(kiosk), saved: tree(disk), kept }
  for _ in 0..200 {
    step = random_step(edit rng, model, 3)
    if step.is_commit() or step is :restart { continue }
    next = model.after(step) else continue
    take_step(edit kiosk, step)
    for path in touched_by(step, model, next) { waiting.push_unique(path) }
    waiting.retain(path => not step.kept_paths(kept).any(top => is_in_tree(path, top)))
    model = next

    // A folder's removal may have to wait for that of its contents.
    left = [0, 0, 1, 3, 20][rng.below(5)]
    while waiting.size > left {
      path = waiting[rng.below(waiting.size)]
      if model.paths().has(path) {
        model = model.after(:commit([path])) else continue
        kiosk.commit(path)
      }

      waiting.retain(other => other != path)
    }

    if waiting.is_empty() { expect kiosk.overlay_size() == 1 }
  }

  expect_match(kiosk, model, [])
}

test "keeping a folder leaves nothing of it in the overlay, whatever was done there" (seed: Int) {
  var rng = random.new(seed), disk = frozen.format(1000)
  top = if rng.chance(0.5) { "" } else { "kept" }
  if top != "" {
    // With these, the folder's entry may be alone in its sector, or have a vacant slot to move to.
    neighbors = tricky_names[..rng.below(10)]
    for name in neighbors { disk.write_file(name, name) }
    disk.make_folder(top)
    for i in 0..rng.below(6) { disk.write_file("later {i}", "") }
    for name in rng.sample(neighbors, rng.below(neighbors.size + 1)) { disk.remove(name) }
  }

  var model = Model {}, kiosk = Filter.start(disk, 1000)
  driver = Driver.all[rng.below(2)]
  for _ in 0..200 {
    step = random_step(edit rng, model, 6)
    model = model.after(step) else continue
    if step.is_commit() or step is :restart {
      take_step(edit kiosk, step.inside(top))
    } else {
      driver.run(edit kiosk, step.inside(top))
    }

    if rng.chance(0.15) {
      files = tree(kiosk)
      path = rng.choice(files.keys().filter(each => each.starts_with(top))) else continue
      if rng.chance(0.5) {
        _ = rebuild(edit kiosk, files, path)
      } else {
        kiosk.rename(path, "away")
        kiosk.rename("away", path)
      }
    }

    if rng.chance(0.1) {
      kiosk.commit_tree(top)
      model.saved = model.session
      expect kiosk.overlay_size() == 0
    }
  }
}

test "removing a tree leaves the same volume as removing each path in it" (seed: Int) {
  var rng = random.new(seed), model = Model {}, kiosk = Filter.start(frozen.format(1000), 1000)
  for _ in 0..300 {
    step = random_step(edit rng, model, 6)
    if step is :remove_tree(_) | :restart { continue }
    model = model.after(step) else continue
    take_step(edit kiosk, step)
  }

  for top in model.session.keys().filter(path => is_folder(model.session, path)) {
    var at_once = copy kiosk, by_hand = copy kiosk
    at_once.remove_tree(top)
    for path in reverse model.session.keys().sorted() {
      if is_in_tree(path, top) { by_hand.remove(path) }
    }

    expect at_once.read_sectors(0, 1000) == by_hand.read_sectors(0, 1000)
    expect at_once.overlay_size() == by_hand.overlay_size()
  }
}

// The first free sectors are 140 single ones, and the bitmap's second sector begins among them.
// Those between them belong to n0, whose runs need a chain of three sectors.
fn fragmented_disk(sector_count: Int) -> Disk {
  var disk = frozen.format(sector_count)
  disk.write_file(ballast, List.filled(4000 * 512, u8(7)))
  for i in 0..140 {
    for path in ["n0", "gaps"] { disk.append_file(path, filler("{path} {i}", 1)) }
  }

  disk.remove("gaps")
  disk
}

const long_files = Day { overlay_limit: 2000, step_count: 40, largest_write: 150 }

test "long files on a wide, fragmented volume do exactly what the model does" (seed: Int) {
  set_time_limit(120s)
  _ = run_day(seed, fragmented_disk(6000), Day { ..long_files, has_own_driver: seed % 2 == 0 })
}

test "on a wide volume too, a step is refused only if it needs more room" (seed: Int) {
  set_time_limit(120s)
  (sector_count, overlay_limit) = [(4300, 300), (4400, 10), (4400, 100)][seed.floor_mod(3)]
  day = Day { ..long_files, overlay_limit, may_run_out: true }
  _ = run_day(seed, fragmented_disk(sector_count), day)
}

test "long files that are kept, or renamed in and out, do what the model does" (seed: Int) {
  set_time_limit(120s)
  _ = run_day(seed, fragmented_disk(6000), Day { ..long_files, step_count: 20, kept: kept_paths })
}

test "days of long files do commit one with over 64 runs, in both sectors of the bitmap" {
  set_time_limit(120s)
  var committed = List<Space>()
  for seed in 0..12 {
    committed += run_day(seed, fragmented_disk(6000), long_files)
  }

  expect committed.any(file => {
    file.runs.size > 64
      and file.sectors().any(at => at < 4096)
      and file.sectors().any(at => at >= 4096)
  })
}
