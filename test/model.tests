// Random days at a kiosk, compared with a model that's just two maps of paths to contents.

import frozen { Disk, Error, Filter, Volume }
import random { Rng }
import ./support/audit { Space, audit, free_sectors, spaces }
import ./support/kiosks { Tree, filler, tree }
import ./support/room { may_fill_volume, overlay_after }
import ./support/steps { Step, is_in_tree, parent_of, take_step, take_step_by_sectors }
import ./support/unaware { Driver }

data Model { session: Tree = Map(), saved: Tree = Map(), kept: List<Text> = [] }

fn is_file(files: Tree, path: Str) -> Bool { files.get(path) is some(some(_)) }

fn is_folder(files: Tree, path: Str) -> Bool { files.get(path) is some(none) }

fn has_no_orphans(files: Tree) -> Bool {
  files.all((path, _) => if parent_of(path) is some(parent) {
    is_folder(files, parent)
  } else {
    true
  })
}

// Returns the state after a step, or none if the step should be refused.
fn Model.after(self, step: Step) -> Model? {
  if step is :rename(source, target) and is_folder(@session, source) {
    if @is_above_kept(source) or @is_above_kept(target) { return none }
  }

  if step is :remove_tree(top) and @is_above_kept(top) {
    if @kept.any(path => is_in_tree(path, top) and @session.has(path)) { return none }
  }

  changed = try @after_plain(step)
  tops = step.kept_paths(@kept)
  if tops.is_empty() { return changed }
  changed.after_plain(
    :commit(changed.paths().filter(path => tops.any(top => is_in_tree(path, top))))
  )
}

fn Model.is_above_kept(self, path: Str) -> Bool {
  @kept.any(top => is_in_tree(top, path)) and not @kept.any(top => is_in_tree(path, top))
}

// What `after` would return if no path were kept.
fn Model.after_plain(self, step: Step) -> Model? {
  var session = copy @session, saved = copy @saved
  match step {
    :write(path, text) | :append(path, text) => {
      if is_folder(session, path) { return none }
      kept: List<u8> = if step is :append(_, _) and session.get(path) is some(some(bytes)) {
        bytes
      } else {
        []
      }

      session[path] = concat([kept, text])
    }
    :make_folder(path) => if session.put(path, none) is not none { return none }
    :remove(path) => if session.swap_remove(path) is none { return none }
    :remove_tree(top) => {
      if not session.has(top) { return none }
      session.retain((path, _) => not is_in_tree(path, top))
    }
    :rename(source, target) => session = try renamed(session, source, target)
    :commit(paths) => saved = try @committed(paths)
    :commit_tree(top) => {
      if top != "" and not @paths().has(top) { return none }
      saved = try @committed(@paths().filter(path => is_in_tree(path, top)))
    }
    :restart => session = saved
    :scribble(_, _) => {}
  }

  if session.any((path, _) => path.split('/').any(name => name.size > 105)) { return none }
  if has_no_orphans(session) and has_no_orphans(saved) {
    Model { session, saved, kept: @kept }
  } else {
    none
  }
}

fn renamed(files: Tree, source: Str, target: Str) -> Tree? {
  if not files.has(source) { return none }
  if source == target { return files }
  if files.has(target) and not (is_file(files, source) and is_file(files, target)) { return none }

  var moved = files.filter((path, _) => not "{path}/".starts_with("{source}/"))
  for path, contents in files {
    if "{path}/".starts_with("{source}/") { moved[target + path[source.size..]] = contents }
  }

  moved
}

fn Model.committed(self, paths: [Text]) -> Tree? {
  var saved = @saved.filter((path, _) => not paths.has(path))
  for path in paths {
    if @session.get(path) is some(contents) {
      saved[path] = contents
      var above = path[..]
      while parent_of(above) is some(parent) {
        if not saved.has(parent) { saved[parent] = none }
        above = parent
      }
    } else if not @saved.has(path) {
      return none
    }
  }

  saved
}

fn Model.paths(self) -> List<Text> { Set.of(@session.keys() + @saved.keys()).keys().sorted() }

fn Model.uncommitted(self) -> List<Text> {
  @paths().filter(path => @session.get(path) != @saved.get(path))
}

// Some begin with others, differ only in case or in their last byte, or sort before a slash. The
// last three have 105 bytes, 105 and one too many.
const names: List<Text> = [
  "n0",
  "n1",
  "n2",
  "n3",
  "n",
  "N1",
  "n1.tmp",
  "año",
  "ñ".repeat(52),
  "ñ".repeat(52) + "a",
  "ñ".repeat(52) + "b",
  "ñ".repeat(53),
]

fn new_path(edit rng: Rng, model: Model) -> Text {
  name = names[rng.below(names.size)]
  folders = model.session.keys().filter(path => is_folder(model.session, path))
  if rng.chance(0.5) and rng.choice(folders) is some(folder) { "{folder}/{name}" } else { name }
}

fn random_step(edit rng: Rng, model: Model, largest_write: Int) -> Step {
  fresh = new_path(edit rng, model)
  known = rng.choice(model.paths().filter(path => path != ballast)) else fresh

  // With only three texts, a sector often matches what's on the disk already.
  most = if rng.chance(0.5) { largest_write } else { 6 }
  text = filler("text {rng.below(3)}", most)[..max(0, 256 * rng.below(2 * most + 1) - rng.below(2))]
  match rng.below(44) {
    0..=7 => :write(fresh, text)
    8..=10 => :write(known, text)
    11..=14 => :append(known, text)
    15..=17 => :make_folder(fresh)
    18..=25 => :remove(known)
    26..=29 => :rename(known, fresh)
    30..=37 =>
      :commit(rng.sample(model.uncommitted(), min(1 + rng.below(3), model.uncommitted().size)))
    38 => :commit([known, fresh, known])
    39 => :commit_tree(parent_of(known) else known)
    40 => :commit_tree([known, known, fresh, ""][rng.below(4)])
    41 => :remove_tree(parent_of(known) else known)
    42 => :remove_tree([known, known, fresh][rng.below(3)])
    else => if rng.chance(0.5) { :restart } else { :commit(model.uncommitted()) }
  }
}

fn free_in(kiosk: Filter) -> List<Int> { free_sectors(kiosk.read_sectors(0, 3)) }

// The driver takes the first free sectors next, and a commit takes the last as spares.
fn random_scribble(edit rng: Rng, kiosk: Filter) -> Step? {
  if not rng.chance(0.05) { return none }
  free = free_in(kiosk)
  number = try rng.choice(free.first_items(6) + free.last_items(2))
  Step.scribble(number, filler("text {rng.below(3)}", 1))
}

type Outcome = done | refused | volume_full | overlay_full

fn outcome_of(attempt: fn() fails Error) -> Outcome {
  attempt() catch error {
    expect error is not :damaged(_)
    return match error {
      :volume_full => :volume_full
      :overlay_full => :overlay_full
      else => :refused
    }
  }

  :done
}

// Takes a step again, and loses power during one of its writes. The restarts that follow may lose
// it too. Returns the kiosk once it's running.
fn after_power_cuts(edit rng: Rng, take kiosk: Filter, step: Step, write_count: Int) -> Filter {
  kiosk.cut_power_after(random_cut(edit rng, write_count))
  expect take_step(edit kiosk, step) fails :power_lost

  // The first cut alone decides whether the commit counts.
  first_found = tree(Filter.start(kiosk.disk(), 0))
  for _ in 0..rng.below(3) {
    kiosk.cut_power_after(random_cut(edit rng, write_count))
    kiosk.restart() catch :power_lost { continue }
    break
  }

  kiosk.restart()
  expect tree(kiosk) == first_found
  audit(kiosk)
  kiosk
}

// Half of the cuts come in a write's first bytes, where they can tear the journal's mark.
fn random_cut(edit rng: Rng, write_count: Int) -> Size {
  512 * rng.below(write_count) + rng.below(if rng.chance(0.5) { 8 } else { 512 })
}

fn expect_match(kiosk: Filter, model: Model, scribbled: [Int]) {
  expect tree(kiosk) == model.session
  expect tree(kiosk.disk()) == model.saved
  expect kiosk.uncommitted("") == model.uncommitted()
  audit(kiosk, scribbled)
}

// The sizes are in sectors.
data Day {
  overlay_limit: Size,
  may_run_out: Bool = false,
  has_own_driver: Bool = false,
  step_count: Int = 120,
  largest_write: Int = 6,
  kept: List<Text> = [],
}

// Returns where each file or folder that was committed went.
fn run_day(seed: Int, disk: Disk, day: Day) -> List<Space> {
  var rng = random.new(seed)
  var model = Model { session: tree(disk), saved: tree(disk), kept: day.kept }
  var kiosk = Filter.start(disk, day.overlay_limit, day.kept), committed = List<Space>()
  var scribbled = List<Int>()
  for _ in 0..day.step_count {
    step = random_scribble(edit rng, kiosk) else random_step(edit rng, model, day.largest_write)
    before = copy kiosk
    outcome = outcome_of(() => if day.has_own_driver {
      take_step_by_sectors(edit rng, edit kiosk, step)
    } else {
      take_step(edit kiosk, step)
    })

    if outcome is :done and step is :scribble(number, _) { scribbled.push_unique(number) }
    free = free_in(kiosk)
    scribbled.retain(number => free.has(number))
    written = kiosk.disk().sectors_written - before.disk().sectors_written

    match outcome {
      :done => {
        next = model.after(step) else panic("{step} should have been refused")
        earlier = replace(edit model, next).saved
        if written > 0 and step is :commit(paths) {
          placed = spaces(kiosk.disk().image())
          for path in paths {
            if placed.get(path) is some(space) { committed.push(space) }
          }
        }

        if written > 0 {
          recovered = after_power_cuts(edit rng, before, step, written)
          found = tree(recovered)
          expect found == earlier or found == model.saved

          // Sometimes the day goes on from there, with whatever the cuts left on the disk.
          if rng.chance(0.15) {
            expect_match(kiosk, model, scribbled)
            kiosk = recovered
            model = Model { session: found, saved: found, kept: day.kept }
          }
        }
      }
      :refused => expect model.after(step) is none
      :volume_full => {
        expect day.may_run_out
        expect model.after(step) is none or may_fill_volume(before, step, day.kept)
      }
      :overlay_full => {
        expect day.may_run_out
        expect overlay_after(before, step, day.kept) > day.overlay_limit
      }
    }

    is_kept = not step.kept_paths(day.kept).is_empty()
    expect written == 0 or (outcome is :done and (step.is_commit() or is_kept))
    expect kiosk.overlay_size() <= day.overlay_limit
    expect_match(kiosk, model, scribbled)
  }

  committed
}

test "a kiosk with plenty of room does exactly what the model does" (seed: Int) {
  _ = run_day(seed, frozen.format(400), Day { overlay_limit: 400 })
}

test "so does one whose driver writes a sector at a time, in any order" (seed: Int) {
  _ = run_day(seed, frozen.format(400), Day { overlay_limit: 400, has_own_driver: true })
}

test "on a crowded volume, a step is refused only if it needs more room" (seed: Int) {
  _ = run_day(seed, frozen.format(32), Day { overlay_limit: 32, may_run_out: true })
}

test "with a small overlay, a step is refused only if it needs more room" (seed: Int) {
  _ = run_day(seed, frozen.format(48), Day { overlay_limit: 12, may_run_out: true })
}

// Some of these exist and some don't, and one is inside another.
const kept_paths: List<Text> = [
  "n1", "n1/n/n", "n2", "año", "n3/n0", "n3/n1", "n3/n2", "n/n0", "n/n1", "n/n/n",
]

fn disk_with_folders(sector_count: Int) -> Disk {
  var disk = frozen.format(sector_count)
  for folder in ["n1", "n3"] { disk.make_folder(folder) }
  disk
}

test "a kiosk with kept paths does exactly what the model does" (seed: Int) {
  _ = run_day(seed, disk_with_folders(400), Day { overlay_limit: 400, kept: kept_paths })
}

test "a kept call is refused only if it or its commit needs more room" (seed: Int) {
  (sector_count, overlay_limit) = [(32, 32), (48, 12), (100, 4)][seed.floor_mod(3)]
  day = Day { overlay_limit, may_run_out: true, kept: kept_paths }
  _ = run_day(seed, disk_with_folders(sector_count), day)
}

test "a kiosk that keeps its whole volume needs no overlay" (seed: Int) {
  var rng = random.new(seed), model = Model { kept: [""] }
  var kiosk = Filter.start(frozen.format(400), 0, model.kept)
  for _ in 0..200 {
    step = random_step(edit rng, model, 6)
    model = model.after(step) else continue
    take_step(edit kiosk, step)
  }

  expect_match(kiosk, model, [])
}

// Replaces a file or a folder with a copy of itself, and returns the paths at or below it.
fn rebuild(edit kiosk: Filter, files: Tree, top: Str) -> List<Text> {
  paths = files.keys().filter(path => "{path}/".starts_with("{top}/")).sorted()
  for path in paths {
    twin = "copy" + path[top.size..]
    if files[path] is some(bytes) { kiosk.write_file(twin, bytes) } else { kiosk.make_folder(twin) }
  }

  for path in reverse paths { kiosk.remove(path) }
  kiosk.rename("copy", top)
  paths
}

test "a kiosk that commits each change as it goes never has anything left in its overlay" (
  seed: Int,
) {
  var rng = random.new(seed), model = Model {}, kiosk = Filter.start(frozen.format(400), 400)
  for _ in 0..120 {
    step = random_step(edit rng, model, 6)
    next = model.after(step) else continue

    // A file may have moved and kept its bytes, so it's committed even if they're the same.
    var changed = next.uncommitted()
    if step is :write(path, _) | :rename(_, path) { changed.push(path) }

    if step is :write(path, _) and model.session.has(path) and rng.chance(0.5) {
      kiosk.remove(path)
    }

    take_step(edit kiosk, step)
    kiosk.commit_all(changed)
    expect kiosk.overlay_size() == 0
    model = Model { session: next.session, saved: next.session }

    if rng.chance(0.1) and rng.choice(model.paths()) is some(top) {
      rebuilt = rebuild(edit kiosk, model.session, top)
      kiosk.commit_all(rebuilt)
      expect kiosk.overlay_size() == 0
    }
  }

  expect_match(kiosk, model, [])
}

// Returns the paths that a step changed or wrote. A file may have moved and kept its bytes.
fn touched_by(step: Step, before: Model, after: Model) -> List<Text> {
  var paths = Model { session: after.session, saved: before.session }.uncommitted()
  if step is :write(path, _) | :rename(_, path) { paths.push(path) }
  paths
}

test "so does one that commits a path at a time, in any order, and some of them late" (seed: Int) {
  var rng = random.new(seed), disk = disk_with_folders(1000)
  disk.write_file(ballast, "old")
  kept: List<Text> = if rng.chance(0.5) { kept_paths } else { [] }
  var kiosk = Filter.start(disk, 1000, kept), waiting = List<Text>()

  // This is never committed, and holds one sector.
  kiosk.write_file(ballast, "new")
  var model = Model { session: tree(kiosk), saved: tree(disk), kept }
  for _ in 0..200 {
    step = random_step(edit rng, model, 3)
    if step.is_commit() or step is :restart { continue }
    next = model.after(step) else continue
    take_step(edit kiosk, step)
    for path in touched_by(step, model, next) { waiting.push_unique(path) }
    waiting.retain(path => not step.kept_paths(kept).any(top => is_in_tree(path, top)))
    model = next

    // A folder's removal may have to wait for that of its contents.
    left = [0, 0, 1, 3, 20][rng.below(5)]
    while waiting.size > left {
      path = waiting[rng.below(waiting.size)]
      if model.paths().has(path) {
        model = model.after(:commit([path])) else continue
        kiosk.commit(path)
      }

      waiting.retain(other => other != path)
    }

    if waiting.is_empty() { expect kiosk.overlay_size() == 1 }
  }

  expect_match(kiosk, model, [])
}

test "keeping a folder leaves nothing of it in the overlay, whatever was done there" (seed: Int) {
  var rng = random.new(seed), disk = frozen.format(1000)
  top = if rng.chance(0.5) { "" } else { "kept" }
  if top != "" {
    // With these, the folder's entry may be alone in its sector, or have a vacant slot to move to.
    neighbors = names[..rng.below(10)]
    for name in neighbors { disk.write_file(name, name) }
    disk.make_folder(top)
    for i in 0..rng.below(6) { disk.write_file("later {i}", "") }
    for name in rng.sample(neighbors, rng.below(neighbors.size + 1)) { disk.remove(name) }
  }

  var model = Model {}, kiosk = Filter.start(disk, 1000)
  driver = Driver.all[rng.below(2)]
  for _ in 0..200 {
    step = random_step(edit rng, model, 6)
    model = model.after(step) else continue
    if step.is_commit() or step is :restart {
      take_step(edit kiosk, step.inside(top))
    } else {
      driver.run(edit kiosk, step.inside(top))
    }

    if rng.chance(0.15) {
      files = tree(kiosk)
      path = rng.choice(files.keys().filter(each => each.starts_with(top))) else continue
      if rng.chance(0.5) {
        _ = rebuild(edit kiosk, files, path)
      } else {
        kiosk.rename(path, "away")
        kiosk.rename("away", path)
      }
    }

    if rng.chance(0.1) {
      kiosk.commit_tree(top)
      model.saved = model.session
      expect kiosk.overlay_size() == 0
    }
  }
}

test "removing a tree leaves the same volume as removing each path in it" (seed: Int) {
  var rng = random.new(seed), model = Model {}, kiosk = Filter.start(frozen.format(1000), 1000)
  for _ in 0..300 {
    step = random_step(edit rng, model, 6)
    if step is :remove_tree(_) | :restart { continue }
    model = model.after(step) else continue
    take_step(edit kiosk, step)
  }

  for top in model.session.keys().filter(path => is_folder(model.session, path)) {
    var at_once = copy kiosk, by_hand = copy kiosk
    at_once.remove_tree(top)
    for path in reverse model.session.keys().sorted() {
      if is_in_tree(path, top) { by_hand.remove(path) }
    }

    expect at_once.read_sectors(0, 1000) == by_hand.read_sectors(0, 1000)
    expect at_once.overlay_size() == by_hand.overlay_size()
  }
}

// A file that no step touches. It keeps the others near the end of the bitmap's first sector.
const ballast = "ballast"

// The first free sectors are 140 single ones, and the bitmap's second sector begins among them.
// Those between them belong to n0, whose runs need a chain of three sectors.
fn fragmented_disk(sector_count: Int) -> Disk {
  var disk = frozen.format(sector_count)
  disk.write_file(ballast, List.filled(4000 * 512, u8(7)))
  for i in 0..140 {
    for path in ["n0", "gaps"] { disk.append_file(path, filler("{path} {i}", 1)) }
  }

  disk.remove("gaps")
  disk
}

const long_files = Day { overlay_limit: 2000, step_count: 40, largest_write: 150 }

test "long files on a wide, fragmented volume do exactly what the model does" (seed: Int) {
  set_time_limit(120s)
  _ = run_day(seed, fragmented_disk(6000), Day { ..long_files, has_own_driver: seed % 2 == 0 })
}

test "on a wide volume too, a step is refused only if it needs more room" (seed: Int) {
  set_time_limit(120s)
  (sector_count, overlay_limit) = [(4300, 300), (4400, 10), (4400, 100)][seed.floor_mod(3)]
  day = Day { ..long_files, overlay_limit, may_run_out: true }
  _ = run_day(seed, fragmented_disk(sector_count), day)
}

test "long files that are kept, or renamed in and out, do what the model does" (seed: Int) {
  set_time_limit(120s)
  _ = run_day(seed, fragmented_disk(6000), Day { ..long_files, step_count: 20, kept: kept_paths })
}

test "days of long files do commit one with over 64 runs, in both sectors of the bitmap" {
  set_time_limit(120s)
  var committed = List<Space>()
  for seed in 0..12 {
    committed += run_day(seed, fragmented_disk(6000), long_files)
  }

  expect committed.any(file => {
    file.runs.size > 64
      and file.sectors().any(at => at < 4096)
      and file.sectors().any(at => at >= 4096)
  })
}
