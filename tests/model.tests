// Random days at a kiosk, compared with a model that's just two maps of paths to contents.

import frozen { Filter, Volume }
import random { Rng }
import ./audit { audit }
import ./kiosks { Tree, filler, tree }
import ./room { may_fill_volume, overlay_after }
import ./steps { Step, parent_of, take_step }

data Model { session: Tree = Map(), saved: Tree = Map() }

fn is_file(files: Tree, path: Str) -> Bool { files.get(path) is some(some(_)) }

fn is_folder(files: Tree, path: Str) -> Bool { files.get(path) is some(none) }

fn has_no_orphans(files: Tree) -> Bool {
  files.all((path, _) => if parent_of(path) is some(parent) {
    is_folder(files, parent)
  } else {
    true
  })
}

// Returns the state after a step, or none if the step should be refused.
fn Model.after(self, step: Step) -> Model? {
  var session = copy @session, saved = copy @saved
  match step {
    :write(path, text) | :append(path, text) => {
      if is_folder(session, path) { return none }
      kept: List<u8> = if step is :append(_, _) and session.get(path) is some(some(bytes)) {
        bytes
      } else {
        []
      }

      session[path] = concat([kept, text])
    }
    :make_folder(path) => if session.put(path, none) is not none { return none }
    :remove(path) => if session.swap_remove(path) is none { return none }
    :rename(source, target) => session = try renamed(session, source, target)
    :commit(paths) => saved = try @committed(paths)
    :restart => session = saved
  }

  if has_no_orphans(session) and has_no_orphans(saved) { Model { session, saved } } else { none }
}

fn renamed(files: Tree, source: Str, target: Str) -> Tree? {
  if not files.has(source) { return none }
  if source == target { return files }
  if files.has(target) and not (is_file(files, source) and is_file(files, target)) { return none }

  var moved = files.filter((path, _) => not "{path}/".starts_with("{source}/"))
  for path, contents in files {
    if "{path}/".starts_with("{source}/") { moved[target + path[source.size..]] = contents }
  }

  moved
}

fn Model.committed(self, paths: [Text]) -> Tree? {
  var saved = @saved.filter((path, _) => not paths.has(path))
  for path in paths {
    if @session.get(path) is some(contents) {
      saved[path] = contents
      var above = path[..]
      while parent_of(above) is some(parent) {
        if not saved.has(parent) { saved[parent] = none }
        above = parent
      }
    } else if not @saved.has(path) {
      return none
    }
  }

  saved
}

fn Model.paths(self) -> List<Text> { Set.of(@session.keys() + @saved.keys()).keys().sorted() }

fn Model.uncommitted(self) -> List<Text> {
  @paths().filter(path => @session.get(path) != @saved.get(path))
}

fn new_path(edit rng: Rng, model: Model) -> Text {
  name = "n{rng.below(10)}"
  folders = model.session.keys().filter(path => is_folder(model.session, path))
  if rng.chance(0.5) and rng.choice(folders) is some(folder) { "{folder}/{name}" } else { name }
}

fn random_step(edit rng: Rng, model: Model) -> Step {
  fresh = new_path(edit rng, model)
  known = rng.choice(model.paths()) else fresh

  // With only three texts, a sector often matches what's on the disk already.
  text = filler("text {rng.below(3)}", 6)[..max(0, 256 * rng.below(13) - rng.below(2))]
  match rng.below(40) {
    0..=7 => :write(fresh, text)
    8..=10 => :write(known, text)
    11..=14 => :append(known, text)
    15..=17 => :make_folder(fresh)
    18..=25 => :remove(known)
    26..=29 => :rename(known, fresh)
    30..=37 =>
      :commit(rng.sample(model.uncommitted(), min(1 + rng.below(3), model.uncommitted().size)))
    38 => :commit([known, fresh, known])
    else => if rng.chance(0.5) { :restart } else { :commit(model.uncommitted()) }
  }
}

type Outcome = done | refused | volume_full | overlay_full

fn outcome_of(edit kiosk: Filter, step: Step) -> Outcome {
  take_step(edit kiosk, step) catch error {
    expect error is not :damaged(_)
    return match error {
      :volume_full => :volume_full
      :overlay_full => :overlay_full
      else => :refused
    }
  }

  :done
}

// Takes a step again, and loses power during one of its writes. The restarts that follow may lose
// it too. Returns the kiosk once it's running.
fn after_power_cuts(edit rng: Rng, take kiosk: Filter, step: Step, write_count: Int) -> Filter {
  kiosk.cut_power_after(random_cut(edit rng, write_count))
  expect take_step(edit kiosk, step) fails :power_lost

  // The first cut alone decides whether the commit counts.
  first_found = tree(Filter.start(kiosk.disk(), 0))
  for _ in 0..rng.below(3) {
    kiosk.cut_power_after(random_cut(edit rng, write_count))
    kiosk.restart() catch :power_lost { continue }
    break
  }

  kiosk.restart()
  expect tree(kiosk) == first_found
  audit(kiosk)
  kiosk
}

// Half of the cuts come in a write's first bytes, where they can tear the journal's mark.
fn random_cut(edit rng: Rng, write_count: Int) -> Size {
  512 * rng.below(write_count) + rng.below(if rng.chance(0.5) { 8 } else { 512 })
}

fn expect_match(kiosk: Filter, model: Model) {
  expect tree(kiosk) == model.session
  expect tree(kiosk.disk()) == model.saved
  expect kiosk.uncommitted("") == model.uncommitted()
  audit(kiosk)
}

fn run_day(seed: Int, sector_count: Int, overlay_limit: Size, may_run_out: Bool) {
  var rng = random.new(seed), model = Model {}
  var kiosk = Filter.start(frozen.format(sector_count), overlay_limit)
  for _ in 0..120 {
    step = random_step(edit rng, model)
    before = copy kiosk
    outcome = outcome_of(edit kiosk, step)
    written = kiosk.disk().sectors_written - before.disk().sectors_written

    match outcome {
      :done => {
        next = model.after(step) else panic("{step} should have been refused")
        earlier = replace(edit model, next).saved
        if written > 0 {
          recovered = after_power_cuts(edit rng, before, step, written)
          found = tree(recovered)
          expect found == earlier or found == model.saved

          // Sometimes the day goes on from there, with whatever the cuts left on the disk.
          if rng.chance(0.15) {
            expect_match(kiosk, model)
            kiosk = recovered
            model = Model { session: found, saved: found }
          }
        }
      }
      :refused => expect model.after(step) is none
      :volume_full => {
        expect may_run_out
        expect model.after(step) is none or may_fill_volume(before, step)
      }
      :overlay_full => {
        expect may_run_out
        expect overlay_after(before, step) > overlay_limit
      }
    }

    expect written == 0 or (outcome is :done and step is :commit(_))
    expect kiosk.overlay_size() <= overlay_limit
    expect_match(kiosk, model)
  }
}

test "a kiosk with plenty of room does exactly what the model does" (seed: Int) {
  run_day(seed, 400, 400, may_run_out: false)
}

test "on a crowded volume, a step is refused only if it needs more room" (seed: Int) {
  run_day(seed, 32, 32, may_run_out: true)
}

test "with a small overlay, a step is refused only if it needs more room" (seed: Int) {
  run_day(seed, 48, 12, may_run_out: true)
}
