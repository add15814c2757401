// Runs a random day on a kiosk and the model, with power cuts, and compares them after each step.

import frozen { Disk, Error, Filter }
import random { Rng }
import ./audit { Space, audit, spaces }
import ./kiosks { tree }
import ./model { Model }
import ./random_steps { free_in, random_scribble, random_step }
import ./room { may_fill_volume, overlay_after }
import ./steps { Step, take_step, take_step_by_sectors }

// The sizes are in sectors.
pub data Day {
  overlay_limit: Size,
  may_run_out: Bool = false,
  has_own_driver: Bool = false,
  step_count: Int = 120,
  largest_write: Int = 6,
  kept: List<Text> = [],
}

// Returns where each file or folder that was committed went.
pub fn run_day(seed: Int, disk: Disk, day: Day) -> List<Space> {
  var rng = random.new(seed)
  var model = Model { session: tree(disk), saved: tree(disk), kept: day.kept }
  var kiosk = Filter.start(disk, day.overlay_limit, day.kept), committed = List<Space>()
  var scribbled = List<Int>()
  for _ in 0..day.step_count {
    step = random_scribble(edit rng, kiosk) else random_step(edit rng, model, day.largest_write)
    before = copy kiosk
    outcome = outcome_of(() => if day.has_own_driver {
      take_step_by_sectors(edit rng, edit kiosk, step)
    } else {
      take_step(edit kiosk, step)
    })

    if outcome is :done and step is :scribble(number, _) { scribbled.push_unique(number) }
    free = free_in(kiosk)
    scribbled.retain(number => free.has(number))
    written = kiosk.disk().sectors_written - before.disk().sectors_written

    match outcome {
      :done => {
        next = model.after(step) else panic("{step} should have been refused")
        earlier = replace(edit model, next).saved
        if written > 0 and step is :commit(paths) {
          placed = spaces(kiosk.disk().image())
          for path in paths {
            if placed.get(path) is some(space) { committed.push(space) }
          }
        }

        if written > 0 {
          recovered = after_power_cuts(edit rng, before, step, written)
          found = tree(recovered)
          expect found == earlier or found == model.saved

          // Sometimes the day goes on from there, with whatever the cuts left on the disk.
          if rng.chance(0.15) {
            expect_match(kiosk, model, scribbled)
            kiosk = recovered
            model = Model { session: found, saved: found, kept: day.kept }
          }
        }
      }
      :refused => expect model.after(step) is none
      :volume_full => {
        expect day.may_run_out
        expect model.after(step) is none or may_fill_volume(before, step, day.kept)
      }
      :overlay_full => {
        expect day.may_run_out
        expect overlay_after(before, step, day.kept) > day.overlay_limit
      }
    }

    is_kept = not step.kept_paths(day.kept).is_empty()
    expect written == 0 or (outcome is :done and (step.is_commit() or is_kept))
    expect kiosk.overlay_size() <= day.overlay_limit
    expect_match(kiosk, model, scribbled)
  }

  committed
}

pub fn expect_match(kiosk: Filter, model: Model, scribbled: [Int]) {
  expect tree(kiosk) == model.session
  expect tree(kiosk.disk()) == model.saved
  expect kiosk.uncommitted("") == model.uncommitted()
  audit(kiosk, scribbled)
}

type Outcome = done | refused | volume_full | overlay_full

fn outcome_of(attempt: fn() fails Error) -> Outcome {
  attempt() catch error {
    expect error is not :damaged(_)
    return match error {
      :volume_full => :volume_full
      :overlay_full => :overlay_full
      else => :refused
    }
  }

  :done
}

// Takes a step again, and loses power during one of its writes. The restarts that follow may lose
// it too. Returns the kiosk once it's running.
fn after_power_cuts(edit rng: Rng, take kiosk: Filter, step: Step, write_count: Int) -> Filter {
  kiosk.cut_power_after(random_cut(edit rng, write_count))
  expect take_step(edit kiosk, step) fails :power_lost

  // The first cut alone decides whether the commit counts.
  first_found = tree(Filter.start(kiosk.disk(), 0))
  for _ in 0..rng.below(3) {
    kiosk.cut_power_after(random_cut(edit rng, write_count))
    kiosk.restart() catch :power_lost { continue }
    break
  }

  kiosk.restart()
  expect tree(kiosk) == first_found
  audit(kiosk)
  kiosk
}

// Half of the cuts come in a write's first bytes, where they can tear the journal's mark.
fn random_cut(edit rng: Rng, write_count: Int) -> Size {
  512 * rng.below(write_count) + rng.below(if rng.chance(0.5) { 8 } else { 512 })
}
