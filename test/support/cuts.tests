// Cuts the power at each write of a step.

import frozen { Filter, Volume, sector_size }
import ./audit { audit }
import ./kiosks { tree }
import ./steps { Step, take_step }

// How many bytes of its sector the interrupted write gets done. The second is inside the journal's
// mark.
pub const tears: List<Int> = [0, 3, 200, 511]

pub fn after_step(ready: Filter, step: Step) -> Filter {
  var kiosk = copy ready
  take_step(edit kiosk, step)
  kiosk
}

// Takes the step on a copy of the kiosk for each of its writes in turn, and cuts the power in that
// write. `check` gets each copy once it has restarted.
pub fn cut_each_write(ready: Filter, step: Step, torn_at: Int, check: fn(Filter)) {
  write_count = after_step(ready, step).disk().sectors_written - ready.disk().sectors_written
  expect write_count > 0

  for whole in 0..write_count {
    var kiosk = copy ready
    kiosk.cut_power_after(whole * sector_size + torn_at)
    expect take_step(edit kiosk, step) fails :power_lost
    expect kiosk.append_file("sales/log", "late") fails :power_lost
    expect kiosk.remove_tree("app") fails :power_lost
    expect kiosk.commit_tree("app/trailer") fails :power_lost
    kiosk.restart()
    check(kiosk)
  }
}

// A restart finds none of the step if the cut comes before some write, and all of it from there on.
pub fn expect_all_or_none(ready: Filter, step: Step, torn_at: Int) {
  (before, after) = (tree(ready.disk()), tree(after_step(ready, step).disk()))
  var is_decided = false
  cut_each_write(ready, step, torn_at, kiosk => {
    found = tree(kiosk)
    is_decided = is_decided or found != before
    expect found == if is_decided { after } else { before }
    audit(kiosk)
  })

  expect is_decided
}
