// The kiosk can't sell during a call, so its work has to keep in step with the paths it takes in.

import frozen { Filter, Volume }
import sim
import ./support/audit { audit }
import ./support/kiosks { sale }
import ./support/steps { Step, take_step }

// What was done beforehand, and the step that's measured. The receipts begin in old/today.
data Job { kept: List<Text> = [], before: List<Step> = [], step: Step }

const moved: Step = :rename("old/today", "new/today")

const jobs: List<Job> = [
  Job { kept: ["old"], step: :rename("old/today", "old/jan") },
  Job { kept: ["old"], step: :remove_tree("old") },
  Job { kept: ["old"], step: moved },
  Job { kept: ["new"], step: moved },
  Job { kept: ["new"], before: [moved], step: :commit_tree("old") },
  Job { kept: ["new"], before: [moved], step: :remove_tree("new") },
  Job { before: [moved], step: :commit_tree("") },
  Job { before: [moved], step: :commit_tree("new") },
  Job { before: [moved, :make_folder("old/today")], step: :commit_tree("old") },
]

// Each search of a folder lists its sectors, so what's allocated stands in for the time.
fn work_of(job: Job, receipt_count: Int, is_listed: Bool, has_folders: Bool) -> Int {
  var disk = frozen.format(8000)
  for folder in ["old", "old/today", "new"] { disk.make_folder(folder) }
  for number in 0..receipt_count {
    if has_folders { disk.make_folder("old/today/{number}") }
    disk.write_file("old/today/{number}{if has_folders { "/sale" } else { "" }}", sale(number))
  }

  var kiosk = Filter.start(disk, 64, job.kept), step = job.step
  for earlier in job.before { take_step(edit kiosk, earlier) }
  if is_listed and job.step is :commit_tree(top) { step = :commit(kiosk.uncommitted(top)) }

  work = sim.bytes_allocated(() => take_step(edit kiosk, step))
  audit(kiosk)
  work
}

test "four times the receipts take about four times the work, in any call or commit" {
  (job, is_listed, has_folders) = (each(jobs), each(false, true), each(false, true))
  expect work_of(job, 1200, is_listed, has_folders) < 5 * work_of(job, 300, is_listed, has_folders)
}
