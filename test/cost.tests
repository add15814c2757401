// The kiosk can't sell during a call, so its work and its memory have to be in step with what it
// changes. large_folder.sh times the largest folders on an optimized build.

import frozen { Filter, Volume }
import sim
import ./support/audit { audit }
import ./support/kiosks { cinema_disk, factory_disk, filler, sale }
import ./support/steps { Step, take_step }
import ./support/unaware { Driver }

// What was done beforehand, and the step that's measured. The receipts begin in old/today.
data Job { kept: List<Text> = [], before: List<Step> = [], step: Step }

const moved: Step = :rename("old/today", "new/today")

const jobs: List<Job> = [
  Job { kept: ["old"], step: :rename("old/today", "old/jan") },
  Job { kept: ["old"], step: :remove_tree("old") },
  Job { kept: ["old"], step: moved },
  Job { kept: ["new"], step: moved },
  Job { kept: ["new"], before: [moved], step: :commit_tree("old") },
  Job { kept: ["new"], before: [moved], step: :remove_tree("new") },
  Job { before: [moved], step: :commit_tree("") },
  Job { before: [moved], step: :commit_tree("new") },
  Job { before: [moved, :make_folder("old/today")], step: :commit_tree("old") },
]

// Each search of a folder lists its sectors, so what's allocated stands in for the time.
fn work_of(job: Job, receipt_count: Int, is_listed: Bool, has_folders: Bool) -> Int {
  var disk = frozen.format(8000)
  for folder in ["old", "old/today", "new"] { disk.make_folder(folder) }
  for number in 0..receipt_count {
    if has_folders { disk.make_folder("old/today/{number}") }
    disk.write_file("old/today/{number}{if has_folders { "/sale" } else { "" }}", sale(number))
  }

  var kiosk = Filter.start(disk, 64, job.kept), step = job.step
  for earlier in job.before { take_step(edit kiosk, earlier) }
  if is_listed and job.step is :commit_tree(top) { step = :commit(kiosk.uncommitted(top)) }

  work = sim.bytes_allocated(() => take_step(edit kiosk, step))
  audit(kiosk)
  work
}

test "four times the receipts take about four times the work, in any call or commit" {
  (job, is_listed, has_folders) = (each(jobs), each(false, true), each(false, true))
  expect work_of(job, 1200, is_listed, has_folders) < 5 * work_of(job, 300, is_listed, has_folders)
}

test "a kept sale is about as much work as an append and its commit, in a large folder too" {
  var disk = cinema_disk()
  for i in 0..each(0, 1000) { disk.write_file("sales/{i}", sale(i)) }
  disk.write_file("sales/log", filler("log", 500) + sale(0))
  var kept = Filter.start(disk, 64, kept: ["sales"]), plain = Filter.start(disk, 64)

  by_hand = sim.bytes_allocated(() => {
    plain.append_file("sales/log", sale(1))
    plain.commit("sales/log")
  })

  expect sim.bytes_allocated(() => kept.append_file("sales/log", sale(1))) < by_hand * 3 / 2
}

test "a long file with one changed sector is found without loading it" {
  var disk = frozen.format(3000)
  disk.write_file("film", filler("film", 2000))
  var kiosk = Filter.start(disk, 1)
  kiosk.write_sectors(1999, filler("patch", 1))
  expect kiosk.uncommitted("") == ["film"]
  expect sim.bytes_allocated(() => _ = kiosk.uncommitted("")) < 10_000
}

type Change = longer | patched | renamed

test "work on a small change to a long file takes far less memory than the file" {
  film = filler("film", 2000)
  var disk = factory_disk(3000)
  disk.write_file("film", film)
  disk.write_file("poster", "poster")
  var kiosk = Filter.start(disk, 10)
  change = each(Change.all)

  allocated = sim.bytes_allocated(() => {
    // With this, a sector that the film gains may have to be committed somewhere else.
    if each(false, true) { kiosk.remove("poster") }
    match change {
      :longer => each(Driver.all).run(edit kiosk, :append("film", "credits"))
      :patched => kiosk.write_sectors(each(100, 1999), filler("patch", 1))
      :renamed => kiosk.rename("film", "new")
    }

    _ = (kiosk.list(""), kiosk.uncommitted(""))
    kiosk.commit_all(["film", if change is :renamed { "new" } else { "film" }])
    expect not kiosk.uncommitted("").has("film")
    kiosk.restart()
  })

  expect allocated < film.size / 10
}
