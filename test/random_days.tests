// Random days at a kiosk, compared with the model.

import frozen { Disk, Volume }
import ./support/audit { Space }
import ./support/day { Day, run_day }
import ./support/kiosks { filler }
import ./support/random_steps { ballast, disk_with_folders, kept_paths }

test "a kiosk with plenty of room does exactly what the model does" (seed: Int) {
  _ = run_day(seed, frozen.format(400), Day { overlay_limit: 400 })
}

test "a driver that writes a sector at a time, in any order, does what the model does" (seed: Int) {
  _ = run_day(seed, frozen.format(400), Day { overlay_limit: 400, has_own_driver: true })
}

test "on a crowded volume, a step is refused only if it needs more room" (seed: Int) {
  _ = run_day(seed, frozen.format(32), Day { overlay_limit: 32, may_run_out: true })
}

test "with a small overlay, a step is refused only if it needs more room" (seed: Int) {
  _ = run_day(seed, frozen.format(48), Day { overlay_limit: 12, may_run_out: true })
}

test "a kiosk with kept paths does exactly what the model does" (seed: Int) {
  _ = run_day(seed, disk_with_folders(400), Day { overlay_limit: 400, kept: kept_paths })
}

test "a kept call is refused only if it or its commit needs more room" (seed: Int) {
  (sector_count, overlay_limit) = [(32, 32), (48, 12), (100, 4)][seed.floor_mod(3)]
  day = Day { overlay_limit, may_run_out: true, kept: kept_paths }
  _ = run_day(seed, disk_with_folders(sector_count), day)
}

// The first free sectors are 140 single ones, and the bitmap's second sector begins among them.
// Those between them belong to n0, whose runs need a chain of three sectors.
fn fragmented_disk(sector_count: Int) -> Disk {
  var disk = frozen.format(sector_count)
  disk.write_file(ballast, List.filled(4000 * 512, u8(7)))
  for i in 0..140 {
    for path in ["n0", "gaps"] { disk.append_file(path, filler("{path} {i}", 1)) }
  }

  disk.remove("gaps")
  disk
}

const long_files = Day { overlay_limit: 2000, step_count: 40, largest_write: 150 }

test "long files on a wide, fragmented volume do exactly what the model does" (seed: Int) {
  set_time_limit(120s)
  _ = run_day(seed, fragmented_disk(6000), Day { ..long_files, has_own_driver: seed % 2 == 0 })
}

test "on a wide, fragmented volume, a step is refused only if it needs more room" (seed: Int) {
  set_time_limit(120s)
  (sector_count, overlay_limit) = [(4300, 300), (4400, 10), (4400, 100)][seed.floor_mod(3)]
  day = Day { ..long_files, overlay_limit, may_run_out: true }
  _ = run_day(seed, fragmented_disk(sector_count), day)
}

test "long files that are kept, or renamed in and out, do what the model does" (seed: Int) {
  set_time_limit(120s)
  _ = run_day(seed, fragmented_disk(6000), Day { ..long_files, step_count: 20, kept: kept_paths })
}

test "days of long files do commit one with over 64 runs, in both sectors of the bitmap" {
  set_time_limit(120s)
  var committed = List<Space>()
  for seed in 0..12 {
    committed += run_day(seed, fragmented_disk(6000), long_files)
  }

  expect committed.any(file => {
    file.runs.size > 64
      and file.sectors().any(at => at < 4096)
      and file.sectors().any(at => at >= 4096)
  })
}
