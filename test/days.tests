// A kiosk that commits each change that it makes has to be able to go on all day.

import frozen { Filter, Volume }
import ./support/kiosks { expect_all_kept, sale }

// It has removed 300 folders at once, and committed only the new folder above them.
fn kiosk_after_clearing(overlay_limit: Size) -> Filter {
  var disk = frozen.format(4096)
  disk.make_folder("sales")
  for n in 0..300 {
    disk.make_folder("sales/{n}")
    disk.write_file("sales/{n}/old", sale(n))
  }

  var kiosk = Filter.start(disk, overlay_limit)
  kiosk.remove_tree("sales")
  kiosk.make_folder("sales")
  kiosk.commit("sales")
  kiosk
}

fn sell_in_new_folder(edit kiosk: Filter, n: Int, name: Str) {
  kiosk.make_folder("sales/{n}")
  kiosk.commit("sales/{n}")
  kiosk.write_file("sales/{n}/{name}", sale(1000 + n))
  kiosk.commit("sales/{n}/{name}")
}

test "it can sell into folders with the old names, after removing their whole tree" {
  var kiosk = kiosk_after_clearing(64)
  for n in 0..300 {
    sell_in_new_folder(edit kiosk, n, "old")
    expect kiosk.overlay_size() <= 8
  }

  expect_all_kept(edit kiosk)
  for n in 0..300 {
    expect kiosk.read_file("sales/{n}/old") == sale(1000 + n).bytes
  }
}

test "each of those folders that keeps an old receipt costs two sectors, until commit_tree" {
  var kiosk = kiosk_after_clearing(4096)
  for n in 0..300 {
    sell_in_new_folder(edit kiosk, n, "new")
    expect kiosk.overlay_size() <= 8 + 2 * (n + 1)
  }

  kiosk.commit_tree("sales")
  expect kiosk.overlay_size() == 0
  expect_all_kept(edit kiosk)
}
