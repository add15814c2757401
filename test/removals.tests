// A removal that isn't committed leaves space that's free in the session, but not on the real
// volume.

import frozen { Filter, Volume }
import random
import ./support/audit { audit }
import ./support/kiosks {
  cinema_disk, filler, long_trailer, patchy_disk, random_bytes, sale, tree,
  ways_to_lose_the_trailer,
}
import ./support/random_steps { removal_or_shrink }
import ./support/steps { take_step }

test "a kiosk sells all day, though a removal, a shrink or a replacement is never committed" {
  var kiosk = Filter.start(cinema_disk(), 64), log = ""
  step = each(ways_to_lose_the_trailer)
  take_step(edit kiosk, step)
  for number in 0..10_000 {
    log += sale(number)
    kiosk.append_file("sales/log", sale(number))
    kiosk.commit("sales/log")
    expect kiosk.overlay_size() <= 8
  }

  if step is not :rename(_, _) { expect kiosk.uncommitted("") == ["app/trailer"] }
  kiosk.restart()
  expect kiosk.read_file("app/trailer") == long_trailer()
  expect log.size == 450_000 and kiosk.read_file("sales/log") == log.bytes
}

test "so does one that has a file for each receipt, and then takes an update" {
  var kiosk = Filter.start(cinema_disk(), 64), expected = tree(kiosk)
  kiosk.remove("app/trailer")
  for number in 0..500 {
    expected["sales/{number}"] = sale(number).into_bytes()
    kiosk.write_file("sales/{number}", sale(number))
    kiosk.commit("sales/{number}")
    expect kiosk.overlay_size() <= 8
  }

  update = random_bytes(1, 50 * 8192)
  expected["app/update"] = update
  for piece in update.chunks(8192) {
    kiosk.append_file("app/update", piece)
    kiosk.commit("app/update")
    expect kiosk.overlay_size() <= 8
  }

  kiosk.restart()
  expect tree(kiosk) == expected
}

test "without other room, a write takes the removed file's space, but can't be committed there" {
  var kiosk = Filter.start(cinema_disk(600), 64)
  junk = random_bytes(1, 20_000)
  kiosk.remove("app/trailer")
  kiosk.write_file("junk", junk)
  held = kiosk.overlay_size()

  expect kiosk.commit("junk") fails :volume_full
  expect kiosk.read_file("junk") == junk and kiosk.overlay_size() == held
  expect kiosk.disk().image() == cinema_disk(600).image()
  kiosk.restart()
  expect tree(kiosk) == tree(cinema_disk(600))
}

test "with room, what's committed after uncommitted removals adds nothing to their cost" (
  seed: Int,
) {
  var rng = random.new(seed), kiosk = Filter.start(patchy_disk(edit rng), 64)
  kiosk.remove("old/0")
  for i in 1..9 {
    match rng.below(4) {
      0 | 1 => take_step(edit kiosk, removal_or_shrink(edit rng, kiosk, "old/{i}"))
      2 if i < 8 => kiosk.rename("old/{i}", "old/{i + 1}")
      else => {}
    }
  }

  cost = kiosk.overlay_size()
  var folders: List<Text> = ["", "new"]
  for i in 0..80 {
    (folder, text) = (folders[rng.below(folders.size)], filler("new {i}", 6)[..rng.below(6 * 512)])
    var path = "{folder}/{i}"
    match rng.below(6) {
      0 => {
        kiosk.make_folder(path)
        folders.push(path)
      }
      1 => kiosk.write_file(path, text)
      2 => {
        // A download may have a removed file's name.
        kiosk.write_file("old/0", text)
        kiosk.rename("old/0", path)
      }
      else => {
        path = "{folder}/log"
        kiosk.append_file(path, text)
      }
    }

    kiosk.commit(path)
    expect kiosk.overlay_size() <= cost
  }

  audit(kiosk)
}
