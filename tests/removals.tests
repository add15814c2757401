// A removal that isn't committed leaves space that's free in the session, but not on the real
// volume.

import frozen { Filter, Volume }
import ./kiosks { cinema_disk, long_trailer, random_bytes, tree }
import ./steps { Step, take_step }

fn sale(number: Int) -> Text { "boleto {number}".pad_end(45) }

const ways_to_lose_the_trailer: List<Step> = [
  :remove("app/trailer"),
  :write("app/trailer", "x"),
  :rename("app/theme", "app/trailer"),
]

test "a kiosk sells all day, though a removal, a shrink or a replacement is never committed" {
  var kiosk = Filter.start(cinema_disk(), 64), log = ""
  step = each(ways_to_lose_the_trailer)
  take_step(edit kiosk, step)
  for number in 0..10_000 {
    log += sale(number)
    kiosk.append_file("sales/log", sale(number))
    kiosk.commit("sales/log")
    expect kiosk.overlay_size() <= 8
  }

  if step is not :rename(_, _) { expect kiosk.uncommitted("") == ["app/trailer"] }
  kiosk.restart()
  expect kiosk.read_file("app/trailer") == long_trailer()
  expect log.size == 450_000 and kiosk.read_file("sales/log") == log.bytes
}

test "so does one that has a file for each receipt, and then takes an update" {
  var kiosk = Filter.start(cinema_disk(), 64), expected = tree(kiosk)
  kiosk.remove("app/trailer")
  for number in 0..500 {
    expected["sales/{number}"] = sale(number).into_bytes()
    kiosk.write_file("sales/{number}", sale(number))
    kiosk.commit("sales/{number}")
    expect kiosk.overlay_size() <= 8
  }

  update = random_bytes(1, 50 * 8192)
  expected["app/update"] = update
  for piece in update.chunks(8192) {
    kiosk.append_file("app/update", piece)
    kiosk.commit("app/update")
    expect kiosk.overlay_size() <= 8
  }

  kiosk.restart()
  expect tree(kiosk) == expected
}

test "a file that's removed or shrunk, and then written back, leaves nothing held" {
  var kiosk = Filter.start(cinema_disk(), 64)
  take_step(edit kiosk, each(ways_to_lose_the_trailer[..2]))
  kiosk.write_file("app/trailer", long_trailer())
  expect kiosk.overlay_size() == 0
}

test "without other room, a write takes the removed file's space, but can't be committed there" {
  var kiosk = Filter.start(cinema_disk(600), 64)
  junk = random_bytes(1, 20_000)
  kiosk.remove("app/trailer")
  kiosk.write_file("junk", junk)
  held = kiosk.overlay_size()

  expect kiosk.commit("junk") fails :volume_full
  expect kiosk.read_file("junk") == junk and kiosk.overlay_size() == held
  expect kiosk.disk().image() == cinema_disk(600).image()
  kiosk.restart()
  expect tree(kiosk) == tree(cinema_disk(600))
}
