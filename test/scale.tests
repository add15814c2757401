// Work that's larger than the overlay, on a volume whose bitmap has several sectors.

import frozen { Filter, Volume }
import sim
import ./support/kiosks { factory_disk, filler }
import ./support/unaware { Driver }

test "a long file with one changed sector is found without loading it" {
  var disk = frozen.format(3000)
  disk.write_file("film", filler("film", 2000))
  var kiosk = Filter.start(disk, 1)
  kiosk.write_sectors(1999, filler("patch", 1))
  expect kiosk.uncommitted("") == ["film"]
  expect sim.bytes_allocated(() => _ = kiosk.uncommitted("")) < 10_000
}

type Change = longer | patched | renamed

test "work on a small change to a long file takes far less memory than the file" {
  film = filler("film", 2000)
  var disk = factory_disk(3000)
  disk.write_file("film", film)
  disk.write_file("poster", "poster")
  var kiosk = Filter.start(disk, 10)
  change = each(Change.all)

  allocated = sim.bytes_allocated(() => {
    // With this, a sector that the film gains may have to be committed somewhere else.
    if each(false, true) { kiosk.remove("poster") }
    match change {
      :longer => each(Driver.all).run(edit kiosk, :append("film", "credits"))
      :patched => kiosk.write_sectors(each(100, 1999), filler("patch", 1))
      :renamed => kiosk.rename("film", "new")
    }

    _ = (kiosk.list(""), kiosk.uncommitted(""))
    kiosk.commit_all(["film", if change is :renamed { "new" } else { "film" }])
    expect not kiosk.uncommitted("").has("film")
    kiosk.restart()
  })

  expect allocated < film.size / 10
}
