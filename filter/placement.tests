import ../block/overlay { Overlay }
import ../block/sectors { padded }
import ../fs/layout { Layout }
import ../fs/volume { Volume }
import ./session { Aim }

// The bitmap has two sectors.
const wide = Layout { sector_count: 5000 }
const file = Extents { size: 3 * 512, runs: [Run { start: 10, end: 13 }] }

// The session has written the file, and the overlay holds four sectors.
fn overlay_with_file() -> Overlay {
  disk = volume.format(wide.sector_count)
  var view = disk.view(), overlay = Overlay.new(disk, 100)
  bitmap.mark(edit view, file.runs[0], :used)
  for number in 10..13 { view.draft[number] = padded("part {number}") }
  overlay.divert(view.draft, Set())
  overlay
}

fn real_with_used(overlay: Overlay, runs: [Run]) -> View {
  from overlay

  var real = overlay.disk.view()
  for run in runs { bitmap.mark(edit real, run, :used) }
  real
}

test "only a sector that's taken is moved, and to where the overlay can afford" {
  (aim, spare) = each((Aim.staying_small, 4999), (Aim.fitting_now, 4095))
  overlay = overlay_with_file()
  session = Session.new(wide, overlay, aim)
  var real = real_with_used(overlay, [Run.of_one(11)])

  placed = place_file(edit real, session, file, Extents {})
  expect placed.runs == [10, spare, 12].map(Run.of_one)
  expect placed.contents(real) == file.contents(session.view)
}

test "a sector that was moved before stays where it went" {
  overlay = overlay_with_file()
  var real = real_with_used(overlay, [Run { start: 11, end: 13 }])
  real.draft[51] = padded("part 11")
  previous = Extents { ..file, runs: [Run { start: 50, end: 53 }] }

  placed = place_file(edit real, Session.new(wide, overlay), file, previous)
  expect placed.runs == [10, 51, 4999].map(Run.of_one)
}

test "the session's sectors are the last to be taken as spares" {
  overlay = overlay_with_file()
  session = Session.new(wide, overlay)
  var real = real_with_used(overlay, [Run { start: 5, end: 12 }, Run { start: 13, end: 5000 }])
  expect take_spares(edit real, session, 2) == [4, 12]
  expect take_spares(edit real, session, 1) fails :volume_full
}
