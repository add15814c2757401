import random
import ../block/sectors { Sector, blank }
import ./layout { Layout }

type Length = Int where 0 <= it <= 80_000

// Every other sector is taken, so a file needs a run for each of its own.
fn fragmented(disk: [Sector]) -> View {
  var view = View { layout: Layout { sector_count: disk.size }, disk }
  for number in 0..disk.size by 2 { bitmap.mark(edit view, Run.of_one(number), :used) }
  view
}

test "a fragmented file is rewritten from any offset" (size: Length, cut: Length, added: Length) {
  disk = List.filled(700, blank)
  var view = fragmented(disk), file = Extents {}, rng = random.new(1)
  (first, second, offset) = (rng.bytes(size), rng.bytes(added), min(cut, size))

  file.replace_from(edit view, 0, first)
  file.replace_from(edit view, offset, second)
  location = file.store(edit view)
  expect Extents.load(view, location).contents(view) == concat([first[..offset], second])

  file.release(edit view)
  expect view.sector(1) == fragmented(disk).sector(1)
}

test "a file with a wrong size, a stray run or a circular chain is refused" {
  disk = List.filled(20, blank)
  var view = fragmented(disk), file = Extents {}
  file.replace_from(edit view, 0, "x".repeat(1500))
  location = file.store(edit view)
  expect Extents.load(view, Location { ..location, size: 1024 }) fails :damaged(_)

  stray = Run.of_one(each(0, 19, 20))
  expect Extents.load(view, Location { ..location, first: stray }) fails :damaged(_)

  chain.set_next(edit view, location.more, each(location.more, 20))
  expect Extents.load(view, location) fails :damaged(_)
}
