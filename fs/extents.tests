import random
import ../block/sectors { Sector, blank }
import ./layout { Layout }

type Length = Int where 0 <= it <= 80_000

// Every other sector is taken, so a file needs a run for each of its own.
fn fragmented(disk: [Sector]) -> View {
  var view = View { layout: Layout { sector_count: disk.size }, disk }
  for number in 0..disk.size by 2 { bitmap.mark(edit view, Run.of_one(number), :used) }
  view
}

test "a fragmented file is rewritten from any offset" (size: Length, cut: Length, added: Length) {
  disk = List.filled(700, blank)
  var view = fragmented(disk), file = Extents {}, rng = random.new(1)
  (first, second, offset) = (rng.bytes(size), rng.bytes(added), min(cut, size))

  file.replace_from(edit view, 0, first)
  file.replace_from(edit view, offset, second)
  location = file.store(edit view)
  expect Extents.load(view, location).contents(view) == concat([first[..offset], second])

  file.release(edit view)
  expect view.sector(1) == fragmented(disk).sector(1)
}

test "a file with a wrong size, a stray run or a circular chain is refused" {
  disk = List.filled(20, blank)
  var view = fragmented(disk), file = Extents {}
  file.replace_from(edit view, 0, "x".repeat(1500))
  location = file.store(edit view)
  expect Extents.load(view, Location { ..location, size: 1024 }) fails :damaged(_)

  stray = Run.of_one(each(0, 19, 20))
  expect Extents.load(view, Location { ..location, first: stray }) fails :damaged(_)

  chain.set_next(edit view, location.more, each(location.more, 20))
  expect Extents.load(view, location) fails :damaged(_)
}

test "two files in different runs are the same just if their bytes are" (size: Length, at: Length) {
  disk = List.filled(700, blank)
  var split = fragmented(disk), one = Extents {}, other = Extents {}, rng = random.new(1)
  var whole = View { layout: split.layout, disk }
  bytes = rng.bytes(size)
  one.replace_from(edit split, 0, bytes)
  other.replace_from(edit whole, 0, bytes)

  // A byte past the end isn't part of the file.
  changed = each(at, max(size - 1, 0), size)
  whole.edit_sector(whole.layout.data_area().start + changed / 512)[changed % 512] ^= 1
  expect one.has_contents_of(split, other, whole) == (changed >= size)
  expect other.has_contents_of(whole, one, split) == (changed >= size)
}
