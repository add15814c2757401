import ./sectors { blank, padded }

fn patch(texts: [(Int, Str)]) -> Patch { Map.of(texts, ((number, text)) => (number, padded(text))) }

test "a write is read back, and doesn't reach the disk" {
  var overlay = Overlay.new(Disk.new(4), 2)
  overlay.divert(patch([(1, "uno")]), Set())
  expect overlay.sector(1) == padded("uno") and overlay.sector(2) == blank
  expect overlay.disk.sectors_written == 0
}

test "a sector is dropped when it returns to its original bytes, or is freed" {
  var overlay = Overlay.new(Disk.new(4), 2)
  overlay.divert(patch([(1, "uno"), (2, "dos")]), Set())
  overlay.divert(patch([(1, "")]), Set())
  expect overlay.held.keys() == [2]
  overlay.divert(patch([(3, "tres")]), Set.of([2, 3]))
  expect overlay.held.is_empty()
}

test "a full overlay refuses all of a change, unless the change makes room" {
  var overlay = Overlay.new(Disk.new(4), 2)
  overlay.divert(patch([(1, "uno"), (2, "dos")]), Set())
  expect overlay.divert(patch([(1, "otro"), (3, "tres")]), Set.of([0])) fails :overlay_full
  expect overlay.held == patch([(1, "uno"), (2, "dos")])
  overlay.divert(patch([(3, "tres"), (1, "")]), Set())
  expect overlay.held == patch([(2, "dos"), (3, "tres")])
}

fn write(number: Int, text: Str) -> Write { Write { number, bytes: padded(text) } }

test "passing writes through doesn't change what the session sees" {
  var overlay = Overlay.new(Disk.new(4), 2)
  overlay.divert(patch([(0, "cero"), (1, "uno")]), Set())
  writes = [write(0, "cero"), write(1, "uno"), write(1, "otro"), write(2, "dos"), write(3, "tres")]

  expect overlay.pass_through(writes, Set.of([2, 3])) fails :overlay_full
  expect overlay.disk.sectors_written == 0

  overlay.pass_through(writes, Set.of([2]))
  expect overlay.disk.sectors == ["cero", "otro", "dos", "tres"].map(text => padded(text))
  expect overlay.held == patch([(1, "uno"), (2, "")])
}

test "a pending change needs room only for what the disk doesn't catch up with" {
  var overlay = Overlay.new(Disk.new(4), 1)
  overlay.divert(patch([(0, "cero")]), Set())
  pending = patch([(1, "uno"), (2, "dos"), (3, "tres")])
  writes = [write(1, "uno"), write(2, "dos"), write(each(0, 3), "otro")]

  expect overlay.pass_through(writes, Set(), pending) fails :overlay_full
  expect overlay.disk.sectors_written == 0 and overlay.held == patch([(0, "cero")])

  overlay.pass_through(writes, Set(), pending, freed: Set.of([0]))
  expect overlay.disk.sectors_written == 3 and overlay.held == patch([(3, "tres")])
}
