// Chooses where committed things go on the real volume.
//
// Each goes where the session has it if it can, because the overlay can then drop its sectors. But
// the session may have reused the space of a file whose removal was never committed. That file is
// still on the real volume, so the newcomer is moved to spare sectors.

import ../block/sectors { Run, add_run, blank }
import ../errors { Error }
import ../fs/bitmap
import ../fs/extents { Extents }
import ../fs/folders { Found, Slot }
import ../fs/view { View }
import ./session { Cost, Session }

// Consecutive sectors of the session's file, and where they start on the real volume, if that has
// been decided.
data Piece { source: Run, target: Int? }

// Copies a file of the session to the real volume, and returns where it went. `previous` is the
// version that it replaces, whose sectors have already been freed.
pub fn place_file(edit real: View, session: Session, file: Extents, previous: Extents) -> Extents
    fails Error {
  var pieces = keep_in_place(edit real, file.runs)
  if pieces.any(piece => piece.target is none) {
    pieces = keep_earlier_moves(edit real, session, pieces, previous)
  }

  homeless = pieces.sum(piece => if piece.target is none { piece.source.count() } else { 0 })
  var spares = take_spares(edit real, session, homeless), placed = Extents { size: file.size }
  for piece in pieces {
    if piece.target is some(start) {
      add_run(edit placed.runs, Run { start, end: start + piece.source.count() })
      if start == piece.source.start {
        session.each_changed(piece.source, at => real.draft[at] = session.view.sector(at))
      }
    } else {
      for source in piece.source.start..piece.source.end {
        spare = spares.pop() else panic("a spare was taken for each homeless sector")
        real.draft[spare] = session.view.sector(source)
        add_run(edit placed.runs, Run.of_one(spare))
      }
    }
  }

  placed.index = take_sectors(edit real, session, placed.index_needed(), preferred: file.index)
  placed
}

// Takes each part of the runs that's free on the real volume.
fn keep_in_place(edit real: View, runs: [Run]) -> List<Piece> {
  var pieces = List<Piece>()
  for run in runs {
    var at = run.start
    while at < run.end {
      free = bitmap.first_free_run(real, Run { start: at, end: run.end })
      bitmap.mark(edit real, free, :used)
      taken = Run { start: at, end: free.start }
      if taken.count() > 0 { pieces.push(Piece { source: taken, target: none }) }
      if free.count() > 0 { pieces.push(Piece { source: free, target: free.start }) }
      at = free.end
    }
  }

  pieces
}

// Takes back each sector that an earlier commit moved and that's still right. Without this, a log
// that had to be moved would be written out in full after every sale.
fn keep_earlier_moves(
  edit real: View,
  session: Session,
  pieces: [Piece],
  previous: Extents,
) -> List<Piece> {
  earlier = previous.runs.flat_map(run => List.filled_by(run.count(), i => run.start + i))
  var refined = List<Piece>(), position = 0
  for piece in pieces {
    if piece.target is not none {
      refined.push(piece)
      position += piece.source.count()
      continue
    }

    for source in piece.source.start..piece.source.end {
      var target: Int? = none
      if earlier.get(position) is some(moved)
          and real.sector(moved) == session.view.sector(source) {
        if take_if_free(edit real, moved) { target = moved }
      }

      refined.push(Piece { source: Run.of_one(source), target })
      position += 1
    }
  }

  refined
}

// Makes an empty folder on the real volume, to stand for one of the session's.
pub fn place_folder(edit real: View, session: Session, folder: Int) -> Int fails Error {
  // The session's number can't be trusted until `sectors_of` has checked it.
  preferred = folders.sectors_of(session.view, folder)
  placed = take_sectors(edit real, session, 1, preferred)[0]
  real.draft[placed] = blank
  placed
}

// Returns a vacant slot in a folder of the real volume, for one of the session's entries.
pub fn place_entry(edit real: View, session: Session, folder: Int, source: Found) -> Slot
    fails Error {
  wanted = source.slot
  linked = Set.of(folders.sectors_of(real, folder))
  if linked.has(wanted.sector) and folders.is_slot_vacant(real, wanted) { return wanted }

  if take_if_free(edit real, wanted.sector) {
    // With the links in the session's order, the two chains match once all of it is committed.
    var after = folder
    for sector in folders.sectors_of(session.view, source.folder) {
      if sector == wanted.sector { break }
      if linked.has(sector) { after = sector }
    }

    folders.link(edit real, wanted.sector, after)
    return wanted
  }

  if folders.find_vacant(real, folder) is some(slot) { return slot }

  sector = take_spares(edit real, session, 1)[0]
  folders.link(edit real, sector, after: folder)
  Slot { sector, position: 0 }
}

fn take_if_free(edit real: View, number: Int) -> Bool {
  if bitmap.is_used(real, number) { return false }
  bitmap.mark(edit real, Run.of_one(number), :used)
  true
}

fn take_sectors(edit real: View, session: Session, count: Int, preferred: [Int]) -> List<Int>
    fails Error {
  taken = preferred.first_items(count).filter(number => take_if_free(edit real, number))
  taken + take_spares(edit real, session, count - taken.size)
}

// Takes the free sectors that cost the session least. Among equals it takes the last ones first,
// since a driver fills a volume from the start, and so is slowest to want those.
fn take_spares(edit real: View, session: Session, count: Int) -> List<Int> fails Error {
  var spares = List<Int>()
  if count == 0 { return spares }

  for cost in Cost.all {
    for zone in reverse real.layout.zones() {
      // No sector of such a zone is this cheap, so they needn't be tried one by one.
      if cost is :nothing | :a_later_move and session.has_costly_bit(zone.start) { continue }

      for run in reverse bitmap.free_runs(real, zone) {
        for number in reverse run.start..run.end {
          if session.cost_of(number) != cost { continue }

          bitmap.mark(edit real, Run.of_one(number), :used)
          spares.push(number)
          if spares.size == count { return spares }
        }
      }
    }
  }

  fail :volume_full
}
