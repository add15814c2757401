// Chooses where committed things go on the real volume.
//
// Each goes where the session has it if it can, because the overlay can then drop its sectors. But
// a driver that's short of room, or doesn't know of the filter, may have reused the space of a file
// whose removal was never committed. That file is still on the real volume, so the newcomer is
// moved to spare sectors.

import ../block/sectors { Run, add_run, are_forward, blank, covers }
import ../errors { Error }
import ../fs/bitmap { is_in_use }
import ../fs/extents { Extents }
import ../fs/folders
import ../fs/view { View }
import ./session { Cost, Session }

// Consecutive sectors of the session's file, and where they start on the real volume, if that has
// been decided.
data Piece { source: Run, target: Int? }

// Whether every sector that was in use still is, and has the same bytes unless it's the bitmap's.
pub spec fn only_takes(before: View, after: View) -> Bool {
  after.has_base_of(before) and every number: Int {
    if is_in_use(before, number) {
      is_in_use(after, number)
        and (1 <= number < before.layout.root() or after.at(number) == before.at(number))
    }
  }
}

pub spec fn is_taken(before: View, after: View, number: Int) -> Bool {
  is_in_use(after, number) and not is_in_use(before, number)
}

spec fn Piece.targets(self, number: Int) -> Bool {
  @target is some(start) and start <= number < start + @source.end - @source.start
}

// Whether the pieces' targets are just the sectors that have been taken.
spec fn took_for(before: View, after: View, pieces: [Piece]) -> Bool {
  only_takes(before, after)
    and (every piece in pieces { piece.source.start <= piece.source.end })
    and every number: Int {
      is_taken(before, after, number) == any piece in pieces { piece.targets(number) }
    }
}

// Copies a file of the session to the real volume, and returns where it went. `previous` is the
// version that it replaces, whose sectors have already been freed.
pub fn place_file(edit real: View, session: Session, file: Extents, previous: Extents) -> Extents
    fails Error {
  claim only_takes(old real, real)
  claim if succeeds {
    result.size == file.size
      and every number: Int { result.owns(number) == is_taken(old real, real, number) }
  }

  var pieces = take_in_place(edit real, file.runs)
  if pieces.any(piece => piece.target is none) {
    pieces = retake_earlier_moves(edit real, session, pieces, previous)
  }

  var spares = take_spares(edit real, session, pieces.sum(piece => piece.homeless_count()))
  var placed = Extents { size: file.size }
  spec reserved = real
  for done, piece in pieces {
    invariant fills(old real, reserved, real)
      and are_forward(placed.runs)
      and placed.size == file.size
    invariant spares.size == pieces[done..].sum(later => later.homeless_count())
    invariant every number: Int {
      is_taken(old real, reserved, number)
        == (covers(placed.runs, number)
          or spares.has(number)
          or any later in pieces[done..] { later.targets(number) })
    }

    if piece.target is some(start) {
      add_run(edit placed.runs, Run { start, end: start + piece.source.count() })
      if start == piece.source.start {
        session.each_changed(piece.source, at => {
          invariant fills(old real, reserved, real)

          real.draft[at] = session.view.sector(at)
        })
      }
    } else {
      for source in piece.source.start..piece.source.end {
        invariant fills(old real, reserved, real)
          and are_forward(placed.runs)
          and placed.size == file.size
        invariant spares.size
          == piece.source.end - source + pieces[done + 1..].sum(later => later.homeless_count())
        invariant every number: Int {
          is_taken(old real, reserved, number)
            == (covers(placed.runs, number)
              or spares.has(number)
              or any later in pieces[done + 1..] { later.targets(number) })
        }

        spare = spares.pop() else panic("a spare was taken for each homeless sector")
        real.draft[spare] = session.view.sector(source)
        add_run(edit placed.runs, Run.of_one(spare))
      }
    }
  }

  placed.index = take_sectors(edit real, session, placed.index_needed(), preferred: file.index)
  placed
}

fn Piece.homeless_count(self) -> Int {
  if @target is none { @source.count() } else { 0 }
}

// Whether all that has happened since sectors were reserved is that some of them were written.
spec fn fills(before: View, reserved: View, after: View) -> Bool {
  only_takes(before, after)
    and every number: Int { is_in_use(after, number) == is_in_use(reserved, number) }
}

// Takes each part of the runs that's free on the real volume.
fn take_in_place(edit real: View, runs: [Run]) -> List<Piece> {
  require runs.all(run => run.start > real.layout.root())
  claim took_for(old real, real, result)

  var pieces = List<Piece>()
  for run in runs {
    var at = run.start
    while at < run.end {
      invariant took_for(old real, real, pieces) and at > real.layout.root()

      free = bitmap.first_free_run(real, Run { start: at, end: run.end })
      taken = Run { start: at, end: free.start }
      if taken.count() > 0 { pieces.push(Piece { source: taken, target: none }) }
      if free.count() > 0 {
        take_run(edit real, free)
        pieces.push(Piece { source: free, target: free.start })
      }

      at = free.end
    }
  }

  pieces
}

// Takes back each sector that an earlier commit moved and that's still right. Without this, a log
// that had to be moved would be written out in full after every sale.
fn retake_earlier_moves(
  edit real: View,
  session: Session,
  pieces: [Piece],
  previous: Extents,
) -> List<Piece> {
  claim only_takes(old real, real)
  claim if every piece in pieces { piece.source.start <= piece.source.end } {
    every piece in result { piece.source.start <= piece.source.end }
  }

  claim every number: Int {
    (any piece in result { piece.targets(number) })
      == (is_taken(old real, real, number) or any piece in pieces { piece.targets(number) })
  }

  earlier = previous.runs.flat_map(run => List.filled_by(run.count(), i => run.start + i))
  var refined = List<Piece>(), position = 0
  for done, piece in pieces {
    invariant every number: Int {
      (any each in refined { each.targets(number) })
        == (is_taken(old real, real, number) or any each in pieces[..done] { each.targets(number) })
    }

    if piece.target is not none {
      refined.push(piece)
      position += piece.source.count()
      continue
    }

    for source in piece.source.start..piece.source.end {
      invariant only_takes(old real, real)
      invariant every each in refined { each.source.start <= each.source.end or pieces.has(each) }

      var target: Int? = none
      if earlier.get(position) is some(moved)
          and real.sector(moved) == session.view.sector(source) {
        if take_if_free(edit real, moved) { target = moved }
      }

      refined.push(Piece { source: Run.of_one(source), target })
      position += 1
    }
  }

  refined
}

// Makes an empty folder on the real volume, to stand for one of the session's.
pub fn place_folder(edit real: View, session: Session, folder: Int, is_included: Bool) -> Int
    fails Error {
  claim if succeeds { took_blank(old real, real, result) }

  // The session's number can't be trusted until `sectors_of` has checked it.
  _ = folders.sectors_of(session.view, folder)
  may_take = is_included or not session.must_spare(folder)
  if may_take and take_blank(edit real, folder) {
    folder
  } else {
    take_blank_spare(edit real, session)
  }
}

// Takes a sector for a folder if it's free, and empties it.
pub fn take_blank(edit real: View, number: Int) -> Bool {
  claim if result { took_blank(old real, real, number) } else { identical(real, old real) }

  if not take_if_free(edit real, number) { return false }
  real.draft[number] = blank
  true
}

pub fn take_blank_spare(edit real: View, session: Session) -> Int fails Error {
  claim if succeeds { took_blank(old real, real, result) }

  spare = take_spares(edit real, session, 1)[0]
  real.draft[spare] = blank
  spare
}

// Whether all that has changed is that this sector was taken, and is blank.
pub spec fn took_blank(before: View, after: View, sector: Int) -> Bool {
  only_takes(before, after)
    and after.at(sector) == blank
    and every number: Int { is_taken(before, after, number) == (number == sector) }
}

// Every sector that a commit allocates is taken here.
fn take_run(edit real: View, run: Run) {
  require real.layout.root() < run.start <= run.end <= real.layout.sector_count
  proved require every number in run.start..run.end { not is_in_use(real, number) }
  claim only_takes(old real, real)
  claim every number: Int {
    is_taken(old real, real, number) == (run.start <= number < run.end)
  }

  bitmap.mark(edit real, run, :used)
}

fn take_if_free(edit real: View, number: Int) -> Bool {
  claim only_takes(old real, real)
  claim every at: Int { is_taken(old real, real, at) == (result and at == number) }
  claim result or identical(real, old real)

  if bitmap.is_used(real, number) { return false }
  take_run(edit real, Run.of_one(number))
  true
}

fn take_sectors(edit real: View, session: Session, count: Int, preferred: [Int]) -> List<Int>
    fails Error {
  require count >= 0
  claim only_takes(old real, real)
  claim if succeeds { result.size == count and took(old real, real, result) }

  var taken = List<Int>()
  for done, number in preferred.first_items(count) {
    invariant taken.size <= done and took(old real, real, taken)

    if take_if_free(edit real, number) { taken.push(number) }
  }

  taken + take_spares(edit real, session, count - taken.size)
}

spec fn took(before: View, after: View, numbers: [Int]) -> Bool {
  only_takes(before, after)
    and every number: Int { is_taken(before, after, number) == numbers.has(number) }
}

// Takes the free sectors that cost the session least. Among equals it takes the last ones first,
// since a driver fills a volume from the start, and so is slowest to want those.
fn take_spares(edit real: View, session: Session, count: Int) -> List<Int> fails Error {
  claim only_takes(old real, real)
  claim if succeeds { result.size == count and took(old real, real, result) }

  var spares = List<Int>()
  if count == 0 { return spares }

  for cost in Cost.all {
    invariant took(old real, real, spares)

    for zone in reverse real.layout.zones() {
      // No sector of such a zone is this cheap, so they needn't be tried one by one.
      if cost is :nothing | :a_later_move and session.has_costly_bit(zone.start) { continue }

      for run in reverse bitmap.free_runs(real, zone) {
        for number in reverse run.start..run.end {
          if session.cost_of(number) != cost { continue }

          if take_if_free(edit real, number) { spares.push(number) }
          if spares.size == count { return spares }
        }
      }
    }
  }

  fail :volume_full
}
