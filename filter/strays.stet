// Remembers the strays, which are the paths that were committed somewhere other than where the
// session has them. Each keeps sectors in the overlay, so the commit that frees its place moves it
// there. These are only hints, since the session may have changed a path since.

import sorted { SortedMap }
import ../block/sectors { Run }
import ../fs/folders { Slot }
import ../fs/paths { Route }

// What a plan does to the places of the real volume. A place is a sector, or a slot in a folder's.
pub data Moves {
  // What the old versions gave up, though a new stray may have taken it again.
  freed: List<Run> = [],
  vacated: List<Slot> = [],
  // Each place that a path couldn't have.
  missed_sectors: List<(Int, Route)> = [],
  missed_slots: List<(Slot, Route)> = [],
  // The paths that were left out of place to save room.
  put_off: List<Route> = [],
}

// A stray waits for a sector or a slot, or else is `due`, and waits for nothing but room.
pub type Strays {
  by_sector: SortedMap<Int, Route> = SortedMap.new(),
  by_slot: SortedMap<Slot, Route> = SortedMap.new(),
  due: Set<Route> = Set(),
}

pub fn Strays.new() -> Strays { Strays {} }

// Returns the strays that may be able to go home along with these moves.
pub fn Strays.movable_with(self, moves: Moves) -> List<Route> { @due.keys() + @waiting_for(moves) }

// Notes a plan that has been carried out, and that moved every stray that it could.
pub fn Strays.settle(edit self, take moves: Moves) {
  @due.clear()
  @update(moves)
}

// Notes a plan that has been carried out without the strays that it freed, which are now due.
pub fn Strays.put_off(edit self, take moves: Moves) {
  @due.extend(@waiting_for(moves))
  @update(moves)
}

// Forgets the places that these moves gave up, and notes their new strays.
fn Strays.update(edit self, take moves: Moves) {
  for sector in @awaited_sectors(moves) { _ = @by_sector.remove(sector) }
  for slot in @awaited_slots(moves) { _ = @by_slot.remove(slot) }

  @due.extend(moves.put_off)
  for (sector, route) in take moves.missed_sectors { _ = @by_sector.put(sector, route) }
  for (slot, route) in take moves.missed_slots { _ = @by_slot.put(slot, route) }
}

fn Strays.waiting_for(self, moves: Moves) -> List<Route> {
  @awaited_sectors(moves).filter_map(sector => @by_sector.get(sector))
    + @awaited_slots(moves).filter_map(slot => @by_slot.get(slot))
}

// Returns the sectors that these moves give up, of those that a stray waits for.
fn Strays.awaited_sectors(self, moves: Moves) -> List<Int> {
  if @by_sector.is_empty() { return [] }

  moves.freed.flat_map(run => {
    @by_sector.iter().at_least(run.start).less_than(run.end).map((sector, _) => sector)
  })
}

// The same, for slots. A sector that's freed gives up all of its own.
fn Strays.awaited_slots(self, moves: Moves) -> List<Slot> {
  if @by_slot.is_empty() { return [] }

  var slots = moves.vacated.filter(slot => @by_slot.has(slot))
  for run in moves.freed {
    (start, end) = (Slot { sector: run.start, position: 0 }, Slot { sector: run.end, position: 0 })
    slots += @by_slot.iter().at_least(start).less_than(end).map((slot, _) => slot)
  }

  slots
}
