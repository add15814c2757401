// Remembers the strays, which are the paths that were committed somewhere other than where the
// session has them. Each keeps sectors in the overlay, so the commit that frees its place moves it
// there. These are only hints, since the session may have changed a path since.

import sorted { SortedMap }
import ../block/sectors { Run }
import ../fs/folders { Slot }
import ../fs/paths { Route }

// A slot of a sector, or with a position of -1, the sector itself.
pub type Place = (Int, Int)

pub fn slot_place(slot: Slot) -> Place { (slot.sector, slot.position) }

pub fn sector_place(number: Int) -> Place { (number, -1) }

// What a plan does to the places of the real volume.
pub data Moves {
  // What the old versions gave up, though a new stray may have taken it again.
  freed: List<Run> = [],
  vacated: List<Slot> = [],
  // Each place that a path couldn't have.
  missed: List<(Place, Route)> = [],
  // The paths that were left out of place to save room.
  put_off: List<Route> = [],
}

// The strays that are `due` wait for nothing but room.
pub type Strays { waiting: SortedMap<Place, Route> = SortedMap.new(), due: Set<Route> = Set() }

pub fn Strays.new() -> Strays { Strays {} }

// Returns the strays that may be able to go home along with these moves.
pub fn Strays.freed_by(self, moves: Moves) -> List<Route> {
  @due.keys() + @places_in(moves).filter_map(place => @waiting.get(place))
}

// Notes a plan that has been carried out, and that moved every stray that it could.
pub fn Strays.settle(edit self, take moves: Moves) {
  @due.clear()
  for place in @places_in(moves) { _ = @waiting.remove(place) }
  @add_new(moves)
}

// Notes a plan that has been carried out without the strays that it freed, which are now due.
pub fn Strays.put_off(edit self, take moves: Moves) {
  for place in @places_in(moves) {
    if @waiting.remove(place) is some(route) { @due.add(route) }
  }

  @add_new(moves)
}

fn Strays.add_new(edit self, take moves: Moves) {
  @due.extend(moves.put_off)
  for (place, route) in take moves.missed { _ = @waiting.put(place, route) }
}

// Returns the places that these moves give up, of those that a stray waits for.
fn Strays.places_in(self, moves: Moves) -> List<Place> {
  if @waiting.is_empty() { return [] }

  var places = moves.vacated.map(slot_place).filter(place => @waiting.has(place))
  for run in moves.freed {
    within = @waiting.iter().at_least(sector_place(run.start)).less_than(sector_place(run.end))
    places += within.map((place, _) => place)
  }

  places
}
