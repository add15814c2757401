// What a commit needs to know of the running session.

import ../block/overlay { Overlay }
import ../block/sectors { Patch, Run, blank }
import ../fs/bitmap
import ../fs/chain { link_size }
import ../fs/layout { Layout, bitmap_sector_of }
import ../fs/view { View }

pub type Session { pub readonly view: View, pub readonly aim: Aim, overlay: read Overlay }

// What a commit chooses its places for.
pub type Aim =
  // To hold little for the rest of the session, even if that takes a few sectors now.
  | staying_small
  // To get this commit in, when there's no room for that.
  | fitting_now
  // To get a kept call past a full overlay, even if that takes more of the volume.
  | sparing_overlay

// What it costs to allocate and overwrite a sector that's free on the real volume, cheapest first.
pub type Cost =
  | nothing
  // The session has a changed file there, which would have to be moved if it were committed.
  | a_later_move
  // Room is short, and the overlay would have to rescue a sector of the bitmap.
  | rescuing_bits
  // The session still reads the sector from the disk, so the overlay would have to rescue it.
  | rescuing_data

// A kept call's writes are pending while its commit is planned, since they may not fit in the
// overlay. The commit sees the session as if they were there.
pub fn Session.new(
  layout: Layout,
  overlay: Overlay,
  aim: Aim = :staying_small,
  take pending: Patch = Map(),
) -> Session {
  view = View { layout, disk: overlay.disk.sectors, overlay: overlay.held, draft: pending }
  Session { view, aim, overlay }
}

// A commit may ask this of every sector of a long log, and mostly nothing is pending.
inline fn Session.has_changed(self, number: Int) -> Bool {
  if not @view.draft.is_empty() and @view.draft.get(number) is some(bytes) {
    return bytes != @view.disk[number]
  }

  @overlay.held.has(number)
}

// Whether the session cares what this sector holds.
pub fn Session.is_using(self, number: Int) -> Bool { bitmap.is_used(@view, number) }

pub fn Session.reads_from_disk(self, number: Int) -> Bool {
  @is_using(number) and not @has_changed(number)
}

// Whether setting this sector's bit on the real volume would take room that the overlay may lack.
pub fn Session.has_costly_bit(self, number: Int) -> Bool {
  @aim is :fitting_now | :sparing_overlay and not @has_changed(bitmap_sector_of(number))
}

// Whether a new parent folder should do without this sector of the session's, for its entry or as
// its first. An uncommitted sector isn't held if a free one of the disk happens to have its bytes,
// and then a version without the other entries would need room.
pub fn Session.must_spare(self, number: Int) -> Bool {
  @aim is :sparing_overlay and not @overlay.held.has(number) and @view.disk[number] != blank
}

// Returns the sectors in which a kept call changes just the link, and which aren't held.
pub fn Session.relinked(self) -> List<Int> {
  @view.draft.keys().filter(number => {
    not @overlay.held.has(number)
      and @view.draft[number][link_size..] == @view.disk[number][link_size..]
  })
}

pub fn Session.cost_of(self, number: Int) -> Cost {
  if @reads_from_disk(number) {
    :rescuing_data
  } else if @has_costly_bit(number) {
    :rescuing_bits
  } else if @is_using(number) {
    :a_later_move
  } else {
    :nothing
  }
}

// Whether a sector that a folder has on both sides is followed by a different such sector on each.
// The session may have freed it, and then taken it back for another place in the chain.
pub fn Session.is_out_of_order(self, real: View, sector: Int) -> Bool {
  @aim is :staying_small and next_shared(real, @view, sector) != next_shared(@view, real, sector)
}

fn next_shared(view: View, other: View, sector: Int) -> Int {
  var at = chain.next(view, sector)
  while at != chain.no_link and not bitmap.is_used(other, at) { at = chain.next(view, at) }
  at
}

// Visits the sectors of a run that differ from the disk's. It searches the run or the overlay,
// whichever is smaller, so a long log with a short new tail is quick to commit.
pub fn Session.each_changed(self, run: Run, visit: fn(Int)) {
  if run.count() <= @overlay.held.size + @view.draft.size {
    for number in run.start..run.end {
      if @has_changed(number) { visit(number) }
    }
  } else {
    for number, _ in @overlay.held {
      if run.start <= number < run.end and not @view.draft.has(number) { visit(number) }
    }

    for number, _ in @view.draft {
      if run.start <= number < run.end and @has_changed(number) { visit(number) }
    }
  }
}
