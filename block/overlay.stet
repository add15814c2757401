// The sectors that a session has changed, held in memory in front of a disk. This layer knows
// nothing of files, so its caller says which sectors are free.

import ../errors { Error }
import ./disk { Disk }
import ./sectors { Patch, Sector, Write }

pub type Overlay { pub readonly disk: Disk, pub readonly held: Patch, pub readonly limit: Size }

pub fn Overlay.new(take disk: Disk, limit: Size) -> Overlay { Overlay { disk, held: Map(), limit } }

// Returns a sector as the session sees it.
pub fn Overlay.sector(self, number: Int) -> read Sector {
  @held.get(number) else @disk.sectors[number]
}

// Takes all of the writes, and forgets the freed sectors, or else does nothing. Only the size at
// the end has to be within the limit, so a full overlay can still take a change that makes room.
pub fn Overlay.divert(edit self, writes: Patch, freed: Set<Int>) fails Error {
  var dropped = freed.filter(number => @held.has(number)), changed = List<Int>(), added = 0
  for number, bytes in writes {
    if freed.has(number) { continue }

    if bytes != @disk.sectors[number] {
      changed.push(number)
      if not @held.has(number) { added += 1 }
    } else if @held.has(number) {
      dropped.add(number)
    }
  }

  if @held.size - dropped.size + added > @limit { fail :overlay_full }

  for number in dropped { @held.swap_remove(number) }
  for number in changed { @held[number] = writes[number] }
}

// Writes to the disk itself, in order, without changing what the session sees in any sector that's
// held or in use. If the power fails, the session is over, and nothing stays held.
pub fn Overlay.pass_through(edit self, writes: [Write], in_use: Set<Int>) fails Error {
  // A sector is dropped if the disk catches up with it, and rescued if the disk moves away from it.
  // If it's written twice, the later write decides.
  var dropped = Set<Int>(), rescued = Patch()
  for write in writes {
    number = write.number
    if write.bytes == @sector(number) {
      rescued.swap_remove(number)
      if @held.has(number) { dropped.add(number) }
    } else if @held.has(number) {
      dropped.swap_remove(number)
    } else if in_use.has(number) {
      rescued[number] = @disk.sectors[number]
    }
  }

  if @held.size - dropped.size + rescued.size > @limit { fail :overlay_full }

  for number in dropped { @held.swap_remove(number) }
  for number, bytes in rescued { @held[number] = bytes }
  for write in writes {
    @disk.write(write.number, write.bytes) catch error {
      @held.clear()
      fail error
    }
  }
}

pub fn Overlay.cut_power_after(edit self, bytes: Size) { @disk.cut_power_after(bytes) }

// Forgets all that's held, and turns the power back on.
pub fn Overlay.restart(edit self) {
  @held = Map()
  @disk.restore_power()
}
