// The sectors that a session has changed, held in memory in front of a disk. This layer knows
// nothing of files, so its caller says which sectors are free.

part proofs/overlay

import ../errors { Error }
import ./disk { Disk }
import ./sectors { Patch, Sector, Write, after_writes, is_cut_short }

pub type Overlay { pub readonly disk: Disk, pub readonly held: Patch, pub readonly limit: Size }
  claim @held.size <= @limit
  claim every method {
    @limit == old @limit and @disk.sectors.size == old @disk.sectors.size
  }
  claim every number, bytes in @held {
    0 <= number < @disk.sectors.size and bytes != @disk.sectors[number]
  }

pub fn Overlay.new(take disk: Disk, limit: Size) -> Overlay { Overlay { disk, held: Map(), limit } }

// Returns a sector as the session sees it.
pub fn Overlay.sector(self, number: Int) -> read Sector {
  @held.get(number) else @disk.sectors[number]
}

// Takes all of the writes, and forgets the freed sectors, or else does nothing. Only the size at
// the end has to be within the limit, so a full overlay can still take a change that makes room.
pub fn Overlay.divert(edit self, writes: Patch, freed: Set<Int>) fails Error {
  claim identical(@disk, old @disk)
  claim fails == ((old self).needed_to_divert(writes, freed) > @limit)
  claim if fails { fails :overlay_full and identical(@held, old @held) }

  claim if succeeds {
    every number in freed { not @held.has(number) }
  }

  claim if succeeds {
    every number in 0..@disk.sectors.size {
      freed.has(number) or @sector(number) == (writes.get(number) else (old self).sector(number))
    }
  }

  (dropped, updated, added) = @effect_of_diverting(writes, freed)
  proof size_after_change(
    @held,
    dropped,
    added,
    @disk.sectors.size,
    at => @must_hold(writes, freed, at),
  )
  if @held.size - dropped.size + added.size > @limit { fail :overlay_full }

  drop_all(edit @held, dropped)
  hold_all(edit @held, updated, writes)
  hold_all(edit @held, added, writes)
}

// Writes to the disk itself, in order, without changing what the session sees in any sector that's
// held or in use. If the power fails, the session is over, and nothing stays held.
//
// In the same step, it can take a pending change of the session's, as `divert` would. That needs no
// room for the sectors that the disk catches up with.
pub fn Overlay.pass_through(
  edit self,
  writes: [Write],
  in_use: Set<Int>,
  pending: Patch = Map(),
  freed: Set<Int> = Set(),
) fails Error {
  claim (fails :overlay_full)
    == ((old self).needed_to_pass(writes, in_use, pending, freed) > @limit)
  claim if fails :overlay_full { identical(self, old self) }

  claim if succeeds {
    every number in 0..@disk.sectors.size {
      if freed.has(number) {
        not @held.has(number)
      } else if in_use.has(number) or (old @held).has(number) or pending.has(number) {
        @sector(number) == (pending.get(number) else (old self).sector(number))
      }
    }
  }

  claim every number, _ in @held {
    (old @held).has(number) or in_use.has(number) or pending.has(number)
  }

  // A power cut leaves the writes before it, in their order.
  claim (fails :overlay_full)
    or is_cut_short(
      old @disk.sectors,
      writes,
      @disk.sectors_written - old @disk.sectors_written,
      @disk.sectors,
    )
  claim if succeeds {
    @disk.sectors_written == old @disk.sectors_written + writes.size
      and @disk.has_power() == (old @disk).has_power()
  } else {
    fails :overlay_full or (fails :power_lost and not @disk.has_power())
  }

  (dropped, rescued) = @effect_of_passing(writes, in_use, pending, freed)
  proof size_after_change(
    @held,
    dropped,
    rescued,
    @disk.sectors.size,
    at => @must_hold_after(writes, in_use, pending, freed, at),
  )
  if @held.size - dropped.size + rescued.size > @limit { fail :overlay_full }

  drop_all(edit @held, dropped)
  rescue_all(edit @held, rescued, @disk.sectors)
  hold_all(edit @held, Set.of(pending.keys().filter(number => @held.has(number))), pending)
  @disk.write_all(writes) catch error {
    @held = Map()
    fail error
  }
}

pub fn Overlay.cut_power_after(edit self, bytes: Size) { @disk.cut_power_after(bytes) }

// Forgets all that's held, and turns the power back on.
pub fn Overlay.restart(edit self) {
  claim @held.is_empty() and @disk.sectors == old @disk.sectors

  @held = Map()
  @disk.restore_power()
}

// Returns the sectors that `divert` has to drop, those to update, and those to add.
// It's inline since a call makes writing one sector measurably slower.
inline fn Overlay.effect_of_diverting(
  self,
  writes: Patch,
  freed: Set<Int>,
) -> (Set<Int>, Set<Int>, Set<Int>) {
  var dropped = freed.filter(number => @held.has(number)), updated = Set<Int>(), added = Set<Int>()
  for number, bytes in writes {
    invariant every at: Int {
      if freed.has(at) or not writes.has(at) or _rest.has(at) {
        dropped.has(at) == (freed.has(at) and @held.has(at))
          and not updated.has(at)
          and not added.has(at)
      } else {
        0 <= at < @disk.sectors.size
          and dropped.has(at) == (@held.has(at) and writes[at] == @disk.sectors[at])
          and updated.has(at) == (@held.has(at) and writes[at] != @disk.sectors[at])
          and added.has(at) == (not @held.has(at) and writes[at] != @disk.sectors[at])
      }
    }

    if freed.has(number) { continue }

    if bytes == @disk.sectors[number] {
      if @held.has(number) { dropped.add(number) }
    } else if @held.has(number) {
      updated.add(number)
    } else {
      added.add(number)
    }
  }

  (dropped, updated, added)
}

// Returns the sectors that `pass_through` has to drop, as the disk catches up with them, and those
// to rescue, as the disk moves away from them. If one is written twice, the later write decides.
fn Overlay.effect_of_passing(
  self,
  writes: [Write],
  in_use: Set<Int>,
  pending: Patch,
  freed: Set<Int>,
) -> (Set<Int>, Set<Int>) {
  var (dropped, _, rescued) = @effect_of_diverting(pending, freed)
  for done, write in writes {
    invariant every at: Int {
      stays = @must_hold_after(writes[..done], in_use, pending, freed, at)
      dropped.has(at) == (@held.has(at) and not stays)
        and rescued.has(at) == (not @held.has(at) and stays)
    }

    number = write.number
    if freed.has(number) { continue }

    if write.bytes == (pending.get(number) else @sector(number)) {
      rescued.swap_remove(number)
      if @held.has(number) { dropped.add(number) }
    } else if @held.has(number) {
      dropped.swap_remove(number)
    } else if in_use.has(number) or pending.has(number) {
      rescued.add(number)
    }
  }

  (dropped, rescued)
}

// How many sectors would be unlike the disk's after a session's writes, apart from the freed ones.
pub spec fn Overlay.needed_to_divert(self, writes: Patch, freed: Set<Int>) -> Int {
  range_list(0, @disk.sectors.size).count(at => @must_hold(writes, freed, at))
}

spec fn Overlay.must_hold(self, writes: Patch, freed: Set<Int>, at: Int) -> Bool {
  0 <= at < @disk.sectors.size
    and not freed.has(at)
    and (writes.get(at) else @sector(at)) != @disk.sectors[at]
}

// How many of the sectors that are held, pending or in use would be unlike the disk's after writes
// to it, apart from the freed ones.
pub spec fn Overlay.needed_to_pass(
  self,
  writes: [Write],
  in_use: Set<Int>,
  pending: Patch,
  freed: Set<Int>,
) -> Int {
  range_list(0, @disk.sectors.size)
    .count(at => @must_hold_after(writes, in_use, pending, freed, at))
}

spec fn Overlay.must_hold_after(
  self,
  writes: [Write],
  in_use: Set<Int>,
  pending: Patch,
  freed: Set<Int>,
  at: Int,
) -> Bool {
  (@held.has(at) or in_use.has(at) or pending.has(at))
    and not freed.has(at)
    and @would_differ(writes, pending, at)
}

// Whether these writes would leave a sector of the disk unlike what the session is to see.
spec fn Overlay.would_differ(self, writes: [Write], pending: Patch, at: Int) -> Bool {
  0 <= at < @disk.sectors.size
    and after_writes(writes, at, @disk.sectors[at]) != (pending.get(at) else @sector(at))
}

fn drop_all(edit held: Patch, numbers: Set<Int>) {
  proved require every number in numbers { held.has(number) }
  claim held.size == old held.size - numbers.size
  claim every number: Int {
    held.get(number) == if numbers.has(number) { none } else { (old held).get(number) }
  }

  for number in numbers { held.swap_remove(number) }

  // Give the memory back when most of it has emptied.
  if numbers.size > held.size { held.shrink_to_fit() }
}

fn hold_all(edit held: Patch, numbers: Set<Int>, source: Patch) {
  claim held.size <= old held.size + numbers.size
  claim if every number in numbers { (old held).has(number) } { held.size == old held.size }
  claim every number: Int {
    held.get(number)
      == if numbers.has(number) { source.get(number) } else { (old held).get(number) }
  }

  for number in numbers { held[number] = source[number] }
}

fn rescue_all(edit held: Patch, numbers: Set<Int>, disk: [Sector]) {
  claim held.size <= old held.size + numbers.size
  claim every at: Int {
    held.get(at) == if numbers.has(at) { disk.get(at) } else { (old held).get(at) }
  }

  for number in numbers { held[number] = disk[number] }
}
