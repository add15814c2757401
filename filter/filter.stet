// The write filter. It stands between the driver and the disk, and is given changes only as
// sectors. The time from one start to the next is a session. This file has the session's sectors,
// commits.stet has the calls that commit, and tries.stet chooses their plans.

part commits, tries

import ../block/disk { Disk }
import ../block/overlay { Overlay }
import ../block/sectors { Patch, padded, sector_size }
import ../errors { Error }
import ../fs/bitmap { is_in_use }
import ../fs/check { check_volume }
import ../fs/kept { Keeping, KeptPaths }
import ../fs/layout { Layout }
import ../fs/paths { Route, is_in_tree }
import ../fs/view { View }
import ../fs/volume { Call, Freed, Volume }
import ./changes { Comparison, find_changes, unchanged_among }
import ./plan as commit { plan_commit }
import ./journal { has_recovered, is_decided, is_recoverable, restarts_as }
import ./session { Aim, Session }
import ./strays { Moves, Strays }

pub type Filter {
  layout: Layout,
  overlay: Overlay,
  kept: KeptPaths,
  strays: Strays = Strays.new(),
  driver_note: Freed? = none,
}
  claim @layout.disk_size() <= @overlay.disk.sectors.size
  claim is_recoverable(@real())
  claim if @has_power() { not is_decided(@real()) }
  // A session has no way into the journal.
  claim every number, _ in @overlay.held { number < @layout.sector_count }
  // Nothing that a session does reaches the disk, except a commit or a kept call.
  claim every pub method except [commit, commit_all, commit_tree, restart, store_call] {
    @overlay.disk.sectors == old @overlay.disk.sectors
  }
  claim every pub method { @kept == old @kept }

// The real volume, and the one that the session sees.
spec fn Filter.real(self) -> View { View { layout: @layout, disk: @overlay.disk.sectors } }

spec fn Filter.seen(self) -> View { View { ..@real(), overlay: @overlay.held } }

spec fn Filter.seen_with(self, writes: Patch) -> View { View { ..@seen(), draft: writes } }

pub spec fn Filter.keeps_nothing(self) -> Bool { @kept.routes.is_empty() }

spec fn Filter.is_inside(self, writes: Patch) -> Bool {
  every number, _ in writes { 0 <= number < @layout.sector_count }
}

// Starts a session on a disk. The overlay holds at most `overlay_limit` sectors. A call for files
// that names a `kept` path, or one below it, commits that path as it changes it.
pub fn Filter.start(take disk: Disk, overlay_limit: Size, kept: [Text] = []) -> Filter fails Error {
  claim if succeeds {
    result.overlay.limit == overlay_limit and result.overlay.held.is_empty() and result.has_power()
  }

  claim if succeeds {
    has_recovered(View { layout: result.layout, disk: (old disk).sectors }, result.real())
  }

  claim if succeeds {
    KeptPaths.parse(kept) returns parsed and result.kept == parsed
  }

  kept_paths = KeptPaths.parse(kept)
  layout = Layout.of_disk(disk.sectors)
  var overlay = Overlay.new(disk, overlay_limit)
  recover(layout, edit overlay)
  check_volume(View { layout, disk: overlay.disk.sectors })
  Filter { layout, overlay, kept: kept_paths }
}

// Forgets every change that wasn't committed, finishes any commit that a power cut interrupted, and
// checks the volume.
pub fn Filter.restart(edit self) fails Error {
  claim @overlay.held.is_empty() and has_recovered((old self).real(), @real())
  claim if succeeds { @has_power() }

  @strays = Strays.new()
  @driver_note = none
  recover(@layout, edit @overlay)
  check_volume(@view())
}

fn recover(layout: Layout, edit overlay: Overlay) fails Error {
  spec before = View { layout, disk: (old overlay).disk.sectors }

  require layout.disk_size() <= overlay.disk.sectors.size
  claim overlay.held.is_empty() and overlay.limit == old overlay.limit
  claim overlay.disk.sectors.size == old overlay.disk.sectors.size
  claim has_recovered(before, View { layout, disk: overlay.disk.sectors })
  claim if succeeds {
    overlay.disk.has_power() and not is_decided(View { layout, disk: overlay.disk.sectors })
  }

  claim if fails and is_recoverable(before) { fails :power_lost and not overlay.disk.has_power() }

  overlay.restart()
  writes = journal.recovery_writes(layout, overlay.disk.sectors)
  overlay.pass_through(writes, in_use: Set())
}

// Simulates a power cut once this many more bytes have reached the disk. From then until a restart,
// reads, writes and commits fail with :power_lost. Call it while the power is off to cut it again,
// during that restart or after it. A restart with the power on calls the cut off.
pub fn Filter.cut_power_after(edit self, bytes: Size) { @overlay.cut_power_after(bytes) }

// The real volume, which a restart would show.
pub fn Filter.disk(self) -> read Disk { @overlay.disk }

// How many sectors the overlay holds now.
pub fn Filter.overlay_size(self) -> Size { @overlay.held.size }

pub fn Filter.sector_count(self) -> Int { @layout.sector_count }

pub fn Filter.read_sectors(self, first: Int, count: Int) -> List<u8> fails Error {
  claim succeeds == (@has_power() and 0 <= first <= first + count <= @layout.sector_count)
  claim if succeeds { holds_sectors(result, @seen(), first, count) }

  @check_range(first, count)

  view = @view()
  var bytes = List<u8>()
  bytes.reserve_exact(count * sector_size)
  for number in first..first + count { bytes.extend(view.sector(number)) }

  bytes
}

spec fn holds_sectors(bytes: [u8], view: View, first: Int, count: Int) -> Bool {
  bytes.size == count * 512
    and every at, byte in bytes { byte == view.at(first + at / 512)[at % 512] }
}

// Writes a whole number of sectors, for a caller that has its own driver.
pub fn Filter.write_sectors(edit self, first: Int, bytes: [u8]) fails Error {
  claim if fails { identical(self, old self) }
  claim if succeeds {
    every number in 0..@layout.sector_count {
      if is_in_use((old self).seen(), number) and not is_in_use(@seen(), number) {
        not @overlay.held.has(number)
      } else if first <= number < first + bytes.size / 512 {
        @seen().at(number) == sector_of(bytes, number - first)
      } else {
        @seen().at(number) == (old self).seen().at(number)
      }
    }
  }

  if bytes.size % sector_size != 0 { fail :out_of_range }
  @check_range(first, bytes.size / sector_size)

  var writes = Patch()
  for i in 0..bytes.size / sector_size {
    invariant every number: Int { writes.has(number) == (first <= number < first + i) }
    invariant every number, sector in writes { sector == sector_of(bytes, number - first) }

    writes[first + i] = padded(bytes.chunk(i, sector_size))
  }

  @store(writes)
}

spec fn sector_of(bytes: [u8], index: Int) -> [u8] {
  bytes.slice(index * 512, index * 512 + 512) else []
}

pub Filter is Volume {
  fn view(self) -> View { @session().view }

  fn store(edit self, writes: Patch) { @divert(writes) }

  fn store_call(edit self, writes: Patch, call: Call) {
    // A call that names no kept path is an ordinary write.
    claim if not any route in call.routes { (old @kept).keeps(route) } {
      identical(@overlay.disk, old @overlay.disk) and succeeds == (old self).can_divert(writes)
    } else if succeeds {
      any Filter.write_through(left) returned _ { identical(left, self) }
    }

    claim if fails and @has_power() { identical(self, old self) }
    claim if succeeds { sees_the_same((old self).seen_with(writes), @seen()) }

    // It commits nothing outside the kept paths that it names.
    claim before Filter.commit_for(_, chosen) {
      every each in chosen {
        any route in call.routes {
          (old @kept).keeps(route) and is_in_tree(each.path, route.path)
        }
      }
    }

    routes = call.routes.filter(route => @kept.keeping(route) is :kept)
    if routes.is_empty() {
      @divert(writes)
    } else {
      @write_through(writes, Call { ..call, routes })
    }
  }

  fn keeping(self, route: Route) -> Keeping { @kept.keeping(route) }

  fn last_freed(self) -> read Freed? { @driver_note }

  fn set_last_freed(edit self, take freed: Freed?) { @driver_note = freed }
}

// Every write of a session that isn't kept comes through here.
fn Filter.divert(edit self, writes: Patch) fails Error {
  claim identical(@overlay.disk, old @overlay.disk)
  claim succeeds == (old self).can_divert(writes)
  claim if fails { identical(self, old self) }

  // A sector that the writes free is dropped, and any other reads as it was last written.
  claim if succeeds {
    every number in 0..@layout.sector_count {
      if (old self).is_freed(writes, number) {
        not @overlay.held.has(number)
      } else {
        @seen().at(number) == (writes.get(number) else (old self).seen().at(number))
      }
    }
  }

  @check_power()
  @layout.check_inside(writes)
  freed = @sectors_freed_by(writes)
  @overlay.divert(writes, freed)
}

spec fn Filter.can_divert(self, writes: Patch) -> Bool {
  @has_power() and @is_inside(writes) and @needed_for(writes) <= @overlay.limit
}

spec fn Filter.is_freed(self, writes: Patch, number: Int) -> Bool {
  is_in_use(@seen(), number) and not is_in_use(View { ..@seen(), draft: writes }, number)
}

// How many sectors would be unlike the disk's after these writes, apart from those that they free.
spec fn Filter.needed_for(self, writes: Patch) -> Int {
  after = View { ..@seen(), draft: writes }
  range_list(0, @real().disk.size)
    .count(at => not @is_freed(writes, at) and after.at(at) != @real().at(at))
}

// Returns the sectors whose bits these writes clear, of those that the overlay would hold. One that
// was free already isn't among them, since a driver may write a file's data before its bits.
// It's inline since a call makes writing one sector measurably slower.
inline fn Filter.sectors_freed_by(self, writes: Patch) -> Set<Int> {
  claim every at: Int {
    result.has(at) == (@is_freed(writes, at) and (@overlay.held.has(at) or writes.has(at)))
  }

  var freed = Set<Int>()
  for number, bytes in writes {
    invariant every at: Int {
      freed.has(at)
        == (@is_freed(writes, at)
          and (@overlay.held.has(at) or writes.has(at))
          and not _rest.has(1 + at / 4096))
    }

    cleared = bitmap.freed_by(@layout, number, @overlay.sector(number), bytes)
    prove every at: Int {
      cleared.has(at) == (@is_freed(writes, at) and number == 1 + at / 4096)
    }

    spec earlier = freed
    for done, sector in cleared {
      invariant every at: Int {
        freed.has(at)
          == (earlier.has(at)
            or (cleared[..done].has(at) and (@overlay.held.has(at) or writes.has(at))))
      }

      if @overlay.held.has(sector) or writes.has(sector) { freed.add(sector) }
    }
  }

  freed
}

fn Filter.real_view(self) -> View { View { layout: @layout, disk: @overlay.disk.sectors } }

fn Filter.has_power(self) -> Bool { @overlay.disk.has_power() }

fn Filter.session(self) -> Session fails Error {
  @check_power()
  Session.new(@layout, @overlay)
}

fn Filter.check_power(self) fails Error {
  if not @has_power() { fail :power_lost }
}

fn Filter.check_range(self, first: Int, count: Int) fails Error {
  if first < 0 or count < 0 or count > @layout.sector_count - first { fail :out_of_range }
}
