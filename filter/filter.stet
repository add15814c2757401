// The write filter. It stands between the driver and the disk, and is only ever given sectors. The
// time from one start to the next is a session.

import ../block/disk { Disk }
import ../block/overlay { Overlay }
import ../block/sectors { Patch, padded, sector_size }
import ../errors { Error }
import ../fs/bitmap
import ../fs/check { check_volume }
import ../fs/layout { Layout }
import ../fs/paths { Route }
import ../fs/view { View }
import ../fs/volume { Volume }
import ./changes { find_changes }
import ./commit { plan_commit }
import ./journal
import ./session { Session }

pub type Filter { layout: Layout, overlay: Overlay }

// Starts a session on a disk. The overlay holds at most `overlay_limit` sectors.
pub fn Filter.start(take disk: Disk, overlay_limit: Size) -> Filter fails Error {
  layout = Layout.of_disk(disk.sectors)
  var filter = Filter { layout, overlay: Overlay.new(disk, overlay_limit) }
  filter.restart()
  filter
}

// Forgets every change that wasn't committed, finishes any commit that a power cut interrupted, and
// checks the volume.
pub fn Filter.restart(edit self) fails Error {
  @overlay.restart()
  writes = journal.recovery_writes(@layout, @overlay.disk.sectors)
  @overlay.pass_through(writes, in_use: Set())
  check_volume(@view())
}

// Simulates a power cut once this many more bytes have reached the disk. From then until a restart,
// reads, writes and commits fail with :power_lost. Call it while the power is off to cut it again,
// during that restart or after it.
pub fn Filter.cut_power_after(edit self, bytes: Size) { @overlay.cut_power_after(bytes) }

// Makes the real volume agree with the session about one path: a file's contents, a folder without
// its contents, or the removal of either. Any folder that the path needs is created, empty.
pub fn Filter.commit(edit self, path: Str) fails Error { @commit_all([path]) }

// Commits several paths as one change. To commit a rename, give both the old path and the new.
pub fn Filter.commit_all(edit self, chosen: [Text]) fails Error {
  session = @session()
  var real = @overlay.disk.view()
  plan_commit(edit real, session, chosen.map(path => Route.parse_below_root(path)))

  writes = journal.safe_writes(real, session)
  in_use = Set.of(writes.map(write => write.number).filter(number => session.is_using(number)))
  @overlay.pass_through(writes, in_use)
}

// Returns the paths at or below this one that a restart would change, sorted. To keep all of a
// folder, pass them to `commit_all`.
pub fn Filter.uncommitted(self, path: Str) -> List<Text> fails Error {
  session = @session()
  find_changes(@overlay.disk.view(), session, Route.parse(path))
}

// The real volume, which a restart would show.
pub fn Filter.disk(self) -> read Disk { @overlay.disk }

// How many sectors the overlay holds now.
pub fn Filter.overlay_size(self) -> Size { @overlay.held.size }

pub fn Filter.sector_count(self) -> Int { @layout.sector_count }

pub fn Filter.read_sectors(self, first: Int, count: Int) -> List<u8> fails Error {
  @check_range(first, count)

  view = @view()
  var bytes = List<u8>()
  bytes.reserve_exact(count * sector_size)
  for number in first..first + count { bytes.extend(view.sector(number)) }
  bytes
}

// Writes a whole number of sectors, for a caller that has its own driver.
pub fn Filter.write_sectors(edit self, first: Int, bytes: [u8]) fails Error {
  if bytes.size % sector_size != 0 { fail :out_of_range }
  @check_range(first, bytes.size / sector_size)

  var writes = Patch()
  for i in 0..bytes.size / sector_size { writes[first + i] = padded(bytes.chunk(i, sector_size)) }
  @store(writes)
}

pub Filter is Volume {
  fn view(self) -> View { @session().view }

  fn store(edit self, writes: Patch) {
    @check_power()
    @overlay.divert(writes, @freed_by(writes))
  }
}

// Returns the sectors whose bits these writes clear, of those that the overlay would hold. One that
// was free already isn't among them, since a driver may write a file's data before its bits.
fn Filter.freed_by(self, writes: Patch) -> Set<Int> {
  var freed = Set<Int>()
  for number, bytes in writes {
    for sector in bitmap.freed_by(@layout, number, @overlay.sector(number), bytes) {
      if @overlay.held.has(sector) or writes.has(sector) { freed.add(sector) }
    }
  }

  freed
}

fn Filter.session(self) -> Session fails Error {
  @check_power()
  Session.new(@layout, @overlay)
}

fn Filter.check_power(self) fails Error {
  if not @overlay.disk.has_power() { fail :power_lost }
}

fn Filter.check_range(self, first: Int, count: Int) fails Error {
  if first < 0 or count < 0 or count > @layout.sector_count - first { fail :out_of_range }
}
