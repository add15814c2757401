// Where each part of a volume lies. FORMAT.md describes them.

import ../block/sectors { Patch, Run, Sector, padded, sector_size }
import ../errors { Error }

const magic = "FROZENV1"

// What the journal's head holds from when a commit is decided until all of it has been written.
pub const commit_mark: Sector = padded("COMMIT")

pub const bitmap_start = 1
pub const bits_per_sector = sector_size * 8

// A volume needs a header, a bitmap and a root folder, and sectors' numbers are stored in 32 bits.
pub type SectorCount = Int where 3 <= it < 1 << 32

pub data Layout { sector_count: SectorCount }

// Reads the header of a disk.
pub fn Layout.of_disk(sectors: [Sector]) -> Layout fails Error {
  if sectors.is_empty() or not sectors[0].starts_with(magic) { fail :damaged("it has no header") }

  if SectorCount.of(sectors[0].load_le32(magic.size)) is some(sector_count) {
    layout = Layout { sector_count }
    if layout.disk_size() <= sectors.size { return layout }
  }

  fail :damaged("its header gives an impossible size")
}

pub fn Layout.header(self) -> Sector {
  var header = padded(magic)
  header.store_le32(magic.size, u32(@sector_count))
  header
}

pub fn Layout.bitmap_size(self) -> Int { @sector_count.ceil_div(bits_per_sector) }

// The first sector of the root folder, which follows the bitmap.
pub fn Layout.root(self) -> Int { bitmap_start + @bitmap_size() }

// The sectors that are always in use.
pub fn Layout.reserved_area(self) -> Run { Run { start: 0, end: @root() + 1 } }

// The sectors that can be allocated and freed.
pub fn Layout.data_area(self) -> Run { Run { start: @root() + 1, end: @sector_count } }

pub fn Layout.check_inside(self, writes: Patch) fails Error {
  for number, _ in writes {
    if not (0 <= number < @sector_count) { fail :out_of_range }
  }
}

// Splits the data area into zones, each of which has its bits in one sector of the bitmap.
pub fn Layout.zones(self) -> List<Run> {
  area = @data_area()
  var zones = List<Run>()
  for start in area.start - area.start % bits_per_sector..area.end by bits_per_sector {
    zones.push(Run { start: max(start, area.start), end: min(start + bits_per_sector, area.end) })
  }

  zones
}

// The journal follows the volume's last sector, where a session can't see it.
pub fn Layout.journal_head(self) -> Int { @sector_count }

// This has room to stage and list the whole bitmap and a few more sectors, so a removal or a small
// edit can be committed even if the volume is full.
pub fn Layout.journal_area(self) -> Run {
  start = @journal_head() + 1
  Run { start, end: start + 2 * @bitmap_size() + 16 }
}

// How many sectors a disk needs for this volume and its journal.
pub fn Layout.disk_size(self) -> Int { @journal_area().end }

pub fn Layout.has_unfinished_commit(self, sectors: [Sector]) -> Bool {
  sectors[@journal_head()] == commit_mark
}

// Returns the sector of the bitmap that has this sector's bit.
pub fn bitmap_sector_of(number: Int) -> Int { bitmap_start + number / bits_per_sector }
