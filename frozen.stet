// A block-level write filter for a simulated volume. It forgets everything at a restart, except the
// files that were committed.

pub module

import ./block/disk
import ./block/sectors
import ./errors
import ./filter/filter
import ./fs/volume

pub const sector_size = sectors.sector_size

pub type Disk = disk.Disk
pub type Error = errors.Error
pub type Filter = filter.Filter
pub type Item = volume.Item

// Import this by name to get the calls for files and folders, such as `write_file` and `list`.
pub trait Volume = volume.Volume

// Returns a disk that holds an empty volume of this many sectors.
pub fn format(sector_count: Int) -> Disk fails Error { volume.format(sector_count) }
