// A block-level write filter for a simulated volume. It forgets everything at a restart, except the
// files that were committed.

pub module

import ./block/disk
import ./block/sectors
import ./errors

pub const sector_size = sectors.sector_size

pub type Disk = disk.Disk
pub type Error = errors.Error
