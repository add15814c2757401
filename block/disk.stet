// The simulated disk: what survives a restart. It can lose power in the middle of a write.

import ../errors { Error }
import ./sectors { Sector, Write, after_writes, blank, is_cut_short, padded, sector_size }

pub type Disk {
  pub readonly sectors: List<Sector>,
  pub readonly sectors_written: Int = 0,
  power: Power = :steady,
}

// A failing supply lasts for that many more bytes. One that's off may be due to fail again, that
// many bytes after it's restored.
type Power = steady | failing(Size) | off(Size?)

pub fn Disk.new(sector_count: Size) -> Disk { Disk { sectors: List.filled(sector_count, blank) } }

// Loads what `image` returned.
pub fn Disk.from_image(image: [u8]) -> Disk fails Error {
  if image.size % sector_size != 0 { fail :damaged("its image ends in the middle of a sector") }

  Disk { sectors: image.chunks(sector_size).map(padded) }
}

// Returns all of the disk's bytes, to save in a file.
pub fn Disk.image(self) -> List<u8> {
  var image = List<u8>()
  image.reserve_exact(@sectors.size * sector_size)
  for sector in @sectors { image.extend(sector) }
  image
}

pub fn Disk.has_power(self) -> Bool { @power is not :off(_) }

// Lets this many more bytes be written. The write that goes past them is torn: the start of its
// sector is new and the rest is old. It fails, as does every write until the power is restored.
// If the power is off already, the bytes are counted from when it's restored.
pub fn Disk.cut_power_after(edit self, bytes: Size) {
  @power = if @has_power() { :failing(bytes) } else { :off(bytes) }
}

pub fn Disk.restore_power(edit self) {
  @power = if @power is :off(some(bytes)) { :failing(bytes) } else { :steady }
}

pub fn Disk.write(edit self, number: Int, bytes: Sector) fails Error {
  require 0 <= number < @sectors.size
  claim @sectors.size == old @sectors.size
  claim if succeeds { @sectors[number] == bytes } else { fails :power_lost }
  claim @sectors_written == old @sectors_written + Int(succeeds) and @has_power() == succeeds
  claim if succeeds { (old self).has_power() }
  claim every other in 0..@sectors.size {
    other == number or @sectors[other] == old @sectors[other]
  }

  match @power {
    :steady => {}
    :failing(left) if left >= sector_size => @power = :failing(left - sector_size)
    :failing(left) => {
      @sectors[number][..left].copy_from(bytes[..left])
      @power = :off(none)
      fail :power_lost
    }
    :off(_) => fail :power_lost
  }

  @sectors[number] = bytes
  @sectors_written += 1
}

internal fn Disk.write_all(edit self, writes: [Write]) fails Error {
  claim is_cut_short(old @sectors, writes, @sectors_written - old @sectors_written, @sectors)
  claim if succeeds {
    @sectors_written == old @sectors_written + writes.size
      and @has_power() == (old self).has_power()
  } else {
    fails :power_lost and not @has_power()
  }

  for write in writes { @write(write.number, write.bytes) }
}
