test "an image holds what was written" {
  var disk = Disk.new(3)
  disk.write(1, padded("boleto"))
  expect disk.image()[512..518] == "boleto".bytes
  expect Disk.from_image(disk.image()).sectors == disk.sectors
  expect Disk.from_image(disk.image()[1..]) fails :damaged(_)
}

test "a power cut tears one write, and stops the rest" {
  var disk = Disk.new(3)
  disk.write(1, padded("older"))
  disk.cut_power_after(sector_size + 3)
  disk.write(0, padded("whole"))
  expect disk.write(1, padded("newest")) fails :power_lost
  expect disk.write(2, padded("lost")) fails :power_lost
  expect disk.sectors == [padded("whole"), padded("newer"), blank]

  disk.restore_power()
  disk.write(2, padded("back"))
  expect disk.sectors[2] == padded("back") and disk.sectors_written == 3
}

test "a cut that's set while the power is off comes after it's restored" {
  var disk = Disk.new(3)
  disk.cut_power_after(0)
  expect disk.write(0, padded("lost")) fails :power_lost
  disk.cut_power_after(sector_size)
  expect disk.write(0, padded("lost")) fails :power_lost

  disk.restore_power()
  disk.write(1, padded("whole"))
  expect disk.write(2, padded("lost")) fails :power_lost
  expect disk.sectors == [blank, padded("whole"), blank]
}
