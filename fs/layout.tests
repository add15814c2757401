import ../block/sectors { blank }

test "a header is read back, unless it's missing or the disk is cut short" {
  layout = Layout { sector_count: each(3, 4096, 4097) }
  var disk = List.filled(layout.disk_size(), blank)
  expect Layout.of_disk(disk) fails :damaged(_)
  disk[0] = layout.header()
  expect Layout.of_disk(disk) == layout
  expect Layout.of_disk(disk[..each(0, disk.size - 1)]) fails :damaged(_)
}

expect Layout { sector_count: 4096 }.root() == 2
expect Layout { sector_count: 4097 }.root() == 3

expect Layout { sector_count: 4097 }.zones() == [Run { start: 4, end: 4096 }, Run.of_one(4096)]
