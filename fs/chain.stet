// Sectors that are linked into a list, and lists of pairs of numbers that are stored in them.

import ../block/sectors { Sector, Write, blank, sector_size }
import ../errors { Error }
import ./view { View }

pub const link_size = 4
pub const no_link = 0

const pairs_start = link_size + 4
const pair_size = 8
const pairs_per_sector = (sector_size - pairs_start) / pair_size

pub fn next(view: View, number: Int) -> Int { view.sector(number).load_le32(0) }

pub fn set_next(edit view: View, number: Int, link: Int) {
  view.edit_sector(number).store_le32(0, u32(link))
}

// Returns the numbers of a chain's sectors, in order.
pub fn follow(view: View, first: Int) -> List<Int> fails Error {
  var numbers = List<Int>(), at = first
  while at != no_link {
    if at >= view.disk.size { fail :damaged("a chain leads off the disk") }
    if numbers.size == view.disk.size { fail :damaged("a chain goes round in a circle") }

    numbers.push(at)
    at = next(view, at)
  }

  numbers
}

pub fn sectors_for_pairs(count: Int) -> Int { count.ceil_div(pairs_per_sector) }

pub fn read_pairs(view: View, numbers: [Int]) -> List<(Int, Int)> fails Error {
  var pairs = List<(Int, Int)>()
  for number in numbers {
    bytes = view.sector(number)
    count = bytes.load_le32(link_size)
    if count > pairs_per_sector { fail :damaged("sector {number} counts too many pairs") }

    for pair in bytes[pairs_start..pairs_start + count * pair_size].chunks(pair_size) {
      pairs.push((pair.load_le32(0), pair.load_le32(4)))
    }
  }

  pairs
}

// Returns the writes that store the pairs in these sectors.
pub fn write_pairs(pairs: [(Int, Int)], numbers: [Int]) -> List<Write> {
  require numbers.size == sectors_for_pairs(pairs.size)

  List.filled_by(numbers.size, position => {
    group = pairs.chunk_up_to(position, pairs_per_sector)
    link = numbers.get(position + 1) else no_link
    Write { number: numbers[position], bytes: encode(group, link) }
  })
}

fn encode(pairs: [(Int, Int)], link: Int) -> Sector {
  var bytes = blank
  bytes.store_le32(0, u32(link))
  bytes.store_le32(link_size, u32(pairs.size))
  for position, (first, second) in pairs {
    at = pairs_start + position * pair_size
    bytes.store_le32(at, u32(first))
    bytes.store_le32(at + 4, u32(second))
  }

  bytes
}
