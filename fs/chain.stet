// Sectors that are linked into a list, and lists of pairs of numbers that are stored in them.

part proofs/chain

import ../block/sectors { Sector, Write, blank, sector_size }
import ../errors { Error }
import ./view { View }

pub const link_size = 4
pub const no_link = 0

const pairs_start = link_size + 4
const pair_size = 8
const pairs_per_sector = (sector_size - pairs_start) / pair_size

// What the bytes mean, as FORMAT.md describes them.
pub spec fn link_in(bytes: Sector) -> Int { bytes.load_le32(0) }

pub spec fn count_in(bytes: Sector) -> Int { bytes.load_le32(4) }

pub spec fn pairs_in(bytes: Sector) -> [(Int, Int)] {
  range_list(0, min(count_in(bytes), 63)).map(i => pair_at(bytes, i))
}

spec fn pair_at(bytes: Sector, i: Int) -> (Int, Int) {
  if 0 <= i < 63 { (bytes.load_le32(8 + 8 * i), bytes.load_le32(12 + 8 * i)) } else { (0, 0) }
}

// The sectors that the links lead through, up to this many.
pub spec fn linked(view: View, first: Int, most: Int) -> [Int] {
  decreases most

  if first == 0 or most <= 0 {
    []
  } else {
    [first] + linked(view, link_in(view.at(first)), most - 1)
  }
}

pub spec fn chain_from(view: View, first: Int) -> [Int] { linked(view, first, view.disk.size) }

// Whether these sectors are all of the chain that begins at `first`.
pub spec fn is_chain(view: View, first: Int, numbers: [Int]) -> Bool {
  numbers.size <= view.disk.size
    and (numbers.get(0) else 0) == first
    and every i, number in numbers {
      0 < number < view.disk.size and link_in(view.at(number)) == (numbers.get(i + 1) else 0)
    }
}

pub spec fn listed_in(view: View, numbers: [Int]) -> [(Int, Int)] {
  claim every pair in result { 0 <= pair.0 < 1 << 32 and 0 <= pair.1 < 1 << 32 }

  numbers.flat_map(number => pairs_in(view.at(number)))
}

// Whether these sectors hold what `write_pairs` returned.
pub spec fn has_writes(view: View, writes: [Write]) -> Bool {
  every write in writes { view.at(write.number) == write.bytes }
}

pub fn next(view: View, number: Int) -> Int { view.sector(number).load_le32(0) }

pub fn set_next(edit view: View, number: Int, link: Int) {
  claim view.has_base_of(old view) and view.at(number)[4..] == (old view).at(number)[4..]
  claim every other: Int { other == number or view.at(other) == (old view).at(other) }

  view.edit_sector(number).store_le32(0, u32(link))
}

// Makes a chain of these sectors, in this order. It writes only those whose links change.
pub fn link_all(edit view: View, numbers: [Int]) {
  claim view.has_base_of(old view) and every number: Int {
    view.at(number)[4..] == (old view).at(number)[4..]
      and (numbers.has(number) or view.at(number) == (old view).at(number))
  }

  for i, number in numbers {
    link = numbers.get(i + 1) else no_link
    if next(view, number) != link { set_next(edit view, number, link) }
  }
}

// Returns the numbers of a chain's sectors, in order.
pub fn follow(view: View, first: Int) -> List<Int> fails Error {
  require first >= 0
  claim succeeds == is_chain(view, first, chain_from(view, first))
  claim if succeeds { result == chain_from(view, first) } else { fails :damaged(_) }

  var numbers = List<Int>(), at = first
  while at != no_link {
    invariant at >= 0 and numbers.size <= view.disk.size and (numbers.get(0) else at) == first
    invariant chain_from(view, first) == numbers + linked(view, at, view.disk.size - numbers.size)
    invariant every i, number in numbers {
      0 < number < view.disk.size and link_in(view.at(number)) == (numbers.get(i + 1) else at)
    }

    if at >= view.disk.size { fail :damaged("a chain leads off the disk") }
    if numbers.size == view.disk.size { fail :damaged("a chain goes round in a circle") }

    numbers.push(at)
    at = next(view, at)
  }

  numbers
}

pub fn sectors_for_pairs(count: Int) -> Int { count.ceil_div(pairs_per_sector) }

pub fn read_pairs(view: View, numbers: [Int]) -> List<(Int, Int)> fails Error {
  claim fails == any number in numbers { count_in(view.at(number)) > 63 }
  claim if succeeds { result == listed_in(view, numbers) } else { fails :damaged(_) }

  var pairs = List<(Int, Int)>()
  for done, number in numbers {
    bytes = view.sector(number)
    count = bytes.load_le32(link_size)
    if count > pairs_per_sector { fail :damaged("sector {number} counts too many pairs") }

    for position in 0..Int(count) {
      invariant pairs == listed_in(view, numbers[..done]) + pairs_in(bytes)[..position]

      at = pairs_start + position * pair_size
      pairs.push((bytes.load_le32(at), bytes.load_le32(at + 4)))
    }
  }

  pairs
}

// Returns the writes that store the pairs in these sectors.
pub fn write_pairs(pairs: [(Int, Int)], numbers: [Int]) -> List<Write> {
  require numbers.size == sectors_for_pairs(pairs.size)
  claim stores_pairs(result, pairs, numbers)

  List.filled_by(numbers.size, position => {
    group = pairs.chunk_up_to(position, pairs_per_sector)
    link = numbers.get(position + 1) else no_link
    Write { number: numbers[position], bytes: encode(group, link) }
  })
}

pub spec fn stores_pairs(writes: [Write], pairs: [(Int, Int)], numbers: [Int]) -> Bool {
  writes.size == numbers.size
    and numbers.size == (pairs.size + 62) / 63
    and every i, write in writes {
      write.number == numbers[i]
        and link_in(write.bytes) == (numbers.get(i + 1) else 0)
        and count_in(write.bytes) <= 63
        and pairs_in(write.bytes) == pairs[63 * i..min(63 * i + 63, pairs.size)]
    }
}

fn encode(pairs: [(Int, Int)], link: Int) -> Sector {
  require pairs.size <= pairs_per_sector
  claim link_in(result) == link and count_in(result) == pairs.size and pairs_in(result) == pairs

  var bytes = blank
  bytes.store_le32(0, u32(link))
  bytes.store_le32(link_size, u32(pairs.size))
  for position, (first, second) in pairs {
    invariant every i in 0..position { pair_at(bytes, i) == pairs[i] }

    at = pairs_start + position * pair_size
    bytes.store_le32(at, u32(first))
    bytes.store_le32(at + 4, u32(second))
  }

  bytes
}
