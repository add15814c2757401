part of chain

// The pairs that `write_pairs` stores are the ones that `follow` and `read_pairs` find.
pub proof fn pairs_read_back(view: View, writes: [Write], pairs: [(Int, Int)], numbers: [Int]) {
  require stores_pairs(writes, pairs, numbers), has_writes(view, writes)
  require 0 < numbers.size <= view.disk.size,
    every number in numbers { 0 < number < view.disk.size }
  claim is_chain(view, numbers[0], numbers) and chain_from(view, numbers[0]) == numbers
  claim every number in numbers { count_in(view.at(number)) <= 63 }
  claim listed_in(view, numbers) == pairs

  prove every i, number in numbers { view.at(number) == writes[i].bytes }

  chain_is_unique(view, numbers[0], numbers)
  prove every done in 0..=numbers.size {
    listed_in(view, numbers[..done]) == pairs[..min(63 * done, pairs.size)]
  }
}

pub proof fn chain_is_unique(view: View, first: Int, numbers: [Int]) {
  require is_chain(view, first, numbers)
  claim chain_from(view, first) == numbers

  links_lead_through(view, first, numbers, view.disk.size)
}

proof fn links_lead_through(view: View, first: Int, numbers: [Int], most: Int) {
  require is_chain(view, first, numbers), numbers.size <= most
  claim linked(view, first, most) == numbers

  if numbers.size > 0 {
    links_lead_through(view, link_in(view.at(first)), numbers[1..], most - 1)
  }
}

// A chain and its pairs depend on no sectors but its own.
pub proof fn chain_is_unchanged(before: View, after: View, first: Int, numbers: [Int]) {
  require is_chain(before, first, numbers), after.disk.size == before.disk.size
  require every number in numbers { after.at(number) == before.at(number) }
  claim is_chain(after, first, numbers) and chain_from(after, first) == numbers
  claim listed_in(after, numbers) == listed_in(before, numbers)

  chain_is_unique(after, first, numbers)
}
