part of overlay

// The sizes of the sets add up to a count over the whole disk.
proof fn size_after_change(
  held: Patch,
  dropped: Set<Int>,
  added: Set<Int>,
  size: Int,
  stays: fn(Int) -> Bool,
) {
  require every at, _ in held { 0 <= at < size }
  require every at in dropped { held.has(at) }
  require every at in added { 0 <= at < size and not held.has(at) }
  require every at in 0..size {
    stays(at) == ((held.has(at) and not dropped.has(at)) or added.has(at))
  }

  claim range_list(0, size).count(stays) == held.size - dropped.size + added.size

  counts_each_once(held.keys(), size, at => held.has(at))
  counts_each_once(dropped.keys(), size, at => dropped.has(at))
  counts_each_once(added.keys(), size, at => added.has(at))
  prove every end in 0..=size {
    range_list(0, end).count(stays)
      == range_list(0, end).count(at => held.has(at))
        - range_list(0, end).count(at => dropped.has(at))
        + range_list(0, end).count(at => added.has(at))
  }
}

proof fn counts_each_once(numbers: [Int], size: Int, is_listed: fn(Int) -> Bool) {
  require numbers.all_distinct(at => at), every at in numbers { 0 <= at < size }
  require every at in 0..size { is_listed(at) == numbers.has(at) }
  claim range_list(0, size).count(is_listed) == numbers.size

  found = range_list(0, size).filter(is_listed)
  prove every at in numbers { range_list(0, size)[at] == at and found.has(at) }
  pigeonhole(numbers, at => at, found)
  pigeonhole(found, at => at, numbers)
}
