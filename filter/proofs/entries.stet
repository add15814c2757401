part of entries

// Whether a folder that had the sectors `numbers`, and now has `owned`, has only gained entries
// with these names.
spec fn has_grown(
  before: View,
  after: View,
  names: [Str],
  numbers: [Int],
  owned: Set<Int>,
) -> Bool {
  adds_only(before, after, names, [])
    and overwrites_only(before, after, numbers)
    and (every number in numbers { owned.has(number) })
    and every number in owned {
      number >= before.layout.root()
        and is_in_use(after, number)
        and (numbers.has(number) or not is_in_use(before, number))
    }
}

proof fn growths_join(
  first: View,
  second: View,
  third: View,
  names: [Str],
  some_names: [Str],
  numbers: [Int],
  had: Set<Int>,
  owned: Set<Int>,
) {
  require has_grown(first, second, names, numbers, had),
    has_grown(second, third, some_names, had.keys(), owned),
    every name in some_names { names.has(name) }
  claim has_grown(first, third, names, numbers, owned)

  additions_join(first, second, third, names, [], some_names, [])
}

proof fn relinking_follows(
  first: View,
  second: View,
  third: View,
  names: [Str],
  numbers: [Int],
  owned: Set<Int>,
  relinked: [Int],
) {
  require has_grown(first, second, names, numbers, owned),
    only_relinks(second, third, relinked),
    every number in relinked { owned.has(number) }
  claim adds_only(first, third, names, []) and overwrites_only(first, third, numbers)
}
