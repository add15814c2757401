part of commit

proof fn folder_is_kept(before: View, after: View, folder: Int) {
  require folders.is_folder(before, folder), only_takes(before, after)
  claim chain_from(after, folder) == chain_from(before, folder)

  chain.chain_is_kept(before, after, folder, chain_from(before, folder))
}

proof fn name_is_among(before: View, after: View, some_names: [Str], names: [Str]) {
  require adds_only(before, after, some_names, Extents {}),
    every name in some_names { names.has(name) }
  claim adds_only(before, after, names, Extents {})
}

proof fn additions_join(
  first: View,
  second: View,
  third: View,
  names: [Str],
  name: Str,
  file: Extents,
) {
  require adds_only(first, second, names, Extents {}),
    adds_only(second, third, [name], file),
    names.has(name)
  claim adds_only(first, third, names, file)
}

spec fn Versions.agree(self, before: View, after: View, names: [Str]) -> Bool {
  after.has_base_of(before)
    and has_other_entries_of(after, before, names, @removed)
    and has_other_entries_of(before, after, names, @added)
}

spec fn clears_only(before: View, after: View, name: Str, file: Extents) -> Bool {
  after.has_base_of(before)
    and has_other_entries_of(after, before, [name], [file])
    and has_other_entries_of(before, after, [name], [])
}

proof fn removal_is_added(
  first: View,
  second: View,
  third: View,
  names: [Str],
  versions: Versions,
  name: Str,
  file: Extents,
) {
  require versions.agree(first, second, names),
    clears_only(second, third, name, file),
    names.has(name)
  claim Versions { ..versions, removed: versions.removed + [file] }.agree(first, third, names)
}

proof fn addition_is_added(
  first: View,
  second: View,
  third: View,
  names: [Str],
  versions: Versions,
  some_names: [Str],
  file: Extents,
) {
  require versions.agree(first, second, names),
    adds_only(second, third, some_names, file),
    every name in some_names { names.has(name) }
  claim Versions { ..versions, added: versions.added + [file] }.agree(first, third, names)
}
