part of commit

proof fn folder_is_kept(before: View, after: View, folder: Int) {
  require folders.is_folder(before, folder), only_takes(before, after)
  claim chain_from(after, folder) == chain_from(before, folder)

  chain.chain_is_kept(before, after, folder, chain_from(before, folder))
}

proof fn name_is_among(before: View, after: View, some_names: [Str], names: [Str]) {
  require adds_only(before, after, some_names, Extents {}),
    every name in some_names { names.has(name) }
  claim adds_only(before, after, names, Extents {})
}

proof fn additions_join(
  first: View,
  second: View,
  third: View,
  names: [Str],
  name: Str,
  file: Extents,
) {
  require adds_only(first, second, names, Extents {}),
    adds_only(second, third, [name], file),
    names.has(name)
  claim adds_only(first, third, names, file)
}
