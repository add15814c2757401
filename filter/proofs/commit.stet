part of commit

spec fn clears_only(before: View, after: View, names: [Str], files: [Extents]) -> Bool {
  after.has_base_of(before)
    and has_other_entries_of(after, before, names, files)
    and has_other_entries_of(before, after, names, [])
}
