test "an entry reads back as it was written" (size: Size, start: u32, end: u32, more: u32) {
  entry = Entry {
    name: each("a", "función de año nuevo.csv", "n".repeat(max_name_size)),
    node: each(Node.folder(start), :file(Location { size, first: Run { start, end }, more })),
  }

  bytes = entry.encode()
  expect Entry.decode(bytes) == entry
  expect has_name(bytes, entry.name) and not has_name(bytes, entry.name[..entry.name.size - 1])
}

test "an entry with a bad kind, size or name is refused" {
  var bytes = Entry { name: "a", node: :file(Location {}) }.encode()
  bytes[each(0, size_at + 7, name_size_at, name_at)] = 255
  expect Entry.decode(bytes) fails :damaged(_)
}
