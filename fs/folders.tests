import ./layout { Layout }

type Number = Int where 10 <= it < 30

test "a folder agrees with a set of names, and leaves no trace of them" (toggled: List<Number>) {
  disk = List.filled(20, blank)
  var view = View { layout: Layout { sector_count: 20 }, disk }, names = Set<Text>()
  root = view.layout.root()

  // Each name is toggled an even number of times, so the folder ends up empty.
  everything = List.filled_by(20, i => Number(10 + i))
  for number in everything + toggled + everything + toggled {
    name = "file {number}"
    if find(view, root, name) is some(found) {
      expect names.swap_remove(name) and found.entry.node == :folder(number)
      remove(edit view, found)
    } else {
      expect names.add(name)
      slot = make_room(edit view, root)
      put(edit view, slot, Entry { name, node: :folder(number) })
    }

    expect entries(view, root).map(each => each.name) == names.keys().sorted()
  }

  expect view.draft.all((_, bytes) => bytes == blank)
}
