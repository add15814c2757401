part of check

proof fn tree_is_its_parts(view: View, folder: Int, entries: [Entry]) {
  require folders.entries(view, folder) returns listed and listed == entries
  claim every number: Int {
    tree_owns(view, :folder(folder), number)
      == (chain_from(view, folder).has(number)
        or any entry in entries { tree_owns(view, entry.node, number) })
  }

  prove every number: Int {
    every depth: Depth {
      every entry in entries {
        if depth.levels >= 0 and owns_within(view, entry.node, number, depth) {
          owns_within(view, :folder(folder), number, Depth { levels: depth.levels + 1 })
            and tree_owns(view, :folder(folder), number)
        }
      }
    }
  }
}
