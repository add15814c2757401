import ./entry { Entry }
import ./extents { Location }
import ./volume { Volume }

type Harm = shared_sector | freed_sector | repeated_name | folder_in_itself

test "a sound volume passes, and a damaged one doesn't" {
  var disk = volume.format(20)
  disk.make_folder("app")
  disk.write_file("menu", "palomitas")
  var view = disk.view()
  _ = bitmap.allocate_one(edit view)
  expect check_volume(view) succeeds

  root = view.layout.root()
  :file(menu) = (try folders.find(view, root, "menu")).entry.node else panic("menu is a file")
  slot = folders.make_room(edit view, root)
  match each(Harm.all) {
    :shared_sector => folders.put(edit view, slot, Entry { name: "twin", node: :file(menu) })
    :freed_sector => bitmap.mark(edit view, menu.first, :free)
    :repeated_name => folders.put(edit view, slot, Entry { name: "app", node: :file(Location {}) })
    :folder_in_itself => folders.put(edit view, slot, Entry { name: "up", node: :folder(root) })
  }

  expect check_volume(view) fails :damaged(_)
}
