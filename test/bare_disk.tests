// The driver, on a bare disk.

import frozen { Disk, Item, Volume }

test "files and folders are written, listed and read" {
  var disk = frozen.format(100)
  disk.make_folder("ventas")
  disk.make_folder("ventas/enero")
  disk.write_file("/ventas//día.log", "uno\n")
  disk.append_file("ventas/día.log", "dos\n".repeat(200))
  disk.append_file("ventas/vacío", "")

  saved = Disk.from_image(disk.image())
  expect saved.read_file("ventas/día.log") == concat(["uno\n", "dos\n".repeat(200)])
  expect saved.list("ventas/") == [
    Item { name: "día.log", is_folder: false, size: 804 },
    Item { name: "enero", is_folder: true, size: 0 },
    Item { name: "vacío", is_folder: false, size: 0 },
  ]
}

test "a call that's refused says why, and changes nothing" {
  var disk = frozen.format(10)
  disk.make_folder("app")
  disk.write_file("app/menu", "palomitas")
  before = disk.image()

  expect disk.read_file("app/other") fails :missing("app/other")
  expect disk.write_file("other/menu", "") fails :missing("other")
  expect disk.read_file("app") fails :not_a_file("app")
  expect disk.write_file("app", "") fails :not_a_file("app")
  expect disk.write_file("app/menu/x", "") fails :not_a_folder("app/menu")
  expect disk.list("app/menu") fails :not_a_folder("app/menu")
  expect disk.make_folder("app/menu") fails :exists("app/menu")
  expect disk.write_file("app/menu", "x".repeat(6 * 512 + 1)) fails :volume_full
  expect disk.write_file(each("", "/", ".", "app/../x", "n".repeat(106)), "") fails :bad_path(_)
  expect disk.image() == before

  expect disk.write_file("app/menu", "x".repeat(6 * 512)) succeeds
}

test "a volume's size has to fit the format" {
  expect frozen.format(3).list("").is_empty()
  expect frozen.format(each(-1, 2, 1 << 32)) fails :out_of_range
}

test "removing a file or an empty folder frees its sectors" {
  var disk = frozen.format(10)
  disk.make_folder("app")
  disk.write_file("app/menu", "x".repeat(6 * 512))
  expect disk.remove("app") fails :not_empty("app")
  disk.remove("app/menu")
  disk.remove("app")
  expect disk.remove("app") fails :missing("app")
  expect disk.write_file("all", "x".repeat(7 * 512)) succeeds
}

test "a rename moves a folder with its contents, and replaces only a file" {
  var disk = frozen.format(20)
  disk.make_folder("new")
  disk.write_file("new/menu", "viejo")
  disk.write_file("download", "nuevo")
  disk.rename("new", "app")
  disk.rename("app", "/app")

  expect disk.rename("new", "other") fails :missing("new")
  expect disk.rename("app", "app/inner") fails :bad_path("app/inner")
  expect disk.rename("app", "download") fails :exists("download")
  expect disk.rename("download", "app") fails :exists("app")

  disk.rename("download", "app/menu")
  expect disk.read_file("app/menu") == "nuevo".bytes
  expect disk.list("").size == 1 and disk.list("app").size == 1
}
