// One day at a ticket kiosk. Its sales and an approved price list survive the night, and nothing
// else does.

import frozen { Disk, Filter, Volume }

fn install() -> Disk {
  var disk = frozen.format(2048)
  disk.make_folder("app")
  disk.write_file("app/prices.csv", "adulto,90")
  disk.write_file("app/theme.ini", "color=azul")
  disk
}

fn print_folder(volume: any Volume, folder: Str) {
  for item in volume.list(folder) {
    path = "{folder}/{item.name}"
    if item.is_folder {
      // allow(may-not-terminate): the driver's folders form a tree.
      print_folder(volume, path)
    } else {
      Console.print("  {path.pad_end(28)}{volume.read_file(path).utf8_lossy().first_bytes(40)}")
    }
  }
}

fn report(title: Str, kiosk: Filter) {
  Console.print("{title}, with {kiosk.overlay_size()} sectors in the overlay:")
  print_folder(kiosk, "")
}

fn main() {
  var kiosk = Filter.start(install(), overlay_limit: 64)
  report("At opening", kiosk)

  // Nobody commits these.
  kiosk.write_file("app/theme.ini", "color=rosa")
  kiosk.make_folder("sales")
  kiosk.write_file("sales/poster.tmp", "#".repeat(5000))

  for seat in ["F12", "F13", "B04"] {
    kiosk.append_file("sales/2027-01-08.log", "{seat},90;")
    kiosk.commit("sales/2027-01-08.log")
  }

  kiosk.write_file("app/prices.csv", "adulto,95")
  kiosk.commit("app/prices.csv")
  report("At closing", kiosk)
  Console.print("Not committed: {kiosk.uncommitted("").join(", ")}")

  kiosk.restart()
  report("Next morning", kiosk)
}
