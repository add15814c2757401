// Times the calls that take in a whole kept folder. The kiosk can't sell while one runs.

import frozen { Filter, Volume }

const receipt_count = 30_000

fn sale(number: Int) -> Text { "boleto {number}".pad_end(45) }

data Wrong { what: Text }

fn check(is_right: Bool, what: Str) {
  if not is_right { fail Wrong { what } }
}

fn timed(label: Str, work: fn() fails frozen.Error) {
  start = Clock.monotonic()
  work()
  elapsed = Clock.monotonic() - start
  Console.print("{label}: {elapsed.ms()} ms")
  check(elapsed < 2s, "{label} should take under two seconds")
}

fn names_in(kiosk: Filter, folder: Str) -> List<Text> { kiosk.list(folder).map(item => item.name) }

fn main() {
  var disk = frozen.format(262_144)
  for folder in ["sales", "sales/today"] { disk.make_folder(folder) }
  for number in 0..receipt_count { disk.write_file("sales/today/{number}", sale(number)) }

  var kiosk = Filter.start(disk, 64, kept: ["sales"])
  receipts = kiosk.list("sales/today")
  timed("rename", () => kiosk.rename("sales/today", "sales/jan"))
  kiosk.restart()
  check(names_in(kiosk, "sales") == ["jan"] and kiosk.list("sales/jan") == receipts, "the rename")
  for number in 0..receipt_count by 97 {
    check(kiosk.read_file("sales/jan/{number}") == sale(number).bytes, "receipt {number}")
  }

  timed("remove_tree", () => kiosk.remove_tree("sales/jan"))
  kiosk.restart()
  check(kiosk.list("sales").is_empty(), "the removal")
}
