// Times the filter on a volume of 1 GiB, with an overlay of 256 MiB.

import frozen { Filter, Volume, sector_size }
import random

const mebibyte = 1 << 20

fn timed<E>(edit kiosk: Filter, label: Str, work: fn(edit Filter) fails E) fails E {
  start = Clock.monotonic()
  work(edit kiosk)
  elapsed = "{(Clock.monotonic() - start).ms()} ms"
  Console.print("{label.pad_end(48)}{elapsed.pad_start(9)}, {kiosk.overlay_size()} sectors held")
}

fn sale(ticket: Int) -> Text { "boleto {ticket.zero_pad(8)}, sala 4, asiento F12, $90.00\n" }

fn sell(edit kiosk: Filter, log: Str, count: Int) {
  for ticket in 0..count {
    kiosk.append_file(log, sale(ticket))
    kiosk.commit(log)
  }
}

fn main() {
  var rng = random.new(1), disk = frozen.format(1024 * mebibyte / sector_size)
  disk.write_file("films", rng.bytes(400 * mebibyte))
  var filter = Filter.start(disk, 256 * mebibyte / sector_size, kept: ["kept log", "update"])
  (first, second) = (rng.bytes(200 * mebibyte), rng.bytes(200 * mebibyte))

  timed(
    edit filter,
    "100,000 sales, each committed",
    (edit kiosk) => sell(edit kiosk, "log", 100_000),
  )
  timed(edit filter, "100,000 kept sales", (edit kiosk) => {
    for ticket in 0..100_000 { kiosk.append_file("kept log", sale(ticket)) }
  })

  timed(
    edit filter,
    "write a kept file of 200 MiB",
    (edit kiosk) => kiosk.write_file("update", second),
  )
  timed(edit filter, "remove it", (edit kiosk) => kiosk.remove("update"))
  timed(edit filter, "write a new file of 200 MiB", (edit kiosk) => kiosk.write_file("app", first))
  timed(edit filter, "read it", (edit kiosk) => {
    if kiosk.read_file("app") != first { panic("the file changed") }
  })

  timed(edit filter, "10,000 more sales beside it", (edit kiosk) => sell(edit kiosk, "log", 10_000))
  timed(edit filter, "commit it", (edit kiosk) => kiosk.commit("app"))
  timed(edit filter, "rewrite it", (edit kiosk) => kiosk.write_file("app", second))
  timed(edit filter, "commit that, through the journal", (edit kiosk) => kiosk.commit("app"))
  timed(edit filter, "10,000 sales after an uncommitted removal", (edit kiosk) => {
    kiosk.remove("films")
    sell(edit kiosk, "later log", 10_000)
  })

  timed(edit filter, "create 10,000 files in one folder", (edit kiosk) => {
    kiosk.make_folder("posters")
    for i in 0..10_000 { kiosk.write_file("posters/{i}", first.chunk(i, 2000)) }
  })

  timed(edit filter, "commit them all", (edit kiosk) => kiosk.commit_tree("posters"))
  timed(edit filter, "swap in 100, committing the folder each time", (edit kiosk) => {
    for i in 0..100 {
      kiosk.write_file("download", first.chunk(i, 2000))
      kiosk.rename("download", "posters/{i}")
      kiosk.commit_tree("posters")
    }
  })

  timed(edit filter, "remove that folder", (edit kiosk) => kiosk.remove_tree("posters"))
  timed(edit filter, "commit its removal", (edit kiosk) => kiosk.commit_tree("posters"))
  timed(edit filter, "restart", (edit kiosk) => kiosk.restart())
  timed(edit filter, "1,000,000 writes of one sector", (edit kiosk) => {
    for i in 0..1_000_000 {
      kiosk.write_sectors(1000 + rng.below(100_000), first.chunk(i % 1000, sector_size))
    }
  })
}
