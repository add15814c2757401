# frozen

A block-level write filter for a simulated volume. Writes go to a limited overlay of changed sectors in memory, and a restart forgets them, except for the files that you commit. A commit passes through one file's data, its folder entry and its allocation bits, and leaves behind the other changes in the same sectors.

Add it to your project with `stet add PATH cinema/frozen`.

```stet
import cinema/frozen { Filter, Volume }  // Volume brings the calls for files.

fn main() {
  var disk = frozen.format(2048)  // A sector has 512 bytes.
  disk.write_file("theme.ini", "azul")

  var kiosk = Filter.start(disk, overlay_limit: 64)
  kiosk.write_file("theme.ini", "rosa")
  kiosk.make_folder("sales")
  kiosk.write_file("sales/junk.tmp", "junk")
  kiosk.append_file("sales/today.log", "F12,90\n")
  kiosk.commit("sales/today.log")

  kiosk.restart()
  Console.print(kiosk.read_file("theme.ini").utf8_lossy())  // azul
  for item in kiosk.list("sales") { Console.print(item.name) }  // today.log
}
```

demo/main.stet shows a whole day: `stet build demo/main.stet -o tmp/demo && tmp/demo`.

## Calls
| On a `Filter` | What it does |
|-|-|
| `Filter.start(disk, overlay_limit)` | Takes over a disk, checks it and starts a session. The limit is in sectors |
| `commit(path)` | Keeps a file, a folder without its contents, or the removal of either |
| `commit_all(paths)` | Keeps all of them or none. For a rename, give the old path and the new |
| `uncommitted(path)` | Lists what a restart would change at or below a path. `commit_all` of that list keeps a whole folder |
| `restart()` | Forgets the rest |
| `read_sectors(first, count)`, `write_sectors(first, bytes)` | The block interface, for a driver of your own. FORMAT.md describes the bytes |
| `overlay_size()`, `sector_count()`, `disk()` | The sectors held, the volume's size, and the real volume |
| `cut_power_after(bytes)` | Simulates a power cut in a later commit. If the power is off already, it can cut the next restart short |

A `Filter` and a bare `Disk` both have `read_file`, `write_file`, `append_file`, `make_folder`, `remove`, `rename` and `list`. To keep a volume between runs of your program, save `kiosk.disk().image()` and load it with `Disk.from_image`. Calls fail with an `Error` (errors.stet), such as `:overlay_full` or `:volume_full`. A write or a commit that's refused changes nothing.

## What's proved, and what's tested
Proved of the overlay (block/overlay.stet), for calls that return:
- It never holds more sectors than its limit, or a sector that's the same as the disk's.
- A session's write leaves the disk alone. If it's accepted, the sectors that it frees are dropped, and every other sector reads as it was last written. If it's refused, nothing changes.
- A commit that succeeds makes exactly its planned writes to the disk, and doesn't change what the session reads from any sector that's in use. One that the overlay has no room for changes nothing.

Working out from the bitmap which sectors are freed or in use is only tested, apart from a proof that marking bits in a word leaves its other bits alone.

All that's about files is only tested: that a restart shows the original files plus the committed changes, that neighbors and a parent's other contents stay behind, and that a power cut leaves all of a commit or none. The tests compare random days with a plain model, audit the raw bytes after each step, cut the power at each write of a commit, and commit from corrupted sessions. Each start checks the real volume for damage, and some indexes and sums are checked at run time.

## Speed and memory
bench/main.stet uses a volume of 1 GiB. On one core, appending a sale and committing it took about 5 µs, writing one sector 0.5 µs, and committing 200 MiB under a second. A folder is searched from its start, so committing a file in one of 10,000 took 0.5 ms.

The limit covers what's held between calls. While a commit runs, it also needs up to about three times the size of what it changes. For a large update, append and commit it in pieces under a temporary name, and then rename it and commit both names.

## Layout
block/ has the disk and the overlay, fs/ has the file system, and filter/ has the filter, its commits and their journal.
