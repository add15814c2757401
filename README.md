# frozen

A block-level write filter for a simulated volume. Writes go to a limited overlay of changed sectors in memory, and a restart forgets them, except for the files that you commit and the paths that you list as kept. A commit passes through one file's data, its folder entry and its allocation bits, and leaves behind the other changes in the same sectors.

Add it to your project with `stet add PATH cinema/frozen`.

```stet
import cinema/frozen { Filter, Volume }  // Volume brings the calls for files.

fn main() {
  var disk = frozen.format(2048)  // A sector has 512 bytes.
  disk.write_file("theme.ini", "azul")

  var kiosk = Filter.start(disk, overlay_limit: 64)
  kiosk.write_file("theme.ini", "rosa")
  kiosk.make_folder("sales")
  kiosk.write_file("sales/junk.tmp", "junk")
  kiosk.append_file("sales/today.log", "F12,90\n")
  kiosk.commit("sales/today.log")

  kiosk.restart()
  Console.print(kiosk.read_file("theme.ini").utf8_lossy())  // azul
  for item in kiosk.list("sales") { Console.print(item.name) }  // today.log
}
```

demo/main.stet shows a whole day: `stet build demo/main.stet -o tmp/demo && tmp/demo`.

## Calls
| On a `Filter` | What it does |
|-|-|
| `Filter.start(disk, overlay_limit, kept)` | Takes over a disk, checks it and starts a session. The limit is in sectors, and the list of kept paths is optional |
| `commit(path)` | Keeps a file, a folder without its contents, or the removal of either |
| `commit_all(paths)` | Keeps all of them or none. For a rename, give the old path and the new |
| `commit_tree(path)` | Keeps a whole folder: all that's new, edited or removed at and below a path, or none of it. `""` is the whole volume. What was replaced by an equal file or folder leaves the overlay too |
| `uncommitted(path)` | Lists what a restart would change at or below a path. A file whose bytes are the same isn't listed |
| `restart()` | Forgets the rest |
| `read_sectors(first, count)`, `write_sectors(first, bytes)` | The block interface, for a driver of your own. FORMAT.md describes the bytes |
| `store(writes)` | Writes a Map of sectors by their numbers, as one change |
| `overlay_size()`, `sector_count()`, `disk()` | The sectors held, the volume's size, and the real volume |
| `cut_power_after(bytes)` | Simulates a power cut in a later commit or kept call. If the power is off already, it can cut the next restart short |

A `Filter` and a bare `Disk` both have `read_file`, `write_file`, `append_file`, `make_folder`, `remove`, `remove_tree`, `rename` and `list`. To keep a volume between runs of your program, save `kiosk.disk().image()` and load it with `Disk.from_image`. Calls fail with an `Error` (errors.stet), such as `:overlay_full` or `:volume_full`. A write or a commit that's refused changes nothing.

`remove` takes a file or an empty folder. `remove_tree` also takes a folder with all that it holds, at any depth, in one step. Only what's held once it's done counts toward the limit, so a kiosk with a full overlay can clear the cache that filled it. Unless its path is kept, a restart undoes it until you commit it, as by `commit_tree(path)`.

## Kept paths
```stet
var kiosk = Filter.start(frozen.format(2048), overlay_limit: 64, kept: ["sales", "downloads"])
kiosk.make_folder("sales")
kiosk.write_file("cache", "junk")
kiosk.append_file("sales/today.log", "F12,90\n")  // This needs no commit.

kiosk.restart()
Console.print(kiosk.read_file("sales/today.log").utf8_lossy())  // F12,90
```

Each path keeps itself and all below it, by whole names, whether or not it exists. `""` keeps the whole volume. The list lasts through restarts, but isn't stored on the volume, so give it to each `start`.

A `write_file`, `append_file`, `make_folder`, `remove`, `remove_tree` or `rename` that names a kept path is a *kept call*. In one step, it changes the running kiosk and commits the kept paths that it names, as `commit_tree` would. If either would be refused, neither happens, so it can fail with `:volume_full` where an ordinary write would fit. `write_sectors` and `store` are never kept. What they changed in a kept file goes through with that file's next kept call or commit.

`remove_tree` of a folder that isn't kept fails with `:bad_path` while something in it is, since the next sale there would replace the real log with a new one. Remove the kept paths first.

| A rename | What's committed |
|-|-|
| Between kept paths | Both names |
| Into a kept path | The new name, with all that a folder holds. The old name's removal isn't |
| Out of a kept path | Only the removal. **A restart before you commit the new name loses the file** |
| Of a folder, from or to a path above a kept one | Nothing, since it fails with `:bad_path` |

Only the sectors that a kept call leaves held count toward the limit. So a kept file may be far larger than the overlay, and a full overlay doesn't stop a kiosk from starting a log or selling into it. A kept call can still need room when it leaves a sector different on the two sides:
- **A rename in or out** leaves one name uncommitted. That holds a few sectors of folders, and one of the bitmap for each 2 MiB.
- **What was renamed in from the real volume** is a copy there, and the kiosk's sectors still belong to the old name. Changes to those stay held, even a sale's, until you commit both names.
- **Beside uncommitted changes in the same folder,** adding, removing or renaming a kept entry can take a sector or two. A new file or folder does without, if the volume has a sector to spare for its entry.
- **On a crowded volume,** a write that only fits in the space of an uncommitted removal stays held, as the next section says.

## Removals that aren't committed
A removal, a shrink or a replacement frees nothing on the real volume until it's committed. So the calls for files keep out of that space, and each such change costs only a few sectors of overlay, however much is written and committed afterward: its folder's, and the bitmap's, which has one for each 2 MiB. A file that's written back with its original bytes returns to its sectors. There are two limits:
- **The room.** This needs sectors that neither the session nor the real volume uses. A write that doesn't fit in those takes the removed file's space, and stays in the overlay even once it's committed.
- **Other drivers.** A driver of your own chooses its own sectors, so this doesn't cover it.

`Volume`'s `view`, `store_call`, `keeping`, `last_freed` and `set_last_freed` are for the package's own driver, and you needn't call them.

## What's proved, and what's tested
The proofs cover calls that return or fail with an `Error`. They speak of sectors and folder entries, and not of where paths lead or of files' contents. A *plan* is the sectors that a commit has decided to change. If its first plan doesn't fit, it tries a few more that spare the room.

**Proved of a session** (filter/filter.stet, block/overlay.stet)
- Nothing but a commit, a kept call, or a restart that finishes one, changes the disk. Without a list, no call is kept. A restart empties the overlay.
- The overlay never holds more sectors than its limit, one that's the same as the disk's, or one outside the volume.
- After a write of sectors, those whose bits it cleared are dropped, and every other reads as it was last written.
- While the power is on, a `store` inside the volume is refused only if the sectors that would then differ from the disk's, apart from those that it frees, are over the limit. Then nothing changes.

**Proved of a commit** (filter/filter.stet, filter/journal.stet)
- One that's refused changes nothing. One that succeeds doesn't change what the session reads from any sector that's in use.
- After one that succeeds, every sector in use is as the plan has it. Wherever the power is cut, and whatever the torn sector is left holding, a restart finds all of the plan or the volume as it was. Cutting the restart short, any number of times, doesn't change which.
- Beyond its plan, it writes only the journal, and sectors that are free both before it and after.

**Proved of a kept call** (filter/filter.stet, fs/kept.stet, block/overlay.stet, proved.stet)
- One that's refused changes neither the running kiosk nor the real volume. After one that succeeds, the session reads each sector in use as the driver left it.
- A path is kept just when it begins with all of a listed path's names, and nothing changes the list. A call chooses to commit only paths at or below the kept ones that the driver says it named.
- What's proved here of a commit's plan holds for its plan too. So after it succeeds, a restart finds all of the plan, and wherever the power is cut, all or none.
- The overlay refuses its plan only if the sectors left held afterward would be over the limit.

**Proved of a plan** (filter/commit.stet, filter/placement.stet)
- An entry whose name isn't on a chosen path is never changed, removed or brought along from the session. So a new parent folder has no other entries. This leaves out the sectors of the chosen files themselves, old and new, and it goes by an entry's name, whichever folder it's in.
- A file's data, its chain and a new folder go only in sectors that are free, once the chosen paths' old versions have been freed.
- Each step that adds or removes an entry overwrites no sector in use but the bitmap's and that folder's. It frees only the chosen file's sectors, and folder sectors that have no other entry.

**Proved of `remove_tree`** (fs/volume.stet, fs/check.stet, proved.stet)
- On a `Filter`, one that's refused changes nothing.
- Given a folder's entry, the driver removes that entry, and frees every sector of the folder and of all below it, at any depth. It frees no other, except the sector that had the entry, if that had no other.
- In the sectors that stay in use, it changes no other entry, and overwrites none but the bitmap's and the parent folder's.

**Proved of two searches** (filter/changes.stet, fs/bitmap.stet)
- The search for changes, which `commit_tree` and `uncommitted` use, returns only paths at or below the one that it's given. That a whole `commit_tree` leaves the rest alone is only tested.
- The driver's search for room finds the first sectors that are free both in the session and on the real volume, and finds none only if there are none. How the driver uses it is only tested.

**Only tested**
- That a committed file has the session's bytes, that a path leads to the right entry, and that a folder's links still reach all of its entries. So the rule that a restart shows exactly the original files plus the committed changes is tested as a whole.
- That a whole commit leaves its neighbors' data alone, and no sector with two owners. The proofs about data cover single steps of a plan, and rely on there being one owner.
- That committed changes leave the overlay, that an uncommitted removal's cost doesn't grow, and that a file which is written back returns to its sectors.
- That a valid commit is accepted. The overlay is proved to refuse only what doesn't fit, but choosing places that fit is tested, as is `:volume_full`.
- That a kept call names the right paths and its plan has all of their changes, and so that a restart keeps just its change. Also that a valid one is accepted, that sales go on with a full overlay, and which renames are refused.
- That `remove_tree` reads each entry and each file's runs rightly, stores just what the driver worked out, and leaves the same volume as removing each path would. Also that a valid one is accepted, that it's a kept call at a kept path and is refused above one, and that a commit of it removes all of the tree from the real volume.
- The rest of the driver's calls for files, that `write_sectors` accepts what `store` would, and that `uncommitted` and `commit_tree` find every change.

The tests compare random days with a plain model, and audit the raw bytes after each step. The days have crowded volumes, two sectors of bitmap, files of over 64 runs, the longest names, kept paths, and a driver that writes one sector at a time. They cut the power in commits, kept calls and restarts, and go on from what's recovered. They accept `:overlay_full` only if a twin with no limit ends up over it, and `:volume_full` only if the step's worst case doesn't fit. Other tests cut the power at each write of a commit and of a restart, and work and commit in corrupted sessions and images.

**Checked at run time:** each start and restart checks the real volume for damage, including sectors with two owners. `remove_tree` checks its folder in the same way. A plan that would change the header or the journal panics before anything is written. Some indexes and sums are checked too.

## Speed and memory
bench/main.stet uses a volume of 1 GiB. On one core, appending a sale and committing it took about 5 µs, writing one sector 0.5 µs, and committing 200 MiB under a second. A folder is searched from its start, so committing a file in one of 10,000 took 0.5 ms. `commit_tree` looks at every entry below its path, so there it took 4 ms. It also commits again all that a folder holds, each time, if the folder can't have the session's place, as after a rename whose old name isn't committed. Each append and commit also goes through all of the file's runs. Two logs that grow by turns get a run for each sector, and after 40,000 sales in each, one took 0.3 ms.

A kept sale took as long as an append and its commit, and about 15% longer in a folder of 10,000. A new receipt there took 40% longer, and renaming that whole folder between kept paths took 20 s. Writing a kept file of 200 MiB took under a second. A file that was renamed in is compared in full with its copy on each call, until both names are committed.

`remove_tree` of a folder of 10,000 files took 3 ms. If it's kept or committed, each entry is searched for on the real volume, which took 0.5 s there, 8 s for 30,000 files in one folder, and 5 s for 500,000 in 1,000 folders.

The simulated disk is all in memory, so `format` takes the volume's whole size. The limit covers what's held between calls. While a commit runs, it also needs up to about three times the size of what it changes, and a kept call up to five. For a large update, write it to a kept path, in pieces if memory is short, and then rename it and commit the new name.

## Layout
block/ has the disk and the overlay, fs/ has the file system, and filter/ has the filter, its commits and their journal. Each keeps its longer lemmas in a proofs/ folder. proved.stet has the claims about whole calls for files.
