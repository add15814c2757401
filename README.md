# frozen

A block-level write filter for a simulated volume. Writes go to a limited overlay of changed sectors in memory, and a restart forgets them, except for the files that you commit and the paths that you list as kept. A commit passes through one file's data, its folder entry and its allocation bits, and leaves behind the other changes in the same sectors.

Add it to your project with `stet add PATH cinema/frozen`.

```stet
import cinema/frozen { Filter, Volume }  // Volume brings the calls for files.

fn main() {
  var disk = frozen.format(2048)  // A sector has 512 bytes.
  disk.write_file("theme.ini", "azul")

  var kiosk = Filter.start(disk, overlay_limit: 64)
  kiosk.write_file("theme.ini", "rosa")
  kiosk.make_folder("sales")
  kiosk.write_file("sales/junk.tmp", "junk")
  kiosk.append_file("sales/today.log", "F12,90\n")
  kiosk.commit("sales/today.log")

  kiosk.restart()
  Console.print(kiosk.read_file("theme.ini").utf8_lossy())  // azul
  for item in kiosk.list("sales") { Console.print(item.name) }  // today.log
}
```

demo/main.stet shows a whole day: `stet build demo/main.stet -o tmp/demo && tmp/demo`.

## Calls
| On a `Filter` | What it does |
|-|-|
| `Filter.start(disk, overlay_limit, kept)` | Takes over a disk, checks it and starts a session. The limit is in sectors, and the list of kept paths is optional |
| `commit(path)` | Keeps a file, a folder without its contents, or the removal of either |
| `commit_all(paths)` | Keeps all of them or none. For a rename, give the old path and the new |
| `commit_tree(path)` | Keeps a whole folder: all that's new, edited or removed at and below a path, or none of it. `""` is the whole volume. What was replaced by an equal file or folder leaves the overlay too |
| `uncommitted(path)` | Lists what a restart would change at or below a path. A file whose bytes are the same isn't listed |
| `restart()` | Forgets the rest |
| `read_sectors(first, count)`, `write_sectors(first, bytes)` | The block interface, for a driver of your own. FORMAT.md describes the bytes |
| `store(writes)` | Writes a Map of sectors by their numbers, as one change |
| `overlay_size()`, `sector_count()`, `disk()` | The sectors held, the volume's size, and the real volume |
| `cut_power_after(bytes)` | Simulates a power cut in a later commit or kept call. If the power is off already, it can cut the next restart short |

A `Filter` and a bare `Disk` both have `read_file`, `write_file`, `append_file`, `make_folder`, `remove`, `remove_tree`, `rename` and `list`. To keep a volume between runs of your program, save `kiosk.disk().image()` and load it with `Disk.from_image`. Calls fail with an `Error` (errors.stet), such as `:overlay_full` or `:volume_full`. A write or a commit that's refused changes nothing.

`remove` takes a file or an empty folder. `remove_tree` also takes a folder with all that it holds, at any depth, in one step. Only what's held once it's done counts toward the limit, so a kiosk with a full overlay can clear the cache that filled it. Unless its path is kept, a restart undoes it until you commit it, as by `commit_tree(path)`.

## The order of commits
Commit a change's paths in any order. If you commit a new name before the old one, a power cut between the two can't lose the file. The real volume has a copy meanwhile, since the old name still has the file's place. The commit that frees that place also moves the copy there, so the overlay can drop what it held. A commit may therefore move files and folders that you didn't choose, but it keeps none of their changes.

## Kept paths
```stet
var kiosk = Filter.start(frozen.format(2048), overlay_limit: 64, kept: ["sales", "downloads"])
kiosk.make_folder("sales")
kiosk.write_file("cache", "junk")
kiosk.append_file("sales/today.log", "F12,90\n")  // This needs no commit.

kiosk.restart()
Console.print(kiosk.read_file("sales/today.log").utf8_lossy())  // F12,90
```

Each path keeps itself and all below it, by whole names, whether or not it exists. `""` keeps the whole volume. The list lasts through restarts, but isn't stored on the volume, so give it to each `start`.

A `write_file`, `append_file`, `make_folder`, `remove`, `remove_tree` or `rename` that names a kept path is a *kept call*. In one step, it changes the running kiosk and commits the kept paths that it names, as `commit_tree` would. If either would be refused, neither happens, so it can fail with `:volume_full` where an ordinary write would fit. `write_sectors` and `store` are never kept. What they changed in a kept file goes through with that file's next kept call or commit.

`remove_tree` of a folder that isn't kept fails with `:bad_path` while something in it is, since the next sale there would replace the real log with a new one. Remove the kept paths first.

| A rename | What's committed |
|-|-|
| Between kept paths | Both names |
| Into a kept path | The new name, with all that a folder holds. The old name's removal isn't |
| Out of a kept path | Only the removal. **A restart before you commit the new name loses the file** |
| Of a folder, from or to a path above a kept one | Nothing, since it fails with `:bad_path` |

Only the sectors that a kept call leaves held count toward the limit. So a kept file may be far larger than the overlay, and a full overlay doesn't stop a kiosk from starting a log or selling into it. A kept call can still need room when it leaves a sector different on the two sides:
- **A rename in or out** leaves one name uncommitted. That holds a few sectors of folders, and one of the bitmap for each 2 MiB.
- **What was renamed in from the real volume** is a copy there, and the kiosk's sectors still belong to the old name. Changes to those stay held, even a sale's, until you commit both names.
- **Beside uncommitted changes in the same folder,** adding, removing or renaming a kept entry can take a sector or two. A new file or folder does without, if the volume has a sector to spare for its entry.
- **On a crowded volume,** a write that only fits in the space of an uncommitted removal stays held, as the next section says.

## Removals that aren't committed
A removal, a shrink or a replacement frees nothing on the real volume until it's committed. So the calls for files keep out of that space, and each such change costs only a few sectors of overlay, however much is written and committed afterward: its folder's, and the bitmap's, which has one for each 2 MiB. A file that's written back with its original bytes returns to its sectors. There are three limits:
- **Folders that are made again.** After a `remove_tree`, you may make its folders again and commit them. Each one that still has old contents on the real volume then counts as an uncommitted removal of its own, and may cost two sectors. `commit_tree` of the top folder clears them all, by committing the removals.
- **The room.** This needs sectors that neither the session nor the real volume uses. A write that doesn't fit in those takes the removed file's space, and stays in the overlay even once it's committed.
- **Other drivers.** A driver of your own chooses its own sectors, so this doesn't cover it.

`Volume`'s `view`, `store_call`, `keeping`, `last_freed` and `set_last_freed` are for the package's own driver, and you needn't call them.

## What's proved, and what's tested
The proofs are about sectors and folder entries. **That a restart shows exactly the original files plus the committed changes is only tested.** A commit first works out a *plan*, which is the sectors that it will change. It's proved that a plan is written safely, and that it stays within some bounds, but not that it has all of your changes. The proofs say nothing of a call that panics.

The *driver* is the code behind the calls for files, and a *session* lasts from one start or restart to the next.

**Proved of a session** (filter/filter.stet, block/overlay.stet)
- Nothing changes the disk but a commit, a kept call, or a start or restart that finishes one. Without a list of kept paths, no call is kept. A restart empties the overlay.
- The overlay never holds more sectors than its limit, one that's the same as the disk's, or one outside the volume.
- After a write of sectors, those that it marked as free are dropped from the overlay, and every other reads as it was last written.
- While the power is on, a `store` inside the volume is refused only if the sectors that would then differ from the disk's, apart from those that it frees, are over the limit. Then nothing changes.

**Proved of a commit or a kept call** (filter/filter.stet, filter/journal.stet, block/overlay.stet, proved.stet)
- One that's refused changes neither the running kiosk nor the real volume.
- After one that succeeds, a restart finds all of its plan. Wherever the power is cut, and whatever the torn sector is left holding, a restart finds all of the plan or the volume as it was. Cutting the restart short, any number of times, doesn't change which.
- Beyond its plan, it writes only the journal, and sectors that are free both before it and after.
- A commit doesn't change what the session reads from any sector that's in use. After a kept call, the session reads those sectors as the driver wrote them.
- The overlay refuses a plan only if the sectors left held afterward would be over the limit. A few plans are tried, so a call can be refused though some other plan would fit.

**Proved of which paths are chosen** (fs/kept.stet, filter/filter.stet, filter/changes.stet)
- A path is kept just when it begins with all of a listed path's names, and nothing changes the list.
- A kept call chooses to commit only paths at or below the kept ones that the driver says it named.
- The only paths that are added to the chosen ones, to be moved, are those that a check returned as unchanged. That the check is right is only tested.
- The search for changes, which `commit_tree` and `uncommitted` use, returns only paths at or below the one that it's given.

**Proved of a plan** (filter/plan.stet and its parts, filter/entries.stet, filter/placement.stet)
- It leaves a neighbor's entry as it is, and brings none along from the session, even into a new parent folder. This is proved only for a neighbor whose name appears nowhere in the paths that are chosen or moved. So for a commit of `sales/log`, it covers `sales/junk`, but `app/log` is only tested.
- A file's data, the list of its runs and a new folder go only in sectors that are marked as free, once the chosen paths' old versions have been freed.
- Each step that moves a folder, or adds or removes its entries, overwrites no sector that stays in use but the bitmap's and that folder's.
- A step that removes entries frees only those files' sectors, and sectors that read as having no other entry. A neighbor's data can read that way too, so it's only tested that none is freed.

**Proved of the driver** (fs/volume.stet, fs/check.stet, fs/bitmap.stet, proved.stet)
- On a `Filter`, a call for files that's refused changes nothing. That includes `remove_tree`.
- Once `remove_tree` has found a folder's entry, it removes that entry, and frees every sector of the folder and of all below it, at any depth. It frees no other, except the sector that had the entry, if that's left empty.
- In the sectors that stay in use, `remove_tree` changes no other entry, and overwrites none but the bitmap's and the parent folder's.
- The search for room finds the first sectors that are free both in the session and on the real volume, and finds none only if there are none.

**Only tested**
- **Paths and files.** That a path is split into the right names and leads to the right entry, that entries and files' runs are read rightly, and that a folder's links reach all of its own entries and no others. The rules above about plans and the driver rely on these.
- **That a commit has the right changes.** That the plan is made for the paths that you gave, that a committed file has the session's bytes, and that `uncommitted`, `commit_tree` and kept calls find every change.
- **That a whole commit leaves the rest alone.** That covers its neighbors' data, all that's outside a `commit_tree` or a kept call's paths, that a file or a folder that's moved keeps its contents, and that no sector ends up with two owners.
- **That valid calls are accepted.** That covers `write_sectors`, when a call fails with `:volume_full`, and that sales go on with a full overlay.
- **That the overlay stays small.** Committed changes leave it in whichever order they're committed, a file that's written back returns to its sectors, and an uncommitted removal's cost doesn't grow.
- **The rest of the driver.** That covers which paths each call names as kept, which renames and removals are refused above a kept path, and how the search for room is used. It also covers that `remove_tree` stores what it worked out and leaves the same volume as removing each path would, and that committing it removes the whole tree.

The tests compare random days with a plain model, and audit the raw bytes after each step. The days have crowded volumes, two sectors of bitmap, files of over 64 runs, the longest names, kept paths, and a driver that writes one sector at a time. They cut the power in commits, kept calls and restarts, and go on from what's recovered. They accept `:overlay_full` only if a twin with no limit ends up over it, and `:volume_full` only if the step's worst case doesn't fit. Some days commit each path by itself, in any order, and expect nothing to be left held. Other tests cut the power at each write of a commit and of a restart, and work and commit in corrupted sessions and images.

**Checked at run time:** each start and restart checks the real volume's folders and bitmap for damage, including sectors with two owners. It can't detect damage to a file's contents. `remove_tree` checks its folder in the same way. A plan that would change the header or the journal panics before anything is written. Some indexes and sums are checked too.

## Speed and memory
bench/main.stet uses a volume of 1 GiB. On one core, appending a sale and committing it took about 5 µs, writing one sector 0.5 µs, and committing 200 MiB under a second. A folder is searched from its start, so committing a file in one of 10,000 took 0.5 ms. `commit_tree` looks at every entry below its path, so there it took 4 ms. It also commits again each entry that can't have the session's place, as after a rename whose old name isn't committed. Each append and commit also goes through all of the file's runs. Two logs that grow by turns get a run for each sector, and after 40,000 sales in each, one took 0.3 ms.

A kept sale took as long as an append and its commit, and about 15% longer in a folder of 10,000. A new receipt there took 40% longer. Writing a kept file of 200 MiB took under a second. A file that was renamed in is compared in full with its copy on each call, until both names are committed.

`remove_tree` of a folder of 10,000 files took 3 ms. A commit searches each folder only a few times, however many of its paths are chosen. In bench/large_folder.stet, renaming a kept folder of 30,000 files took under 0.1 s, and so did removing it. With 500,000 in 1,000 folders, each took under 2 s. Renaming a folder into a kept path copies it, which took 0.2 s for the 30,000 but 16 s for the 500,000, since each file's copy searches the bitmap for room.

The simulated disk is all in memory, so `format` takes the volume's whole size. The limit covers the sectors that are held between calls. Besides those, the filter notes the path of each thing that was committed out of place, until a restart or a commit frees that place. While a commit runs, it also needs up to about three times the size of what it changes, and a kept call up to five. For a large update, write it to a kept path, in pieces if memory is short, and then rename it and commit the new name.

## Layout
block/ has the disk and the overlay, fs/ has the file system, and filter/ has the filter, its commits and their journal. Each keeps its longer lemmas in a proofs/ folder. proved.stet has the claims about whole calls for files.
