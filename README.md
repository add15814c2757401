# frozen

This package lets a ticket kiosk start clean every morning without losing its sales. It stands between a program and a simulated disk, and holds the day's changes in memory. A restart forgets them all, except for the files that you chose to save. Saving one file never saves a change to another, even if the two share a sector of the disk.

To add it to your project, run `stet add PATH cinema/frozen`, where PATH is this folder.

## A kiosk's day
```stet
import cinema/frozen { Filter, Volume }  // Volume brings the calls for files.

fn main() {
  // Install the original files on a disk of 2,048 sectors. A sector has 512 bytes.
  var disk = frozen.format(2048)
  disk.write_file("theme.ini", "azul")
  disk.write_file("prices.csv", "adulto,90")
  disk.make_folder("sales")

  // Open for the day. Whatever is written in sales is saved at once.
  var kiosk = Filter.start(disk, overlay_limit: 64, kept: ["sales"])
  kiosk.append_file("sales/today.log", "F12,90")

  // Someone changes the theme, and new prices arrive. Only the prices are approved.
  kiosk.write_file("theme.ini", "rosa")
  kiosk.write_file("prices.csv", "adulto,95")
  kiosk.commit("prices.csv")

  // The next morning, this prints azul, adulto,95 and F12,90.
  kiosk.restart()
  for path in ["theme.ini", "prices.csv", "sales/today.log"] {
    Console.print(kiosk.read_file(path).utf8_lossy())
  }
}
```

Put that in your project's src/main.stet, and run `stet run`. To see a longer day without making a project, run `stet run demo/main.stet` in this folder.

The rest of this page uses these terms.
- The *real volume* is the files and folders on the disk, which is what a restart shows. It's made of *sectors*, and its *bitmap* records which of them are in use. A folder has an *entry* for each thing in it, and the other things in a file's folder are its *neighbors*.
- A *session* lasts from one start or restart to the next. It sees the real volume with its own changes on top.
- The *overlay* is the memory that *holds* the sectors that the session has changed. It has a limit, which is counted in sectors. It drops a sector that's freed, or that's the same as the disk's again.
- To *commit* a path is to make the real volume agree with the session about it, so that the change survives a restart.
- A *kept path* is one that you list at the start. Changes at or below it are committed as they're made.
- The *driver* is the code that turns calls such as `write_file` into reads and writes of sectors.

## Calls
A `Filter` and a bare `Disk` both have `read_file`, `write_file`, `append_file`, `make_folder`, `remove`, `remove_tree`, `rename` and `list`. `remove` takes a file or an empty folder, and `remove_tree` also takes a folder with all that's in it, in one step. A `Filter` has these calls too:

| Call | What it does |
|-|-|
| `Filter.start(disk, overlay_limit, kept)` | It takes over a disk, checks it and starts a session. The list of kept paths is optional. |
| `commit(path)` | It commits a file, a folder without its contents, or the removal of either. |
| `commit_all(paths)` | It commits all of the paths, or none of them. |
| `commit_tree(path)` | It commits all that's new, edited or removed at and below a path, or none of it. The whole volume's path is `""`. |
| `uncommitted(path)` | It lists what a restart would change at or below a path. A file whose bytes are the same isn't listed. |
| `restart()` | It forgets all that wasn't committed. |
| `overlay_size()`, `sector_count()`, `disk()` | They return the number of sectors held, the volume's size and the real volume. |
| `read_sectors(first, count)`, `write_sectors(first, bytes)`, `store(writes)` | They're for a driver of your own. `store` writes a Map of sectors by their numbers, as one change. FORMAT.md describes the bytes. |
| `cut_power_after(bytes)` | It simulates a power cut once that many more bytes have reached the disk. If the power is off already, it can cut the next restart short. |

Calls fail with an `Error`, such as `:overlay_full` or `:volume_full`, and errors.stet lists them all. A write or a commit that's refused changes nothing. If the power is cut during a commit, a restart finds all of it or none, so one that fails with `:power_lost` may still count.

To have a volume last between runs of your program, save `kiosk.disk().image()`, and load it with `Disk.from_image`. `Volume`'s `view`, `store_call`, `keeping`, `last_freed` and `set_last_freed` are for the package's own driver, and you needn't call them.

## Commits
A commit creates any parent folder that it needs, with none of that folder's other contents. It never removes what you didn't choose. So it fails with `:not_empty` if it would remove a folder that still has contents on the real volume, and with `:not_a_folder` if a file there stands where a parent folder is needed. Committing a path that's in neither the session nor the real volume fails with `:missing`, so that a misspelled log isn't silently lost.

**A rename changes two paths, and each needs a commit.** Committing only the new name makes a copy, and committing only the old name removes the file. `commit_tree` commits just the name that's inside its folder.

| After you | Do this | Beware |
|-|-|-|
| Rename a committed file | Call `commit_all([old, new])`. | If you commit the names one at a time, commit the new one first, so that a power cut between the two can't lose the file. |
| Rename a committed folder with contents | Call `commit_tree` on a folder above both names, or else on the new name and then the old. | `commit_all([old, new])` fails with `:not_empty`. |
| Rename what was never committed | Call `commit_tree(new)`, since the old name needs no commit. | `commit_all([old, new])` fails with `:missing`. |
| Rotate `log` to `log.1`, and start a new `log` | Call `commit_all(["log", "log.1"])`. | **Committing the new `log` alone loses the earlier sales.** |

You can commit a change's paths in any order, apart from the limit on renamed folders below. If the old name still has a file's place on the real volume, the new name gets a copy somewhere else. The commit that frees the place moves the copy there, unless it has changed since, so that the overlay can drop what it held. If there's no room for that, a later commit does it. A commit may therefore move files and folders that you didn't choose, but it commits none of their changes.

## Kept paths
Each listed path covers itself and all below it, by whole names, whether or not it exists. `""` covers the whole volume. The list lasts through restarts, but isn't stored on the volume, so give it to each `start`.

A call that changes files and names a kept path is a *kept call*. In one step, it changes the session and commits the kept paths that it names, as `commit_tree` would. If either would be refused, neither happens. Only the sectors that it leaves held count toward the overlay's limit. So a kept file may be far larger than the overlay, and a full overlay doesn't stop a kiosk from starting a log or selling into it.

| A rename | What it commits | What's left for you |
|-|-|-|
| Between kept paths | It commits both names. | Nothing is. |
| Into a kept path | It commits the new name, with all that a folder has in it. | Call `commit_tree` on the old name, if it's on the real volume. **Until then, a restart shows both names.** |
| Out of a kept path | It commits only the removal. | Call `commit_tree` on the new name. **Until then, a restart loses what was renamed.** A plain `commit` will do for a file, but for a folder it saves only an empty one. |

Two calls fail with `:bad_path` because they would change a kept path without naming it. One is renaming a folder from or to a path above a kept one. The other is `remove_tree` of a folder that isn't kept while a kept path exists in it, so remove the kept paths first.

`write_sectors` and `store` are never kept calls. What they changed in a kept file goes through with that file's next kept call or commit.

### An update that's larger than the overlay
Write it to a kept path, in pieces if memory is short. Then rename it into place, and commit it once it's approved.

```stet
import cinema/frozen { Filter, Volume }

fn main() {
  var kiosk = Filter.start(frozen.format(32_768), overlay_limit: 64, kept: ["downloads"])
  kiosk.make_folder("downloads")
  for _ in 0..10 { kiosk.append_file("downloads/film", "#".repeat(1 << 20)) }

  kiosk.rename("downloads/film", "film")
  Console.print("{kiosk.overlay_size()} sectors are held")  // 7 sectors are held
  kiosk.commit_tree("film")

  kiosk.restart()
  Console.print("{kiosk.read_file("film").size >> 20} MiB")  // 10 MiB
}
```

The rename needs a sector of overlay for each 2 MiB, and a few more. So with this limit of 64, a film of 200 MiB fails with `:overlay_full`, and needs a limit of over 100.

## Limits
**These take room in the overlay,** and a call that lacks it fails with `:overlay_full`. Only what's held once a call is done counts, so a kiosk with a full overlay can still remove the cache that filled it.
- **A removal, a shrink or a replacement that isn't committed** holds a few sectors of its folder, and one of the bitmap for each 2 MiB. That doesn't grow, however much is written and committed afterward, because the package's driver stays out of the removed file's space. A driver of your own may not. A file that's written back with its original bytes returns to its sectors.
- **A rename into or out of a kept path** holds as much, until its other name is committed. That's why a large update needs a larger limit.
- **What was renamed into a kept path from the real volume** is a copy there. Changes to the sectors that it came with stay held, even a sale's, until you commit the old name.
- **A renamed folder whose paths are committed one at a time,** in a scattered order, can fill the overlay before they're all done. Commit it with `commit_tree`.
- **Folders that are made again and committed after an uncommitted `remove_tree`** may each hold two sectors, while they still have old contents on the real volume. `commit_tree` of the top folder clears them all.
- **Beside uncommitted changes in the same folder,** adding, removing or renaming a kept entry can take a sector or two. A new file or folder does without, if the volume has a sector to spare for its entry.
- **A commit can itself need room,** to hold a sector that it changes as the session still sees it. That's mostly after an uncommitted removal or rename.
- **On a crowded volume,** a write that doesn't fit elsewhere takes the space of an uncommitted removal. It then stays held even once it's committed, until a restart or the commit of that removal.

**These take room on the real volume,** and a commit that lacks it fails with `:volume_full`. A kept call can therefore fail where an ordinary write would fit.
- A removal frees nothing there until it's committed.
- A commit stages the sectors that it overwrites in a small *journal*, so that it can survive a power cut. Overwriting more than that has room for takes about as many free sectors during the commit.
- A commit doesn't pack things tightly, so on a nearly full volume it can be refused when a tighter layout would fit.

**These take time,** and the kiosk can't sell meanwhile.
- A refusal can be slow. With 100 MiB renamed out of a kept path and a full overlay, refusing to rename 4,000 files into one took over a minute.
- Renaming a folder into a kept path copies it. That took 0.2 s for 30,000 files, but 16 s for 500,000.
- A file that was renamed in is compared in full with its copy on each kept call, until its old name is committed.
- A folder is searched from its start, so committing a file in one of 10,000 took 0.5 ms, and `commit_tree` of that folder took 4 ms.
- Each append and commit goes through all of a file's *runs*, which are its stretches of consecutive sectors. Two logs that grow by turns get a run for each sector, and after 40,000 sales in each, a sale took 0.3 ms.

**These take memory, besides the overlay.**
- The simulated disk is all in memory, so `format` takes the volume's whole size.
- While a commit runs, it needs up to about three times the size of what it changes, and a kept call up to five.
- The filter notes the path of each thing that was committed out of place, until a restart or a commit frees that place.

**The volume has the package's own file system.**
- It can't read a FAT or NTFS image.
- A name has 1 to 105 bytes, and can't be `.` or `..`. Names are compared byte for byte, so case and accents matter. Extra slashes in a path are ignored.
- Files have no checksums, so damage to a file's contents isn't detected.
- Writes to a bare `Disk` are for installing the original files, and aren't safe against a power cut.

## Speed
To time it on a volume of 1 GiB, run `stet build bench/main.stet -o tmp/bench && tmp/bench`. On one core, appending a sale and committing it took about 5 µs, and a kept sale took about as long. Writing one sector took 0.5 µs, and committing 200 MiB took under a second. In bench/large_folder.stet, renaming a folder of 30,000 files within a kept path took under 0.1 s, and so did removing it.

## What's proved, and what's only tested
**That a restart shows exactly the original files plus the committed changes is only tested.** The proofs are about sectors and folder entries. A commit first works out a *plan*, which is the sectors that it will change. It's proved that a plan is written safely, and that it stays within some bounds, but not that it has all of your changes. The proofs say nothing of a call that panics. `stet prove` checks them, and `stet test --scripts` runs the tests.

**Proved of a session** (filter/filter.stet, block/overlay.stet)
- Nothing changes the disk but a commit, a kept call, or a start or restart that finishes one. Without a list of kept paths, no call is kept. A restart empties the overlay.
- The overlay never holds more sectors than its limit, one that's the same as the disk's, or one outside the volume.
- After a write of sectors, those that it marked as free are dropped from the overlay, and every other reads as it was last written.
- While the power is on, a `store` inside the volume is refused only if the sectors that would then differ from the disk's, apart from those that it frees, are over the limit. Then nothing changes.

**Proved of a commit or a kept call** (filter/commits.stet, filter/tries.stet, filter/journal.stet, block/overlay.stet, proved.stet)
- One that's refused changes neither the session nor the real volume.
- After one that succeeds, a restart finds all of its plan. Wherever the power is cut, and whatever is left in the sector that was being written, a restart finds all of the plan or the volume as it was. Cutting the restart short, any number of times, doesn't change which.
- Beyond its plan, it writes only the journal, and sectors that are free both before it and after.
- A commit doesn't change what the session reads from any sector that's in use. After a kept call, the session reads those sectors as the driver wrote them.
- The overlay refuses a plan only if the sectors left held afterward would be over the limit. Only a few plans are tried, so a call can be refused though some other plan would fit.

**Proved of which paths are committed** (fs/kept.stet, filter/filter.stet, filter/tries.stet, filter/changes.stet)
- A path is kept just when it's a listed path or lies below one, and nothing changes the list.
- A kept call chooses to commit only paths at or below the kept ones that the driver says it named.
- The only paths that are added to the chosen ones, to be moved, are those that a check returned as unchanged. That the check is right is only tested.
- The search for changes, which `commit_tree` and `uncommitted` use, returns only paths at or below the one that it's given.

**Proved of a plan** (filter/plan.stet, filter/clear.stet, filter/fill.stet, filter/entries.stet, filter/placement.stet)
- It leaves a neighbor's entry as it is, and brings none along from the session, even into a new parent folder. This is proved only for a neighbor whose name appears nowhere in the paths that are chosen or moved. So for a commit of `sales/log`, it covers `sales/junk`, but `app/log` is only tested.
- A file's data, the list of its runs and a new folder go only in sectors that are marked as free, once the old versions of the plan's paths have been freed.
- Each step that moves a folder, or adds or removes its entries, overwrites no sector that stays in use but the bitmap's and that folder's.
- A step that removes entries frees only those files' sectors, and sectors that read as having no other entry. A neighbor's data can read that way too, so it's only tested that none is freed.

**Proved of the driver** (fs/volume.stet, fs/check.stet, fs/bitmap.stet, proved.stet)
- On a `Filter`, a call for files that's refused changes nothing. That includes `remove_tree`.
- Once `remove_tree` has found a folder's entry, it removes that entry, and frees every sector of the folder and of all below it, at any depth. It frees no other, except the sector that had the entry, if that's left empty.
- In the sectors that stay in use, `remove_tree` changes no other entry, and overwrites none but the bitmap's and the parent folder's.
- The search for room finds the first sectors that are free both in the session and on the real volume, and finds none only if there are none.

**Only tested**
- **Paths and files are read rightly.** A path is split into the right names and leads to the right entry, entries and runs are decoded rightly, and a folder's links reach all of its own entries and no others. The proofs about kept paths, plans and the driver rely on these.
- **A commit has the right changes.** The plan is made for the paths that you gave, a committed file has the session's bytes, and `uncommitted`, `commit_tree` and kept calls find every change.
- **A whole commit leaves the rest alone.** That covers its neighbors' data, and all that's outside a `commit_tree` or a kept call's paths. A file or a folder that's moved still has its contents, and no sector ends up with two owners.
- **Valid calls are accepted.** That covers `write_sectors`, when a call fails with `:volume_full`, and that sales go on with a full overlay.
- **The overlay stays small,** within the limits above. Committed changes leave it, a file that's written back returns to its sectors, and an uncommitted removal's cost doesn't grow.
- **The rest of the driver works.** That covers which paths each call names as kept, which renames and removals are refused above a kept path, and how the search for room is used. It also covers that `remove_tree` stores what it worked out and leaves the same volume as removing each path would, and that committing it removes the whole tree.

The tests compare random days with a plain model, and audit the raw bytes after each step. The days have crowded volumes, two sectors of bitmap, files of over 64 runs, the longest names, kept paths, and a driver that writes one sector at a time. They cut the power in commits, kept calls and restarts, and go on from what's recovered. They accept `:overlay_full` only if the same kiosk with no limit ends up over it, and `:volume_full` only if the step's worst case doesn't fit. Some days commit each path by itself, in any order, and expect nothing to be left held. Other tests cut the power at each write of a commit and of a restart, and work and commit in corrupted sessions and images.

**Some things are checked as it runs.** Each start and restart checks the real volume's folders and bitmap for damage, including sectors with two owners, and `remove_tree` checks its folder in the same way. A plan that would change the volume's header or its journal panics before anything is written. Some indexes and sums are checked too.

## Where things are
block/ has the disk and the overlay, fs/ has the file system and its driver, and filter/ has the filter, its commits and their journal. Each has its longer lemmas in a proofs/ folder, and proved.stet has the claims about whole calls for files. test/ has a file of tests for each subject. NOTES.md has the rules that must always hold, and AGENTS.md tells a programmer where to start.
