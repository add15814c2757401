# Reviews

Of the bugs below, only the second review's third is still open. The first review's bug 1 is fixed where the new receipts have the old names, and is otherwise a limit in NOTES.md's rule 9.

## 2027-01-08, of ab07abc
I found three bugs. None of them loses a committed change or carries along a neighbor's.

**What I tried,** through callers that aren't committed:
- 3,700 random days against the model, with deeper paths, more renames, and random sizes, limits and kept lists, and 12,000 with everything kept and no overlay. They found nothing.
- 400,000 random histories of junk, each followed by a full overlay and kept sales. Five had a sale refused, which led to bug 2.
- Selling after an uncommitted `remove_tree` or rename, folders of up to 100,000 files, and a tree 1,000 deep.
- Images cut short, an image stored as a file in another volume, and names with a NUL or a newline. Those were all handled rightly.

Below, a sale is 45 bytes, the volume has 4,096 sectors and the overlay's limit is 64, unless a case says otherwise.

### Bugs
**1. After one uncommitted `remove_tree`, committed sales fill the overlay.**
- **Input:** Install the folder `sales`, with the folders `sales/0` to `sales/299`, each holding a sale named `old`. Start with nothing kept. Call `remove_tree("sales")`, which holds 2 sectors, and then make `sales` again and commit it. For each N from 0, make `sales/N` and commit it, and then write a sale to `sales/N/new` and commit it.
- **Right answer:** All 300 sales succeed, with a few sectors held. Rule 9 and README.md say that an uncommitted removal costs only a few, however much is written and committed afterward. With new names for the folders, the same day ends with 3 held.
- **What it did:** Writing `sales/49/new` failed with `:overlay_full`. With a limit of 4,096, the day ends with 376 held. If each new sale is named `old` too, writing `sales/244/old` fails, and with the larger limit 76 stay held though `uncommitted("")` is empty.

**2. A full overlay can stop a kiosk from starting its kept log.**
- **Input:** Install the empty files `cache`, `a`, `b` and `c`, and then make the folder `tmp` and remove it. Start with `log` kept. Make the folder `tmp`, and append 512 bytes to `cache` until that fails. Then append a sale to `log`.
- **Right answer:** It succeeds, since about 4,000 sectors are free. Rule 14 and README.md say that a full overlay doesn't stop a kiosk from starting a log, and that a new file needs no room if the volume has a sector to spare. It does succeed if the installer never made `tmp`.
- **What it did:** It failed with `:overlay_full`. So it does if the kiosk itself made and removed `tmp` before its last restart, and committed both.

**3. Renaming or removing a large kept folder takes minutes.**
- **Input:** On 262,144 sectors, install `sales/today` with a file for each sale, and start with `sales` kept. Call `rename("sales/today", "sales/jan")` with 30,000 files, or `remove_tree("sales/today")` with 100,000.
- **Right answer:** A few seconds at most. Either call changes just a few entries and bits, and where nothing is kept they take under 1 ms and 0.15 s. Clearing last month's receipts is what `remove_tree` was asked for, and the kiosk can't sell meanwhile.
- **What it did:** The rename took 68 s, and the removal 180 s. Both grow with the square of the count, or worse: 10,000 files took 5 s and 0.7 s. README.md gives times for smaller folders only.

### For the owner to decide
README.md or NOTES.md names each of these but the last. I saw each happen, and each could hurt a user.
1. **Should a rename out of a kept path be able to lose sales?** With `sales` kept, `rename("sales/jan", "archive")` and a restart lose all that it held. They're lost even after `commit("archive")`, which succeeds and keeps an empty folder. README.md says to "commit the new name", but a folder needs `commit_tree`.
2. **Should rotating a log that isn't kept lose the old one?** Rename a committed `log` to `log.1`, sell into a new `log`, and commit that. After a restart, the earlier sales are gone, with no warning.
3. **Should `remove_tree` on a bare `Disk` survive a power cut?** With a cut after 512 bytes, the tree was half removed, and `Filter.start` refused the whole volume as `:damaged`. Rule 15 says whole or not at all, but the notes exempt a bare disk.
4. **May `remove_tree` refuse a folder with a kept path in it?** With `app/theme` kept, `remove_tree("app")` fails with `:bad_path`. The ticket asked for an ordinary change. This is NOTES.md's open question.
5. **May these stop the sales?**
   - After a committed file is renamed in to be the kept log, a sale fails with `:overlay_full` once junk fills the overlay.
   - After an uncommitted rename of a folder of 1,000 receipts, a new folder with the old name took only 232 committed receipts with the old names before `:overlay_full`.
   - With `var/log` kept and a file `var` installed, replacing that file with a folder makes the first sale fail with `:not_a_folder`.
   - On a volume of 700 sectors with a limit of 200, remove a file of 300,000 bytes and fill the other free sectors with junk. Kept sales fail with `:overlay_full` after 1,001.
6. **Should an update of the same size need that much free space again?** On 1,000 sectors, overwriting a kept file of 300,000 bytes fails with `:volume_full`.
7. **Should `commit_all([old, new])` work for any rename, as README.md suggests?** It fails with `:not_empty` for a folder that has contents, and with `:missing` if the old name was never committed.
8. **Should files have checksums?** With one byte of a sale changed in a saved image, the kiosk starts and reads the wrong sale.

## 2027-01-08, of af35354
I found three more bugs, in the same code as the review above. None of them loses a committed change or carries along a neighbor's, but the first two stop the sales.

**What I tried,** through callers that aren't committed:
- Routines that a kiosk might repeat all day: keeping the latest receipts, archiving them, and swapping files. I committed their paths together, and one at a time in each order. That led to bugs 1 and 2.
- 5,900 random days against a new model, with kept paths and power cuts. Another driver kept moving entries, folders and data to random places that FORMAT.md allows, both in the session and on the saved image. They found nothing.
- 317,000 random histories of junk and commits, with no rename into a kept path, each followed by a full overlay and sales into whichever kept logs existed. None was refused.
- Renames and commits of 200 MiB, and of 90,000 files in 300 folders, with room and with a full overlay. The refusals were slow, which led to bug 3.
- A kept file of 4.4 GB on 17,000,000 sectors, from a project that added the package. It was right after a restart.

Below, a sale is 45 bytes, the volume has 4,096 sectors and the overlay's limit is 64, unless a case says otherwise. To *fill the overlay* is to append 512 bytes to `cache` until that fails.

### Bugs
**1. A kiosk that commits every change fills its overlay, if it commits a new path before an old one.**
- **Input:** Install the folders `pending` and `sales`, and start with `sales` kept. For each N from 0 to 999, write a sale to `pending/N` and commit it, rename it to `sales/N`, and commit `pending/N` again.
- **Right answer:** All 1,000 sales succeed, with a few sectors held at most. After each one, both names are committed and `uncommitted("")` is empty. README.md says that committed changes leave the overlay, and SPEC.md that it must stay small.
- **What it did:** Writing `pending/245` failed with `:overlay_full`. With a limit of 4,096, the day ends with 251 held and nothing uncommitted.
- **It needs no kept path, and no rename.** Install `sales/0` to `sales/999`, each with a sale, and keep nothing. For each N, remove `sales/N`, write a sale to `sales/M` where M is N + 1,000, commit `sales/M`, and commit `sales/N`. Writing `sales/1248` fails. So does the 249th rename of `sales/N` to an installed folder `archive`, if each is followed by a commit of the new name and then of the old. In both, the other order holds nothing, but for a rename it loses the receipt if the power is cut between the commits.

**2. A full overlay stops the sales in a folder that was renamed in, even once both names are committed.**
- **Input:** Install the folder `incoming`, with the files `log` and `prices` of 45 bytes each. Start with `sales` kept. Call `rename("incoming", "sales")` and `commit_tree("incoming")`, after which `uncommitted("")` is empty. Fill the overlay, and append a sale to `sales/log`.
- **Right answer:** It succeeds, since about 4,000 sectors are free. Rule 14 and README.md say that what was renamed in can need room only until both names are committed. It does succeed if the folder holds just the log.
- **What it did:** It failed with `:overlay_full`, and so did a sale into a new file there. It's the same after `commit_all(["incoming", "incoming/log", "incoming/prices", "sales"])`. Calling `commit_tree("sales")` too, before the overlay fills, avoids it.

**3. While a download waits for approval, refusing a rename takes over a minute.**
- **Input:** On 2,097,152 sectors, install the folder `app`, with 40 folders of 100 sales each, and the folder `downloads`. Start with `downloads` and `sales` kept. Write 100 MiB to `downloads/film`, and rename it to `film`. Fill the overlay, and call `rename("app", "sales")`.
- **Right answer:** An answer within a second or so, since the kiosk can't sell meanwhile. With the film left in `downloads`, the same call is refused in 0.5 s. With room in the overlay, it succeeds in 25 ms.
- **What it did:** It took 85 s to fail with `:overlay_full`. If `app` is renamed to `app2` before the overlay fills, `commit_tree("app2")` takes 10 s to fail, against 0.1 s with the film left in `downloads`.

### For the owner to decide
These are besides the eight above. README.md or NOTES.md allows each, and I saw each happen.
1. **Should a restart be able to show a sale twice?** With `sales` kept, rename a committed `pending/0` to `sales/0`, and restart before committing the old name. Both files are there, so a kiosk that goes through `pending` each morning handles that sale again.
2. **May files that end up unchanged fill the overlay?** In both of these, `uncommitted("")` is empty when it's full, and `commit_tree("")` empties it.
   - Install `sales/0` to `sales/999`, and remove every fourth, from 0. In the kiosk, remove `sales/1`, `sales/5` and so on, and write each straight back with its original bytes. The 34th removal fails with `:overlay_full`, though rule 11 suggests that this costs nothing.
   - With all 1,000 installed, write each one's own bytes to `tmp`, rename that over it, and commit all that `uncommitted` lists. The 50th write fails.
3. **Should a full volume refuse to commit removals?** Fill the volume with 3,274 receipts, and remove 0, 4 and so on up to 156. `commit_tree("sales")` fails with `:volume_full`, though it would only free space. A commit of just one succeeds.
4. **Should README.md's way to make a large update work with its examples' limit of 64?** On 2,097,152 sectors, a download of 200 MiB to a kept path succeeds, but the rename that puts it in place fails with `:overlay_full` while the overlay is empty.
