# Reviews

## 2027-01-08, of ab07abc
I found three bugs. None of them loses a committed change or carries along a neighbor's.

**What I tried,** through callers that aren't committed:
- 3,700 random days against the model, with deeper paths, more renames, and random sizes, limits and kept lists, and 12,000 with everything kept and no overlay. They found nothing.
- 400,000 random histories of junk, each followed by a full overlay and kept sales. Five had a sale refused, which led to bug 2.
- Selling after an uncommitted `remove_tree` or rename, folders of up to 100,000 files, and a tree 1,000 deep.
- Images cut short, an image stored as a file in another volume, and names with a NUL or a newline. Those were all handled rightly.

Below, a sale is 45 bytes, the volume has 4,096 sectors and the overlay's limit is 64, unless a case says otherwise.

### Bugs
**1. After one uncommitted `remove_tree`, committed sales fill the overlay.**
- **Input:** Install the folder `sales`, with the folders `sales/0` to `sales/299`, each holding a sale named `old`. Start with nothing kept. Call `remove_tree("sales")`, which holds 2 sectors, and then make `sales` again and commit it. For each N from 0, make `sales/N` and commit it, and then write a sale to `sales/N/new` and commit it.
- **Right answer:** All 300 sales succeed, with a few sectors held. Rule 9 and README.md say that an uncommitted removal costs only a few, however much is written and committed afterward. With new names for the folders, the same day ends with 3 held.
- **What it did:** Writing `sales/49/new` failed with `:overlay_full`. With a limit of 4,096, the day ends with 376 held. If each new sale is named `old` too, writing `sales/244/old` fails, and with the larger limit 76 stay held though `uncommitted("")` is empty.

**2. A full overlay can stop a kiosk from starting its kept log.**
- **Input:** Install the empty files `cache`, `a`, `b` and `c`, and then make the folder `tmp` and remove it. Start with `log` kept. Make the folder `tmp`, and append 512 bytes to `cache` until that fails. Then append a sale to `log`.
- **Right answer:** It succeeds, since about 4,000 sectors are free. Rule 14 and README.md say that a full overlay doesn't stop a kiosk from starting a log, and that a new file needs no room if the volume has a sector to spare. It does succeed if the installer never made `tmp`.
- **What it did:** It failed with `:overlay_full`. So it does if the kiosk itself made and removed `tmp` before its last restart, and committed both.

**3. Renaming or removing a large kept folder takes minutes.**
- **Input:** On 262,144 sectors, install `sales/today` with a file for each sale, and start with `sales` kept. Call `rename("sales/today", "sales/jan")` with 30,000 files, or `remove_tree("sales/today")` with 100,000.
- **Right answer:** A few seconds at most. Either call changes just a few entries and bits, and where nothing is kept they take under 1 ms and 0.15 s. Clearing last month's receipts is what `remove_tree` was asked for, and the kiosk can't sell meanwhile.
- **What it did:** The rename took 68 s, and the removal 180 s. Both grow with the square of the count, or worse: 10,000 files took 5 s and 0.7 s. README.md gives times for smaller folders only.

### For the owner to decide
README.md or NOTES.md names each of these but the last. I saw each happen, and each could hurt a user.
1. **Should a rename out of a kept path be able to lose sales?** With `sales` kept, `rename("sales/jan", "archive")` and a restart lose all that it held. They're lost even after `commit("archive")`, which succeeds and keeps an empty folder. README.md says to "commit the new name", but a folder needs `commit_tree`.
2. **Should rotating a log that isn't kept lose the old one?** Rename a committed `log` to `log.1`, sell into a new `log`, and commit that. After a restart, the earlier sales are gone, with no warning.
3. **Should `remove_tree` on a bare `Disk` survive a power cut?** With a cut after 512 bytes, the tree was half removed, and `Filter.start` refused the whole volume as `:damaged`. Rule 15 says whole or not at all, but the notes exempt a bare disk.
4. **May `remove_tree` refuse a folder with a kept path in it?** With `app/theme` kept, `remove_tree("app")` fails with `:bad_path`. The ticket asked for an ordinary change. This is NOTES.md's open question.
5. **May these stop the sales?**
   - After a committed file is renamed in to be the kept log, a sale fails with `:overlay_full` once junk fills the overlay.
   - After an uncommitted rename of a folder of 1,000 receipts, a new folder with the old name took only 232 committed receipts with the old names before `:overlay_full`.
   - With `var/log` kept and a file `var` installed, replacing that file with a folder makes the first sale fail with `:not_a_folder`.
   - On a volume of 700 sectors with a limit of 200, remove a file of 300,000 bytes and fill the other free sectors with junk. Kept sales fail with `:overlay_full` after 1,001.
6. **Should an update of the same size need that much free space again?** On 1,000 sectors, overwriting a kept file of 300,000 bytes fails with `:volume_full`.
7. **Should `commit_all([old, new])` work for any rename, as README.md suggests?** It fails with `:not_empty` for a folder that has contents, and with `:missing` if the old name was never committed.
8. **Should files have checksums?** With one byte of a sale changed in a saved image, the kiosk starts and reads the wrong sale.
