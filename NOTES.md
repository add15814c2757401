# Notes

## Rules that must always hold
Tickets cite these by number, so each has the one that it was first given. Rule 12 is now part of 1 and 2, 13 is part of 6, and 16 is part of 15.

- **Rule 1.** After a restart, the volume holds exactly the original files plus the committed changes. Those include each successful kept call's changes at its kept paths.
- **Rule 2.** Committing one file never carries along a neighbor's edits, and never damages a neighbor. Committing a tree never carries along anything outside it, and a kept call nothing but the kept paths that it names.
- **Rule 3.** A commit that needs an uncommitted parent folder creates only that folder, with none of its other contents.
- **Rule 4.** A commit doesn't change what the running kiosk sees.
- **Rule 5.** The overlay never outgrows its limit, and drops a sector that becomes free or returns to its original bytes.
- **Rule 6.** A write, a commit or a kept call that's refused changes neither the running kiosk nor the real volume.
- **Rule 7.** If the power fails during a commit or a kept call, a restart finds all of it or none, even if the power fails again during the restart.
- **Rule 8.** A write or a removal fails with `:overlay_full` only if the sectors that would then be held are over the limit. For a kept call, those are the ones left once its commit is done.
- **Rule 9.** While the volume has room that neither the session nor the real volume uses, an uncommitted removal, shrink or replacement costs a few sectors of overlay, however much the package's own calls write and commit afterward. So a kiosk that commits each sale can sell all day. If a removed tree's folders are made again and committed, each one that still has old contents on the real volume counts as an uncommitted removal of its own, and may cost two sectors until `commit_tree` clears it.
- **Rule 10.** A write that isn't kept fails with `:volume_full` only if that one write would on a bare disk with the session's sectors. A kept one also fails if its commit would.
- **Rule 11.** A file that's removed or shrunk, and at once written back under the same path with its original bytes, returns to its sectors.
- **Rule 14.** While the volume has room, a kiosk can start a kept log and go on selling into it, however much junk fills the overlay. What was renamed in from the real volume can need room only until both names are committed.
- **Rule 15.** A folder is removed whole or not at all, and nothing outside it changes. Every sector that it and its contents took is free afterward, just as if each had been removed by itself.
- **Rule 17.** While the volume has room, a kiosk that commits each change that it makes can go on all day with a few sectors held, in whichever order it commits the paths. Replacing a file with an equal one is such a change, though `uncommitted` doesn't list it. A renamed folder is the exception: committing its paths one at a time, in a scattered order, can fail with `:overlay_full`, and `commit_tree` is the way to commit it.

## Other rules
- A kept call commits its kept paths even if it changes nothing itself, as when it appends no bytes or renames a path to itself.
- If the overlay is too full for a kept call's new entry to share a folder's sector, the entry gets a sector of its own. If the volume has none to spare, the error is still `:overlay_full`.
- A path that's kept doesn't count as above a kept path, even if the list has another inside it.
- Only a folder is refused a rename from or to a path above a kept one, even a rename to itself. The error names that path. A source that doesn't exist is still `:missing`.
- `remove_tree` is refused above a kept path only while that path exists in the running kiosk. Otherwise it's an ordinary change there.
- Keeping out of a removed file's space can split a file, whose chain then takes a sector. So over a day, the volume can fill a few sectors sooner than a bare disk would.
- The volume has the package's own file system. It can't read a FAT or NTFS image.
- A name has 1 to 105 bytes, which is what an entry holds, and can't be `.` or `..`. Names are compared byte for byte, so case and accents matter. Extra slashes in a path are ignored.
- Committing a path that's in neither the session nor the real volume fails with `:missing`, so that a misspelled log isn't silently lost.
- A commit never removes what wasn't chosen. It's refused if it would remove a folder that still has contents on the real volume, or if a file there stands where a parent folder is needed.
- Committing only the new name of a renamed file makes a copy, and committing only the old name removes the file. `commit_tree` commits just the name that's inside its folder.
- If there's no room to move what was replaced by an equal file or folder, `commit_tree` keeps just what `uncommitted` lists, and the rest stays in the overlay.
- A removal frees no space on the real volume until it's committed. A write that doesn't fit in the other room may reuse that space, for all of its new sectors. Such a file is committed to other sectors, so its own stay in the overlay until a restart, or until the removal is committed.
- A file's original bytes are those on the real volume. If it's removed or shrunk and then written with others, only the sectors that match go back, and the rest are placed as a new file's are.
- What's committed while its place is taken goes elsewhere on the real volume. The commit that frees the place moves it there, unless it has changed since. If there's no room for that, a later commit does. So a commit may move a file that wasn't chosen, though it never changes one.
- A commit may need room in the overlay, to keep a sector that it changes as the session sees it. That's mostly after an uncommitted removal or rename. Without the room, it fails with `:overlay_full`.
- A commit puts things where the session has them if it can, and needn't pack them or search for the cheapest slot before it refuses. So on a nearly full volume, it can fail with `:volume_full` when a tighter layout would fit. At worst, each new entry takes a sector, and each file needs a chain for a run in every sector.
- Overwriting more sectors than the journal holds takes about as many free sectors during the commit. Without them, it fails with `:volume_full`.
- A free sector's contents are unspecified, and a commit may change them. So a caller with its own driver commits only between that driver's operations.
- A write to a sector that's free already is held, since a driver may set its bit afterward. It counts toward the limit like any other.
- A start or a restart with the power on calls off a simulated cut that hasn't come yet.
- A commit that fails with `:power_lost` may still count, if the cut came after it was decided.
- Writes to a bare `Disk` are for installing the original files, and aren't safe against a power cut.
