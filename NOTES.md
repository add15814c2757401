# Notes

## Rules that must always hold
Tickets cite these by number, so each has the one that it was first given. Rule 12 is now part of 1 and 2, 13 is part of 6, and 16 is part of 15.

- **Rule 1.** After a restart, the volume holds exactly the original files plus the committed changes. Those include each successful kept call's changes at its kept paths.
- **Rule 2.** Committing one file never carries along a neighbor's edits, and never damages a neighbor. Committing a tree never carries along anything outside it, and a kept call nothing but the kept paths that it names.
- **Rule 3.** A commit that needs an uncommitted parent folder creates only that folder, with none of its other contents.
- **Rule 4.** A commit doesn't change what the running kiosk sees.
- **Rule 5.** The overlay never outgrows its limit, and drops a sector that becomes free or returns to its original bytes.
- **Rule 6.** A write, a commit or a kept call that's refused changes neither the running kiosk nor the real volume.
- **Rule 7.** If the power fails during a commit or a kept call, a restart finds all of it or none, even if the power fails again during the restart.
- **Rule 8.** A write or a removal fails with `:overlay_full` only if the sectors that would then be held are over the limit. For a kept call, those are the ones left once its commit is done.
- **Rule 9.** While the volume has room that neither the session nor the real volume uses, an uncommitted removal, shrink or replacement costs a few sectors of overlay, however much the package's own calls write and commit afterward. So a kiosk that commits each sale can sell all day. If a removed tree's folders are made again and committed, each one that still has old contents on the real volume counts as an uncommitted removal of its own, and may cost two sectors until `commit_tree` clears it.
- **Rule 10.** A write that isn't kept fails with `:volume_full` only if that one write would on a bare disk with the session's sectors. A kept one also fails if its commit would.
- **Rule 11.** A file that's removed or shrunk, and at once written back under the same path with its original bytes, returns to its sectors.
- **Rule 14.** While the volume has room, a kiosk can start a kept log and go on selling into it, however much junk fills the overlay. What was renamed in from the real volume can need room only until both names are committed.
- **Rule 15.** A folder is removed whole or not at all, and nothing outside it changes. Every sector that it and its contents took is free afterward, just as if each had been removed by itself.
- **Rule 17.** While the volume has room, a kiosk that commits each change that it makes can go on all day with a few sectors held, in whichever order it commits the paths. Replacing a file with an equal one is such a change, though `uncommitted` doesn't list it. A renamed folder is the exception: committing its paths one at a time, in a scattered order, can fail with `:overlay_full`, and `commit_tree` is the way to commit it.

## Other rules
- A kept call commits its kept paths even if it changes nothing itself, as when it appends no bytes or renames a path to itself.
- If the overlay is too full for a kept call's new entry to share a folder's sector, and the volume has no sector to spare for it, the error is `:overlay_full`.
- A path that's kept doesn't count as above a kept path, even if the list has another inside it.
- A folder is refused a rename from or to a path above a kept one even if it's renamed to itself, and the error names that path. A file isn't refused.
- If there's no room to move what was replaced by an equal file or folder, `commit_tree` commits just what `uncommitted` lists, and the rest stays in the overlay.
- Staying out of a removed file's space can split a file, whose chain then takes a sector. So over a day, the volume can fill a few sectors sooner than a bare disk would. A write that doesn't fit outside that space may use it for all of its new sectors.
- A file's original bytes are those on the real volume. If it's removed or shrunk and then written with others, only the sectors that match go back, and the rest are placed as a new file's are.
- A commit puts things where the session has them if it can, and needn't search for the cheapest slot before it refuses. At worst, each new entry takes a sector, and each file needs a chain for a run in every sector.
- A free sector's contents are unspecified, and a commit may change them. So a caller with its own driver commits only between that driver's operations.
- A write to a sector that's free already is held, and counts toward the limit, since a driver may set its bit afterward.
- A start or a restart with the power on calls off a simulated cut that hasn't come yet.
