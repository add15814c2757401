# Notes

## Open questions
- **May an uncommitted removal stop the sales log?** Today it can. The driver reuses the removed file's space, and a log there stays in the overlay even once it's committed. With a limit of 64 and a large file removed, about 700 sales fill it. The driver could avoid space that the real volume still uses, but it would have to know of the filter, and a file that's removed and written again would no longer return to its original sectors.
- **Should a commit pack things before it's refused?** Today it doesn't, so on a nearly full volume two files may be refused together that fit one at a time. Likewise, it doesn't search for the slot that costs a full overlay least. A search would accept more, but leave more sectors held.
- **Which file system?** SPEC.md names none, so the simulated volume has a small one of its own, with an allocation bitmap and folder sectors that several entries share. It can't read a FAT or NTFS image.
- **Are "chosen files" kept without being asked for?** Taken as no. A change is kept once it's committed, so a kiosk commits its log after each sale.

## Rules that must always hold
1. After a restart, the volume holds exactly the original files plus the committed changes.
2. Committing one file never carries along a neighbor's edits, and never damages a neighbor.
3. A commit that needs an uncommitted parent folder creates only that folder, with none of its other contents.
4. A commit doesn't change what the running kiosk sees.
5. The overlay never outgrows its limit, and drops a sector that becomes free or returns to its original bytes.
6. A write or a commit that's refused changes nothing.
7. If the power fails during a commit, a restart finds all of that commit or none of it, even if the power fails again during the restart.
8. A write fails with `:overlay_full` only if the sectors that would then be held are over the limit.

## Other rules
- A name has 1 to 105 bytes, which is what an entry holds, and can't be `.` or `..`. Names are compared byte for byte, so case and accents matter. Extra slashes in a path are ignored.
- Committing a path that's in neither the session nor the real volume fails with `:missing`, so that a misspelled log isn't silently lost.
- A commit never removes what wasn't chosen. It's refused if it would remove a folder that still has contents on the real volume, or if a file there stands where a parent folder is needed.
- Committing only the new name of a renamed file makes a copy, and committing only the old name removes the file.
- A removal frees no space on the real volume until it's committed. A file that reuses that space is committed to other sectors, so its own stay in the overlay until a restart, or until the removal is committed and the file is committed again.
- A folder that the session replaced stays where it was on the real volume if it keeps any contents there. So a few sectors can stay in the overlay with nothing left to commit.
- A commit may need room in the overlay, to keep a sector that it changes as the session sees it. That's mostly after an uncommitted removal or rename. Without the room, it fails with `:overlay_full`.
- A commit puts things where the session has them if it can, and doesn't pack them. So on a nearly full volume, it can fail with `:volume_full` when a tighter layout would fit. At worst, each new entry takes a sector, and each file needs a chain for a run in every sector.
- Overwriting more sectors than the journal holds takes about as many free sectors during the commit. Without them, it fails with `:volume_full`.
- A free sector's contents are unspecified, and a commit may change them. So a caller with its own driver commits only between that driver's operations.
- A write to a sector that's free already is held, since a driver may set its bit afterward. It counts toward the limit like any other.
- A start or a restart with the power on calls off a simulated cut that hasn't come yet.
- A commit that fails with `:power_lost` may still count, if the cut came after it was decided.
- Writes to a bare `Disk` are for installing the original files, and aren't safe against a power cut.
