# Notes

## Open questions
- **Which file system?** SPEC.md names none, so the simulated volume has a small one of its own, with an allocation bitmap and folder sectors that several entries share. It can't read a FAT or NTFS image.
- **Are "chosen files" kept without being asked for?** Taken as no. A change is kept once it's committed, so a kiosk commits its log after each sale.

## Rules that must always hold
1. After a restart, the volume holds exactly the original files plus the committed changes.
2. Committing one file never carries along a neighbor's edits, and never damages a neighbor.
3. A commit that needs an uncommitted parent folder creates only that folder, with none of its other contents.
4. A commit doesn't change what the running kiosk sees.
5. The overlay never outgrows its limit, and drops a sector that becomes free or returns to its original bytes.
6. A write or a commit that's refused changes nothing.
7. If the power fails during a commit, a restart finds all of that commit or none of it.
