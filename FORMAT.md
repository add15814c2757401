# The volume's format

A sector has 512 bytes. Numbers are little-endian, and have 4 bytes unless a size is given. A link of 0 leads nowhere. Bytes that aren't in use are zero, so a change that's undone restores a sector exactly.

| Sectors | What they hold |
|-|-|
| 0 | The header: `FROZENV1`, and the number of sectors in the volume |
| From 1 | The bitmap. Bit `n % 8` of byte `n / 8` is set if sector `n` is in use |
| The next one | The first sector of the root folder |
| The rest of the volume | Files, folders and chains |
| The one after the volume | The journal's head |
| 16 more, and 2 for each sector of the bitmap | The journal's area |

## Chains
Each sector of a chain begins with a link to the next. In a *chain of pairs*, a count follows, and then up to 63 pairs of numbers.

## Files
A file's bytes lie in runs of sectors. A run is stored as its first sector and the one after its last. A file's *location* is its size (8 bytes), its first run, and a link to a chain of pairs that has its other runs.

## Folders
A folder is a chain. Each of its sectors has four entries of 127 bytes after the link. A sector whose last entry is removed is freed, unless it's the folder's first.

| Offset | Size | Field |
|-|-|-|
| 0 | 1 | The kind: 0 for a vacant slot, 1 for a file, 2 for a folder |
| 1 | 20 | A file's location, or a folder's first sector |
| 21 | 1 | The size of the name |
| 22 | 105 | The name, in UTF-8 |

## The journal
A commit writes in this order:
1. Sectors that were free, which nothing refers to yet.
2. A staged copy of each other sector's new contents, and a chain of pairs that lists each target with its copy. The chain starts at the first sector of the journal's area. What doesn't fit there goes in free sectors, without allocating them.
3. `COMMIT`, at the start of the journal's head. From here on, the commit counts.
4. The targets.
5. Zeros in the head.

A restart that finds `COMMIT` in the head repeats the last two steps.
