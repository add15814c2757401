# The volume's format

A sector has 512 bytes. Numbers are little-endian, and have 4 bytes unless a size is given. A link of 0 leads nowhere. Bytes that aren't in use are zero, so a change that's undone restores a sector exactly.

| Sectors | What they hold |
|-|-|
| 0 | The header: `FROZENV1`, and the number of sectors in the volume |
| From 1 | The bitmap. Bit `n % 8` of byte `n / 8` is set if sector `n` is in use |
| The next one | The first sector of the root folder |
| The rest of the volume | Files, folders and chains |
