// Checks of a volume's raw bytes, written from FORMAT.md without any of the package's code.

import frozen { Filter }

fn sector(image: [u8], number: Int) -> [u8] { image.chunk(number, 512) }

pub fn bitmap_size(image: [u8]) -> Int { Int(image.load_le32(8)).ceil_div(4096) }

pub fn is_marked(image: [u8], number: Int) -> Bool {
  ((image[512 + number / 8] >> (number % 8)) & 1) == 1
}

fn all_sectors(image: [u8]) -> List<Int> { List.filled_by(image.load_le32(8), number => number) }

fn marked_sectors(image: [u8]) -> List<Int> {
  all_sectors(image).filter(at => is_marked(image, at))
}

pub fn free_sectors(image: [u8]) -> List<Int> {
  all_sectors(image).filter(at => not is_marked(image, at))
}

fn chain(image: [u8], first: Int) -> List<Int> {
  if first == 0 { return [] }
  [first] + chain(image, sector(image, first).load_le32(0))
}

fn run(pair: [u8]) -> List<Int> {
  List.filled_by(pair.load_le32(4) - pair.load_le32(0), i => pair.load_le32(0) + i)
}

// The sectors that a file or a folder takes up itself. A folder has only a chain.
pub data Space { is_folder: Bool = false, chain: List<Int> = [], runs: List<List<Int>> = [] }

pub fn Space.sectors(self) -> List<Int> { @chain + @runs.flat_map(run => run) }

fn space_of(image: [u8], entry: [u8]) -> Space {
  if entry[0] == 2 {
    return Space { is_folder: true, chain: chain(image, entry.load_le32(1)) }
  }

  var space = Space { chain: chain(image, entry.load_le32(17)) }
  if entry.load_le64(1) > 0 { space.runs.push(run(entry[9..])) }
  for link in space.chain {
    pairs = sector(image, link)
    for i in 0..Int(pairs.load_le32(4)) { space.runs.push(run(pairs[8 + 8 * i..])) }
  }

  space
}

// Finds every file and folder by its path. The root's is empty.
pub fn spaces(image: [u8]) -> Map<Text, Space> {
  var found = Map<Text, Space>(), waiting: List<Text> = [""]
  found[""] = Space { is_folder: true, chain: chain(image, 1 + bitmap_size(image)) }
  while waiting.pop() is some(folder) {
    for number in copy found[folder].chain {
      for entry in sector(image, number)[4..].chunks(127) {
        if entry[0] == 0 { continue }

        path = "{folder}/{entry[22..22 + Int(entry[21])].utf8_lossy()}".trim_prefix("/")
        expect not found.has(path)
        found[path] = space_of(image, entry)
        if entry[0] == 2 { waiting.push(path) }
      }
    }
  }

  found
}

pub fn has_vacant_slot(image: [u8], folder: Space) -> Bool {
  folder.chain.any(number => sector(image, number)[4..].chunks(127).any(entry => entry[0] == 0))
}

// A bit is set for each sector that has one owner, and no sector has two.
pub fn expect_exact_bitmap(image: [u8]) {
  reserved = List.filled_by(1 + bitmap_size(image), number => number)
  owned = reserved + spaces(image).values().flat_map(space => space.sectors())
  expect owned.sorted() == marked_sectors(image)
}

// `scribbled` has the sectors that were written while they were free, and still are.
pub fn audit(kiosk: Filter, scribbled: [Int] = []) {
  (session, real) = (kiosk.read_sectors(0, kiosk.sector_count()), kiosk.disk().image())
  expect_exact_bitmap(session)
  expect_exact_bitmap(real)

  // The overlay holds nothing else that's free, and nothing that's the same as on the disk.
  changed =
    (marked_sectors(session) + scribbled).count(at => sector(session, at) != sector(real, at))
  expect kiosk.overlay_size() == changed
}
