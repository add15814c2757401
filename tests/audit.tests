// Checks of a volume's raw bytes, written from FORMAT.md without any of the package's code.

import frozen { Filter }

fn sector(image: [u8], number: Int) -> [u8] { image.chunk(number, 512) }

fn marked_sectors(image: [u8]) -> List<Int> {
  all = List.filled_by(image.load_le32(8), number => number)
  all.filter(number => ((image[512 + number / 8] >> (number % 8)) & 1) == 1)
}

fn chain(image: [u8], first: Int) -> List<Int> {
  if first == 0 { return [] }
  var numbers = chain(image, sector(image, first).load_le32(0))
  numbers.push(first)
  numbers
}

fn run(pair: [u8]) -> List<Int> {
  List.filled_by(pair.load_le32(4) - pair.load_le32(0), i => pair.load_le32(0) + i)
}

// Every sector that a folder and its contents take up.
fn sectors_under(image: [u8], folder: Int) -> List<Int> {
  var owned = chain(image, folder)
  for number in chain(image, folder) {
    for entry in sector(image, number)[4..].chunks(127) {
      if entry[0] == 2 { owned += sectors_under(image, entry.load_le32(1)) }
      if entry[0] != 1 { continue }

      owned += run(entry[9..])
      for link in chain(image, entry.load_le32(17)) {
        pairs = sector(image, link)
        owned.push(link)
        for i in 0..Int(pairs.load_le32(4)) { owned += run(pairs[8 + 8 * i..]) }
      }
    }
  }

  owned
}

// A bit is set for each sector that has one owner, and no sector has two.
pub fn expect_exact_bitmap(image: [u8]) {
  root = 1 + Int(image.load_le32(8)).ceil_div(4096)
  owned = List.filled_by(root, number => number) + sectors_under(image, root)
  expect owned.sorted() == marked_sectors(image)
}

pub fn audit(kiosk: Filter) {
  (session, real) = (kiosk.read_sectors(0, kiosk.sector_count()), kiosk.disk().image())
  expect_exact_bitmap(session)
  expect_exact_bitmap(real)

  // The overlay holds nothing that's free or the same as on the disk.
  changed = marked_sectors(session).count(at => sector(session, at) != sector(real, at))
  expect kiosk.overlay_size() == changed
}
