// The bytes of one entry in a folder.

import ../block/sectors { Run }
import ../errors { Error }
import ./extents { Location }

pub const entry_size = 127

// These are stored as their positions, so keep their order.
type Kind = vacant | file | folder

// Where each field begins. The kind is the first byte.
const folder_at = 1
const size_at = 1
const start_at = 9
const end_at = 13
const more_at = 17
const name_size_at = 21
const name_at = 22

pub const max_name_size = entry_size - name_at

// A folder is known by its first sector.
pub type Node = file(Location) | folder(Int)

pub data Entry { name: Text, node: Node }

pub fn Entry.is_folder(self) -> Bool { @node is :folder(_) }

pub fn is_name(name: Str) -> Bool {
  1 <= name.size <= max_name_size and name != "." and name != ".." and not name.has('/')
}

// Whether these bytes are an entry with this name, as FORMAT.md describes it.
pub spec fn is_named(bytes: [u8], name: [u8]) -> Bool {
  bytes.size == 127
    and bytes[0] != 0
    and bytes[21] == name.size
    and name.size <= 105
    and bytes[22..22 + name.size] == name
}

pub fn is_vacant(bytes: [u8]) -> Bool { bytes[0] == Int(Kind.vacant) }

// Lets a search pass over an entry without decoding it.
pub fn has_name(bytes: [u8], name: Str) -> Bool {
  require bytes.size == entry_size
  claim result == is_named(bytes, name)

  bytes[name_size_at] == name.size and bytes[name_at..].starts_with(name) and not is_vacant(bytes)
}

// Returns the bytes of an entry's name, or none if its size is impossible.
pub fn name_in(bytes: [u8]) -> [u8]? { bytes.slice(name_at, name_at + Int(bytes[name_size_at])) }

pub fn Entry.encode(self) -> [u8; entry_size] {
  claim is_named(result, @name)

  var bytes = [u8(0); entry_size]
  match @node {
    :file(location) => {
      bytes[0] = u8(Int(Kind.file))
      bytes.store_le64(size_at, u64(location.size))
      bytes.store_le32(start_at, u32(location.first.start))
      bytes.store_le32(end_at, u32(location.first.end))
      bytes.store_le32(more_at, u32(location.more))
    }
    :folder(first) => {
      bytes[0] = u8(Int(Kind.folder))
      bytes.store_le32(folder_at, u32(first))
    }
  }

  bytes[name_size_at] = u8(@name.size)
  bytes[name_at..name_at + @name.size].copy_from(@name)
  bytes
}

pub fn Entry.decode(bytes: [u8]) -> Entry fails Error {
  require bytes.size == entry_size
  claim if succeeds { is_named(bytes, result.name) }

  name = decode_name(bytes) else fail :damaged("an entry has a bad name")
  node: Node = match Kind.all.get(bytes[0]) {
    some(:file) => :file(Location {
      size: Size.of(bytes.load_le64(size_at)) else fail :damaged("{name} has an impossible size"),
      first: Run { start: bytes.load_le32(start_at), end: bytes.load_le32(end_at) },
      more: bytes.load_le32(more_at),
    })
    some(:folder) => :folder(bytes.load_le32(folder_at))
    else => fail :damaged("{name} is neither a file nor a folder")
  }

  Entry { name, node }
}

fn decode_name(bytes: [u8]) -> Str? {
  stored = try name_in(bytes)
  name = try stored.utf8()
  if is_name(name) { name } else { none }
}
