// A volume's sectors as one operation sees them. The operation writes only to its own draft, so if
// it fails partway, there's nothing to undo.

import ../block/sectors { Patch, Sector, blank }
import ./layout { Layout }

pub data View { layout: Layout, disk: [Sector], overlay: read Patch? = none, draft: Patch = Map() }

// What `sector` returns, for claims. Off the disk it's blank.
pub spec fn View.at(self, number: Int) -> Sector {
  if @draft.get(number) is some(bytes) { return bytes }
  if @overlay is some(held) and held.get(number) is some(bytes) { return bytes }
  @disk.get(number) else blank
}

// Whether two views differ in nothing but their drafts.
pub spec fn View.has_base_of(self, other: View) -> Bool {
  @layout == other.layout and @disk == other.disk and identical(@overlay, other.overlay)
}

// The volume as the disk has it, without the overlay or the draft.
pub fn View.real(self) -> View { View { layout: @layout, disk: @disk } }

pub fn View.sector(self, number: Int) -> read Sector {
  claim result == @at(number)

  if @draft.get(number) is some(bytes) { return bytes }
  if @overlay is some(held) and held.get(number) is some(bytes) { return bytes }
  @disk[number]
}

// Returns the draft's copy of a sector, to change in place.
pub fn View.edit_sector(edit self, number: Int) -> edit Sector {
  if not @draft.has(number) { @draft[number] = @sector(number) }
  @draft[number]
}
