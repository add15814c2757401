// Claims about the driver's calls on a filter. The driver can't state them, since it's written for
// any volume.

import ./errors { Error }
import ./filter/filter { Filter }
import ./fs/volume { Volume }

pub type Call =
  | write(Text, List<u8>)
  | append(Text, List<u8>)
  | make_folder(Text)
  | remove(Text)
  | remove_tree(Text)
  | rename(Text, Text)

pub fn make_call(edit kiosk: Filter, call: Call) fails Error {
  // Kept or not, a call that's refused changes nothing.
  claim if fails and kiosk.disk().has_power() { identical(kiosk, old kiosk) }

  claim if (old kiosk).keeps_nothing() { identical(kiosk.disk(), (old kiosk).disk()) }

  match call {
    :write(path, bytes) => kiosk.write_file(path, bytes)
    :append(path, bytes) => kiosk.append_file(path, bytes)
    :make_folder(path) => kiosk.make_folder(path)
    :remove(path) => kiosk.remove(path)
    :remove_tree(path) => kiosk.remove_tree(path)
    :rename(source, target) => kiosk.rename(source, target)
  }
}
