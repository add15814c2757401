// Stands in for a caller's own driver, which puts new files in a removed one's space. It's the
// package's driver with the filter hidden from it, and so is quick even on a large volume.

import frozen { Filter, Volume }
import ../../block/sectors { Patch }
import ../../fs/view { View }
import ./steps { Step, edit_files }

type Hidden { kiosk: Filter }

Hidden is Volume {
  fn view(self) -> View {
    seen = @kiosk.view()
    View {
      layout: seen.layout,
      disk: seen.disk,
      draft: seen.overlay else panic("a filter has one"),
    }
  }

  fn store(edit self, writes: Patch) { @kiosk.store(writes) }
}

pub type Driver = aware | unaware

pub fn Driver.run(self, edit kiosk: Filter, step: Step) {
  if self is :aware { return edit_files(edit kiosk, step) }

  var hidden = Hidden { kiosk: replace(edit kiosk, Filter.start(frozen.format(3), 0)) }
  edit_files(edit hidden, step)
  kiosk = take hidden.kiosk
}
