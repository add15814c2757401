// What a kiosk can be asked to do in a random day.

import frozen { Filter, Volume }

pub type Step =
  | write(Text, Text)
  | append(Text, Text)
  | make_folder(Text)
  | remove(Text)
  | rename(Text, Text)
  | commit(List<Text>)
  | restart

pub fn take_step(edit kiosk: Filter, step: Step) {
  match step {
    :write(path, text) => kiosk.write_file(path, text)
    :append(path, text) => kiosk.append_file(path, text)
    :make_folder(path) => kiosk.make_folder(path)
    :remove(path) => kiosk.remove(path)
    :rename(source, target) => kiosk.rename(source, target)
    :commit(paths) => kiosk.commit_all(paths)
    :restart => kiosk.restart()
  }
}

pub fn parent_of(path: Str) -> Str? { path[..try path.find_last('/')] }
