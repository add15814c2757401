// What a kiosk can be asked to do in a random day.

import frozen { Disk, Filter, Volume }
import random { Rng }

pub type Step =
  | write(Text, Text)
  | append(Text, Text)
  | make_folder(Text)
  | remove(Text)
  | remove_tree(Text)
  | rename(Text, Text)
  | commit(List<Text>)
  | commit_tree(Text)
  | restart
  // Writes to a sector that the session has free, as a driver may before it sets the bit.
  | scribble(Int, Text)

pub fn Step.is_commit(self) -> Bool { self is :commit(_) | :commit_tree(_) }

// Returns the kept paths that a call for files names.
pub fn Step.kept_paths(self, kept: [Text]) -> List<Text> {
  named: List<Text> = match self {
    :write(path, _)
      | :append(path, _)
      | :make_folder(path)
      | :remove(path)
      | :remove_tree(path) => [path]
    :rename(source, target) => [source, target]
    :commit(_) | :commit_tree(_) | :restart | :scribble(_, _) => []
  }

  named.filter(path => kept.any(top => is_in_tree(path, top)))
}

// Returns the same step, taken in a folder and not at the root.
pub fn Step.inside(self, folder: Str) -> Step {
  match self {
    :write(path, text) => :write("{folder}/{path}", text)
    :append(path, text) => :append("{folder}/{path}", text)
    :make_folder(path) => :make_folder("{folder}/{path}")
    :remove(path) => :remove("{folder}/{path}")
    :remove_tree(path) => :remove_tree("{folder}/{path}")
    :rename(source, target) => :rename("{folder}/{source}", "{folder}/{target}")
    :commit(paths) => :commit(paths.map(path => "{folder}/{path}"))
    :commit_tree(path) => :commit_tree("{folder}/{path}")
    :restart | :scribble(_, _) => self
  }
}

pub fn take_step(edit kiosk: Filter, step: Step) {
  match step {
    :commit(paths) => kiosk.commit_all(paths)
    :commit_tree(path) => kiosk.commit_tree(path)
    :restart => kiosk.restart()
    :scribble(number, text) => kiosk.write_sectors(number, text)
    else => edit_files(edit kiosk, step)
  }
}

// Takes a step as a caller with a driver of its own would, one sector at a time and in any order.
pub fn take_step_by_sectors(edit rng: Rng, edit kiosk: Filter, step: Step) {
  if step.is_commit() or step is :restart | :scribble(_, _) { return take_step(edit kiosk, step) }

  seen = session_as_disk(kiosk)
  var scratch = copy seen
  edit_files(edit scratch, step)

  var numbers = List.filled_by(kiosk.sector_count(), number => number)
  numbers.retain(number => scratch.sectors[number] != seen.sectors[number])
  rng.shuffle(edit numbers)
  for number in numbers { kiosk.write_sectors(number, scratch.sectors[number]) }
}

// Returns a bare disk with the sectors that the session sees.
pub fn session_as_disk(kiosk: Filter) -> Disk {
  seen = kiosk.read_sectors(0, kiosk.sector_count())
  Disk.from_image(concat([seen, kiosk.disk().image()[seen.size..]]))
}

pub fn edit_files(edit volume: any Volume, step: Step) {
  match step {
    :write(path, text) => volume.write_file(path, text)
    :append(path, text) => volume.append_file(path, text)
    :make_folder(path) => volume.make_folder(path)
    :remove(path) => volume.remove(path)
    :remove_tree(path) => volume.remove_tree(path)
    :rename(source, target) => volume.rename(source, target)
    :commit(_) | :commit_tree(_) | :restart | :scribble(_, _) => panic("{step} needs a filter")
  }
}

pub fn parent_of(path: Str) -> Str? { path[..try path.find_last('/')] }

pub fn is_in_tree(path: Str, top: Str) -> Bool { top == "" or "{path}/".starts_with("{top}/") }
