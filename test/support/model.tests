// What a kiosk should do, worked out on two maps of paths to contents, without the package's code.

import ./kiosks { Tree }
import ./steps { Step, is_in_tree, parent_of }

pub data Model { session: Tree = Map(), saved: Tree = Map(), kept: List<Text> = [] }

fn is_file(files: Tree, path: Str) -> Bool { files.get(path) is some(some(_)) }

pub fn is_folder(files: Tree, path: Str) -> Bool { files.get(path) is some(none) }

fn has_no_orphans(files: Tree) -> Bool {
  files.all((path, _) => if parent_of(path) is some(parent) {
    is_folder(files, parent)
  } else {
    true
  })
}

// Returns the state after a step, or none if the step should be refused.
pub fn Model.after(self, step: Step) -> Model? {
  if step is :rename(source, target) and is_folder(@session, source) {
    if @is_above_kept(source) or @is_above_kept(target) { return none }
  }

  if step is :remove_tree(top) and @is_above_kept(top) {
    if @kept.any(path => is_in_tree(path, top) and @session.has(path)) { return none }
  }

  changed = try @after_plain(step)
  tops = step.kept_paths(@kept)
  if tops.is_empty() { return changed }
  changed.after_plain(
    :commit(changed.paths().filter(path => tops.any(top => is_in_tree(path, top))))
  )
}

fn Model.is_above_kept(self, path: Str) -> Bool {
  @kept.any(top => is_in_tree(top, path)) and not @kept.any(top => is_in_tree(path, top))
}

// What `after` would return if no path were kept.
fn Model.after_plain(self, step: Step) -> Model? {
  var session = copy @session, saved = copy @saved
  match step {
    :write(path, text) | :append(path, text) => {
      if is_folder(session, path) { return none }
      start: List<u8> = if step is :append(_, _) and session.get(path) is some(some(bytes)) {
        bytes
      } else {
        []
      }

      session[path] = concat([start, text])
    }
    :make_folder(path) => if session.put(path, none) is not none { return none }
    :remove(path) => if session.swap_remove(path) is none { return none }
    :remove_tree(top) => {
      if not session.has(top) { return none }
      session.retain((path, _) => not is_in_tree(path, top))
    }
    :rename(source, target) => session = try renamed(session, source, target)
    :commit(paths) => saved = try @committed(paths)
    :commit_tree(top) => {
      if top != "" and not @paths().has(top) { return none }
      saved = try @committed(@paths().filter(path => is_in_tree(path, top)))
    }
    :restart => session = saved
    :scribble(_, _) => {}
  }

  if session.any((path, _) => path.split('/').any(name => name.size > 105)) { return none }
  if has_no_orphans(session) and has_no_orphans(saved) {
    Model { session, saved, kept: @kept }
  } else {
    none
  }
}

fn renamed(files: Tree, source: Str, target: Str) -> Tree? {
  if not files.has(source) { return none }
  if source == target { return files }
  if files.has(target) and not (is_file(files, source) and is_file(files, target)) { return none }

  var moved = files.filter((path, _) => not "{path}/".starts_with("{source}/"))
  for path, contents in files {
    if "{path}/".starts_with("{source}/") { moved[target + path[source.size..]] = contents }
  }

  moved
}

fn Model.committed(self, paths: [Text]) -> Tree? {
  var saved = @saved.filter((path, _) => not paths.has(path))
  for path in paths {
    if @session.get(path) is some(contents) {
      saved[path] = contents
      var above = path[..]
      while parent_of(above) is some(parent) {
        if not saved.has(parent) { saved[parent] = none }
        above = parent
      }
    } else if not @saved.has(path) {
      return none
    }
  }

  saved
}

pub fn Model.paths(self) -> List<Text> { Set.of(@session.keys() + @saved.keys()).keys().sorted() }

pub fn Model.uncommitted(self) -> List<Text> {
  @paths().filter(path => @session.get(path) != @saved.get(path))
}
