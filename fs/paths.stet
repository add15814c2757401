// Paths, and finding what they lead to.

import ../errors { Error }
import ./entry { Node, is_name }
import ./folders { Found }
import ./view { View }

// A path that has been checked, in its one spelling: the names that lead from the root folder, with
// a slash between each two. The root's is empty.
pub type Route { pub readonly path: Text }

Route is Ordered

Route is Shown {
  fn text(self) -> Text { @path }
}

// Slashes that are doubled, or at either end, make no difference.
pub fn Route.parse(path: Str) -> Route fails Error {
  var has_extra_slash = false
  for name in path.split('/') {
    if name.is_empty() { has_extra_slash = true } else if not is_name(name) { fail :bad_path(path) }
  }

  if not has_extra_slash { return Route { path } }
  Route.of_names(path.split('/').filter(name => not name.is_empty()))
}

// Parses a path for a call that needs an entry, which the root folder doesn't have.
pub fn Route.parse_below_root(path: Str) -> Route fails Error {
  route = Route.parse(path)
  if route.is_root() { fail :bad_path(path) }
  route
}

pub fn Route.into_path(take self) -> Text { take @path }

pub fn Route.is_root(self) -> Bool { @path.is_empty() }

pub fn Route.names(self) -> List<Str> {
  if @is_root() { [] } else { @path.split('/').list() }
}

pub fn Route.name(self) -> Str { @path.cut_last('/').1 else @path }

pub fn Route.parent(self) -> Route { Route { path: @path[..@path.find_last('/') else 0] } }

// These two take names that are known to be valid, such as an entry's or another route's.
pub fn Route.of_names(names: [Str]) -> Route { Route { path: names.join("/") } }

pub fn Route.child(self, name: Str) -> Route {
  Route { path: if @is_root() { name } else { "{@path}/{name}" } }
}

// Whether this route is the other, or lies below it.
pub fn Route.is_within(self, top: Route) -> Bool {
  claim result == is_in_tree(@path, top.path)

  if top.is_root() { return true }
  rest = @path.strip_prefix(top.path) else return false
  rest.is_empty() or rest[0] == '/'
}

pub spec fn is_in_tree(path: [u8], top: [u8]) -> Bool {
  top.is_empty() or path == top or (path.starts_with(top) and path.get(top.size) == '/')
}

// Returns the entry at the end of a route, which mustn't be the root's.
pub fn locate(view: View, route: Route) -> Found? fails Error {
  claim if succeeds and result is some(found) { folders.is_found(view, found, route.name()) }

  var folder = view.layout.root()
  if route.path.cut_last('/') is (above, some(_)) {
    for name in above.split('/') {
      :folder(inner) = (try folders.find(view, folder, name)).entry.node else return none
      folder = inner
    }
  }

  folders.find(view, folder, route.name())
}

pub fn node_at(view: View, route: Route) -> Node? fails Error {
  if route.is_root() { return Node.folder(view.layout.root()) }
  locate(view, route)?.entry.node
}

pub fn folder_at(view: View, route: Route) -> Int fails Error {
  node = node_at(view, route) else fail :missing("{route}")
  :folder(folder) = node else fail :not_a_folder("{route}")
  folder
}
