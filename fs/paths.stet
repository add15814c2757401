// Paths, and finding what they lead to.

import ../errors { Error }
import ./entry { Node, is_name }
import ./folders { Found }
import ./view { View }

// The names that lead from the root folder. The root itself has none.
pub data Route { names: List<Str> }

Route is Shown {
  fn text(self) -> Text { @names.join("/") }
}

// Slashes that are doubled, or at either end, make no difference.
pub fn Route.parse(path: Str) -> Route fails Error {
  names = path.split('/').filter(name => not name.is_empty())
  if not names.all(is_name) { fail :bad_path(path) }
  Route { names }
}

// Parses a path for a call that needs an entry, which the root folder doesn't have.
pub fn Route.parse_below_root(path: Str) -> Route fails Error {
  route = Route.parse(path)
  if route.names.is_empty() { fail :bad_path(path) }
  route
}

pub fn Route.prefix(self, depth: Int) -> Route { Route { names: @names[..depth] } }

pub fn Route.parent(self) -> Route { @prefix(@names.size - 1) }

pub fn Route.name(self) -> Str { @names[@names.size - 1] }

// Returns the entry at the end of a route, which mustn't be the root's.
pub fn locate(view: View, route: Route) -> Found? fails Error {
  claim if succeeds and result is some(found) { folders.is_found(view, found, route.name()) }

  var folder = view.layout.root()
  for name in route.parent().names {
    :folder(inner) = (try folders.find(view, folder, name)).entry.node else return none
    folder = inner
  }

  folders.find(view, folder, route.name())
}

pub fn node_at(view: View, route: Route) -> Node? fails Error {
  if route.names.is_empty() { return Node.folder(view.layout.root()) }
  locate(view, route)?.entry.node
}

pub fn folder_at(view: View, route: Route) -> Int fails Error {
  node = node_at(view, route) else fail :missing("{route}")
  :folder(folder) = node else fail :not_a_folder("{route}")
  folder
}
