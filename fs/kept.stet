// The paths whose changes are committed as they're made.

import ../errors { Error }
import ./paths { Route, is_in_tree }

pub type KeptPaths { pub readonly routes: List<Route> }

// How a path stands toward the kept ones.
pub type Keeping =
  // It's a listed path, or below one.
  | kept
  // It isn't kept, but a path below it is.
  | above_kept
  | ordinary

pub fn KeptPaths.parse(listed: [Text]) -> KeptPaths fails Error {
  claim if succeeds { result.routes.size == listed.size }

  KeptPaths { routes: listed.map(path => Route.parse(path)) }
}

// Whether a route begins with all of some listed path's names.
pub spec fn KeptPaths.keeps(self, route: Route) -> Bool {
  any top in @routes { is_in_tree(route.path, top.path) }
}

pub fn KeptPaths.keeping(self, route: Route) -> Keeping {
  claim (result is :kept) == @keeps(route)

  var keeping = Keeping.ordinary
  for listed in @routes {
    if route.is_within(listed) { return :kept }
    if listed.is_within(route) { keeping = :above_kept }
  }

  keeping
}
