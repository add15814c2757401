// The paths whose changes are committed as they're made.

import ../errors { Error }
import ./paths { Route }

// Each path is held as its names.
pub type KeptPaths { pub readonly paths: List<List<Text>> }

// How a path stands toward the kept ones.
pub type Keeping =
  // It's a listed path, or below one.
  | kept
  // It isn't kept, but a path below it is.
  | above_kept
  | ordinary

pub fn KeptPaths.parse(listed: [Text]) -> KeptPaths fails Error {
  claim if succeeds { result.paths.size == listed.size }

  KeptPaths { paths: listed.map(path => Route.parse(path).names.map(name => copy name)) }
}

// Whether a route begins with all of some listed path's names.
pub spec fn KeptPaths.keeps(self, route: Route) -> Bool {
  any names in @paths {
    names.size <= route.names.size and every depth, name in names { route.names[depth] == name }
  }
}

pub fn KeptPaths.keeping(self, route: Route) -> Keeping {
  claim (result is :kept) == @keeps(route)

  var keeping = Keeping.ordinary
  for names in @paths {
    if not are_on_one_branch(names, route.names) { continue }
    if names.size <= route.names.size { return :kept }
    keeping = :above_kept
  }

  keeping
}

// Whether either path begins with all of the other's names.
fn are_on_one_branch(one: [Text], other: [Str]) -> Bool {
  for depth in 0..min(one.size, other.size) {
    if one[depth] != other[depth] { return false }
  }

  true
}
