type Piece = a | ab | slash

fn spelled(pieces: [Piece]) -> Text {
  pieces.map(piece => if piece is :slash { "/" } else { piece.name }).join("")
}

fn names_of(path: Str) -> List<Str> { path.split('/').filter(name => name != "") }

test "a route agrees with a list of its names" (one: List<Piece>, other: List<Piece>) {
  (path, top) = (spelled(one.first_items(8)), spelled(other.first_items(4)))
  (route, names) = (Route.parse(path), names_of(path))
  expect route.names() == names and route == Route.of_names(names)
  expect route.is_within(Route.parse(top)) == names.starts_with(names_of(top))
  if names.last() is some(name) {
    expect route.name() == name and route.parent().child(name) == route
  }
}
