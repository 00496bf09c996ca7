test "stacked cartons make one parcel, on which just two squares meet at each edge" (seed: u16) {
  var rng = random.new(seed)
  shape = stack([[3, 2, 3], [2, 2, 3], [2, 2, 2]], edit rng)
  expect shape.cartons.map(carton => carton.cubes().size) == [18, 12, 8]

  var squares_at = Map<grid.Edge, Int>()
  for square in shape.squares() {
    for heading in square.side.headings() { squares_at.get_or_insert(square.edge(heading), 0) += 1 }
  }

  expect squares_at.all((_, count) => count == 2)

  // Apart, these cartons have 98 squares, and each of the two joints hides at least eight.
  expect shape.squares().size <= 82
}
