// A square's corners, doubled. This doesn't use the rules' own idea of which squares adjoin.
fn corners(square: Square) -> List<(Int, Int, Int)> {
  (cube, side) = (square.cube, square.side)
  var found = List<(Int, Int, Int)>()
  for x in [-1, 1] {
    for y in [-1, 1] {
      for z in [-1, 1] {
        if x * side.x + y * side.y + z * side.z != 1 { continue }
        found.push((2 * cube.x + x, 2 * cube.y + y, 2 * cube.z + z))
      }
    }
  }

  found
}

fn expect_working_trails(solution: Board) {
  parcel = solution.parcel
  covered = solution.trails.flat_map(trail => trail) + parcel.address
  expect covered.size == parcel.shape.squares().size
  expect Set.of(covered) == Set.of(parcel.shape.squares())
  for square in covered {
    expect not square.side.headings().any(heading => parcel.shape.is_pinched(square, heading))
  }

  for snail, trail in solution.trails {
    expect trail.first() == parcel.snails[snail].start
      and trail.last() == parcel.snails[snail].stamp
    for i in 1..trail.size {
      shared = corners(trail[i - 1]).filter(corner => corners(trail[i]).has(corner))
      [a, b] = shared else panic("a trail jumps between squares that don't share an edge")
      edge = grid.Edge { x: (a.0 + b.0) / 2, y: (a.1 + b.1) / 2, z: (a.2 + b.2) / 2 }
      expect parcel.string.get(edge) is not some(:taut)
    }
  }
}

test "each parcel follows its recipe, and has trails that work and cover its paper" {
  set_time_limit(2m)
  number = ParcelNumber(each(1..=recipes.last_parcel))
  (solution, recipe) = (Puzzle.numbered(number).solution, recipes.recipe_for(number))
  expect solution.trails.size == recipe.snail_count
  expect solution.parcel.shape.cartons.size == recipe.cartons.size
  expect solution.parcel.address.size == recipe.label.0 * recipe.label.1
  expect solution.parcel.string.count((_, tension) => tension == :slack) == 3 * recipe.loop_count
  expect_working_trails(solution)
}

test "a number always gives the same parcel, and the next round's is another" {
  expect Puzzle.numbered(12).solution == Puzzle.numbered(12).solution
  expect Puzzle.numbered(12).solution.parcel != Puzzle.numbered(24).solution.parcel
}

test "trails that leave a square bare, or that jump, don't make a puzzle" {
  solution = Puzzle.numbered(1).solution
  expect Puzzle.from_trails(solution.parcel, solution.trails) is not none
  expect Puzzle.from_trails(solution.parcel, solution.trails[1..]) is none
  var jumping = copy solution.trails
  jumping[0].swap(1, 2)
  expect Puzzle.from_trails(solution.parcel, jumping) is none
}
