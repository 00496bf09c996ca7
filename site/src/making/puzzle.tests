import crc

// A square's corners, doubled. This doesn't use the rules' own idea of which squares adjoin.
fn corners(square: Square) -> List<(Int, Int, Int)> {
  (cube, side) = (square.cube, square.side)
  var found = List<(Int, Int, Int)>()
  for x in [-1, 1] {
    for y in [-1, 1] {
      for z in [-1, 1] {
        if x * side.x + y * side.y + z * side.z != 1 { continue }
        found.push((2 * cube.x + x, 2 * cube.y + y, 2 * cube.z + z))
      }
    }
  }

  found
}

fn expect_working_trails(solution: Board) {
  parcel = solution.parcel
  covered = solution.trails.flat_map(trail => trail) + parcel.address
  expect covered.size == parcel.shape.squares().size
  expect Set.of(covered) == Set.of(parcel.shape.squares())

  // Each square has four edges, and shares each with just one other.
  edges = covered.flat_map(square => square.side.headings().map(heading => square.edge(heading)))
  expect Set.of(edges).size == 2 * covered.size

  for snail, trail in solution.trails {
    expect trail.first() == parcel.snails[snail].start
      and trail.last() == parcel.snails[snail].stamp
    for i in 1..trail.size {
      shared = corners(trail[i - 1]).filter(corner => corners(trail[i]).has(corner))
      [a, b] = shared else panic("a trail jumps between squares that don't share an edge")
      edge = grid.Edge { x: (a.0 + b.0) / 2, y: (a.1 + b.1) / 2, z: (a.2 + b.2) / 2 }
      expect parcel.string.get(edge) is not some(:taut)
    }
  }
}

test "each parcel follows its recipe, and has trails that work and cover its paper" {
  set_time_limit(2m)
  number = ParcelNumber(each(1..=recipes.last_parcel))
  (solution, recipe) = (Puzzle.numbered(number).solution, recipes.recipe_for(number))
  expect solution.trails.size == recipe.snail_count
  expect solution.parcel.shape.cartons.size == recipe.cartons.size
  expect solution.parcel.address.size == recipe.label.0 * recipe.label.1
  expect solution.parcel.string.count((_, tension) => tension == :slack) == 3 * recipe.loop_count
  expect_working_trails(solution)
}

test "a number always gives the same parcel, and the next round's is another" {
  expect Puzzle.numbered(12).solution == Puzzle.numbered(12).solution
  expect Puzzle.numbered(12).solution.parcel != Puzzle.numbered(24).solution.parcel
}

test "trails that leave a square bare, or that jump, don't make a puzzle" {
  solution = Puzzle.numbered(1).solution
  expect Puzzle.from_trails(solution.parcel, solution.trails) is not none
  expect Puzzle.from_trails(solution.parcel, solution.trails[1..]) is none
  var jumping = copy solution.trails
  jumping[0].swap(1, 2)
  expect Puzzle.from_trails(solution.parcel, jumping) is none
}

fn spell_cube(cube: grid.Cube) -> Text { "{cube.x} {cube.y} {cube.z}" }
fn spell_square(square: Square) -> Text { "{spell_cube(square.cube)} {square.side.name}" }

// A checksum of all that a saved trail depends on. That includes the order of the snails, but not
// that of the cartons or the string.
fn fingerprint(parcel: Parcel) -> u32 {
  lines = parcel.shape.cartons.map(box => "carton {spell_cube(box.low)} {spell_cube(box.high)}")
    + parcel.address.map(square => "address {spell_square(square)}")
    + parcel.string.map((edge, tension) => "{tension.name} {edge.x} {edge.y} {edge.z}")
  snails = parcel.snails.map(snail => "{spell_square(snail.start)} to {spell_square(snail.stamp)}")
  crc.crc32(0, (lines.sorted() + snails).join("\n"))
}

// Players have trails and postmarks saved on these very parcels. If one changes, mend the generator
// and not this list.
const published: List<u32> = [
  0x7d36ee5d, 0x3eaf2aa0, 0xce78f728, 0x9c60c0c4, 0xf318ce66, 0xff4a0e89,
  0xcb5719bf, 0x9e7b5d2c, 0xc230b326, 0xfb132e47, 0xe601bb00, 0x02e9e8d6,
  0x7e13dbcf, 0x9826d5b1, 0x7044e6fa, 0x967a6e54, 0xca24612d, 0xd630cd19,
  0x13235ce8, 0xa5da3723, 0x5e9f207b, 0x7dd574c7, 0xb82f4c57, 0x3bfe3651,
  0xe9050455, 0x0e5720bf, 0x6c2e6bac, 0x92338a02, 0xf38b17e4, 0x2c9cbdb7,
  0xd6a22916, 0xc0b58721, 0x5534a114, 0x5c341c4e, 0x178b9797, 0xe6d3e6d1,
  0x1139c912, 0xb2f719c0, 0x8fea8eb5, 0x00ffe793, 0x627240df, 0xebad9490,
  0x3bacc8a7, 0x0a4305be, 0x0cddd7e5, 0x386bfabd, 0xb4a0591c, 0xcc929ba8,
  0x356bf34c, 0x774a976a, 0xb0eeeaeb, 0xc4d843f5, 0x71f9c413, 0xee6078a5,
  0x48a09696, 0x30e1c642, 0xc0bc438f, 0xf7fbf792, 0x3376350d, 0xf64f524b,
  0xc0e860a8, 0x281259e3, 0xfa4b09ca, 0x83446339, 0x75fce2ec, 0x5a585105,
  0xac0a0abd, 0x0b5ab8df, 0xcf290e50, 0x9196186e, 0x14ad1464, 0xad29da35,
  0xcc356068, 0x615dbf28, 0x7f667a7e, 0xccf4809e, 0xe51b39c9, 0x1ce9f508,
  0x0a17d478, 0x38a79411, 0x0252f7f9, 0x0d63630e, 0xbc0c4df0, 0x2332d04c,
  0xe847ec2f, 0x4bdda3b3, 0xe2f1ed33, 0x66840f03, 0xdb53f06b, 0x842e48a8,
  0xfc8702c3, 0x6964968f, 0x9281654a, 0x494439ff, 0x942d213e, 0xa36d06e3,
  0xbec15ad6, 0x5174f35c, 0xe400652a, 0x71665e51, 0xe2f48b1c, 0x879fd47e,
  0xdd0ab221, 0xc836197f, 0x87bcc4ea, 0x4e5b5729, 0x48d8f4e6, 0x7415451c,
  0xfae38d59, 0x05fe9ff5, 0xa22d51d8, 0x3b2009eb, 0xf99974f1, 0x2e4b267c,
  0x41957a12, 0x4f4752f3, 0xd8f02d15, 0x73a13eab, 0xf9d76ef2, 0x87e8e9b4,
]

test "each number still gives the parcel that was published under it" {
  set_time_limit(2m)
  number = ParcelNumber(each(1..=recipes.last_parcel))
  expect fingerprint(Puzzle.numbered(number).solution.parcel) == published[number - 1]
}

expect Set.of(published).size == recipes.last_parcel
