// A stack of cartons, and how the squares of paper on it join.
import ./carton {
  Carton, are_apart, are_unpinched, fills, has_pinched_edge, is_filled, is_pinched,
  touch_at_edge_alone,
}
import ./grid { Cube, Side, Square }

// An overlap would have a square counted twice, and a pinch would give a trail two ways to go on.
pub type Shape { pub readonly cartons: List<Carton> }
  claim are_apart(@cartons)
  claim are_unpinched(@cartons)

pub fn Shape.of(take cartons: List<Carton>) -> Shape? {
  claim (result is not none) == (are_apart(cartons) and are_unpinched(cartons))
  claim if result is some(shape) { shape.cartons == cartons }

  for i, carton in cartons {
    invariant every cube: Cube {
      not (fills(cartons[..i], cube) and has_pinched_edge(cartons, cube))
    }

    for cube in carton.cubes() {
      if fills(cartons[..i], cube) or is_pinched(cartons, cube) { return none }
    }
  }

  Shape { cartons }
}

pub fn Shape.is_solid(self, cube: Cube) -> Bool { fills(@cartons, cube) }

// The paper is on the outside, where a square has a carton behind it and air in front.
pub spec fn Shape.is_paper(self, square: Square) -> Bool {
  (cube, side) = (square.cube, square.side)
  is_filled(@cartons, cube.x, cube.y, cube.z)
    and not is_filled(@cartons, cube.x + side.x, cube.y + side.y, cube.z + side.z)
}

pub fn Shape.has_square(self, square: Square) -> Bool {
  claim result == @is_paper(square)

  @is_solid(square.cube) and not @is_solid(square.cube.next(square.side))
}

pub fn Shape.squares(self) -> List<Square> {
  // It lists all of the paper and nothing else, with no square twice.
  claim every square: Square { result.has(square) == @is_paper(square) }
  claim result.all_distinct(square => square)

  cubes = @cubes()
  var squares = List<Square>()
  for i, cube in cubes {
    invariant every square: Square {
      squares.has(square) == (@is_paper(square) and cubes[..i].has(square.cube))
    }

    squares.append(@squares_on(cube))
  }

  squares
}

fn Shape.cubes(self) -> List<Cube> {
  claim every cube: Cube { result.has(cube) == @is_solid(cube) }
  claim result.all_distinct(cube => cube)

  var cubes = List<Cube>()
  for i, carton in @cartons {
    invariant every cube: Cube { cubes.has(cube) == fills(@cartons[..i], cube) }

    cubes.append(carton.cubes())
  }

  cubes
}

fn Shape.squares_on(self, cube: Cube) -> List<Square> {
  claim every square: Square {
    result.has(square) == (@is_paper(square) and square.cube == cube)
  }

  claim result.all_distinct(square => square)

  Side.all.map(side => Square { cube, side }).filter(square => @has_square(square))
}

// The square that a snail comes to when it crawls off this one. That's up a wall, straight on, or
// over a brink.
pub fn Shape.across(self, square: Square, heading: Side) -> Square {
  ahead = square.cube.next(heading)
  wall = ahead.next(square.side)
  if @is_solid(wall) { return Square { cube: wall, side: heading.opposite() } }
  if @is_solid(ahead) { return Square { cube: ahead, side: square.side } }
  Square { cube: square.cube, side: heading }
}

// Crossing an edge leads to another square of paper that has the same edge, and from which a snail
// can come back.
pub proof fn crossing_reaches_the_adjoining_square(shape: Shape, from: Square, heading: Side) {
  require shape.has_square(from) and from.side.is_perpendicular_to(heading)

  spec to = shape.across(from, heading)
  claim shape.has_square(to) and to != from
  claim to.has_edge(from.edge(heading))
  claim every way: Side {
    if to.side.is_perpendicular_to(way) and to.edge(way) == from.edge(heading) {
      shape.across(to, way) == from
    }
  }
}

// No third square has that edge, so there's nowhere else that the trail could have gone on.
pub proof fn only_one_square_adjoins(shape: Shape, from: Square, heading: Side, other: Square) {
  require shape.has_square(from) and from.side.is_perpendicular_to(heading)
  require shape.has_square(other) and other.has_edge(from.edge(heading))
  claim other == from or other == shape.across(from, heading)

  prove not touch_at_edge_alone(shape.cartons, from.cube, from.side, heading)
}

// The paper folds outward over a brink, and inward at a nook.
pub type Fold = flat | brink | nook

pub fn Shape.fold_at(self, square: Square, heading: Side) -> Fold {
  side = @across(square, heading).side
  if side == square.side { :flat } else if side == heading { :brink } else { :nook }
}

// The four adjoining squares, in the order of the square's headings.
pub fn Shape.neighbors(self, square: Square) -> List<Square> {
  square.side.headings().map(heading => @across(square, heading))
}

pub spec fn Shape.are_adjoining(self, from: Square, to: Square) -> Bool {
  claim if result { from != to }

  any heading: Side {
    from.side.is_perpendicular_to(heading) and @across(from, heading) == to
  }
}

// The way to crawl from one square to the other, or none if they don't adjoin.
pub fn Shape.heading_to(self, from: Square, to: Square) -> Side? {
  claim (result is not none) == @are_adjoining(from, to)
  claim if result is some(heading) {
    from.side.is_perpendicular_to(heading) and @across(from, heading) == to
  }

  for heading in from.side.headings() {
    if @across(from, heading) == to { return heading }
  }

  none
}
