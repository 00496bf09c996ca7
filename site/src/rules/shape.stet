// The boxes that make up a parcel, and how the squares of paper on them join.
import ./grid { Cube, Side, Square }

// A carton fills the cubes from `low` to `high`, including both.
pub data Carton { low: Cube, high: Cube }

pub fn Carton.holds(self, cube: Cube) -> Bool {
  @low.x <= cube.x <= @high.x and @low.y <= cube.y <= @high.y and @low.z <= cube.z <= @high.z
}

pub fn Carton.cubes(self) -> List<Cube> {
  var cubes = List<Cube>()
  for x in @low.x..=@high.x {
    for y in @low.y..=@high.y {
      for z in @low.z..=@high.z { cubes.push(Cube { x, y, z }) }
    }
  }

  cubes
}

pub data Shape { cartons: List<Carton> }

pub fn Shape.is_solid(self, cube: Cube) -> Bool { @cartons.any(carton => carton.holds(cube)) }

// Whether the square is on the outside, where the paper is.
pub fn Shape.has_square(self, square: Square) -> Bool {
  @is_solid(square.cube) and not @is_solid(square.cube.next(square.side))
}

pub fn Shape.squares(self) -> List<Square> {
  cubes = @cartons.flat_map(carton => carton.cubes())
  sides = cubes.flat_map(cube => Side.all.map(side => Square { cube, side }))
  sides.filter(square => @has_square(square))
}

// Whether two cartons touch along just this edge, so that four squares meet there and not two.
pub fn Shape.is_pinched(self, square: Square, heading: Side) -> Bool {
  ahead = square.cube.next(heading)
  @is_solid(ahead.next(square.side)) and not @is_solid(ahead)
}

// The square that a snail comes to when it crawls off this one. That's up a wall, straight on, or
// over a brink.
pub fn Shape.across(self, square: Square, heading: Side) -> Square {
  ahead = square.cube.next(heading)
  wall = ahead.next(square.side)
  if @is_solid(wall) { return Square { cube: wall, side: heading.opposite() } }
  if @is_solid(ahead) { return Square { cube: ahead, side: square.side } }
  Square { cube: square.cube, side: heading }
}

// Crossing an edge leads to another square of paper that has the same edge, and from which a snail
// can come back.
pub proof fn crossing_reaches_the_adjoining_square(shape: Shape, from: Square, heading: Side) {
  require shape.has_square(from) and from.side.is_perpendicular_to(heading)

  spec to = shape.across(from, heading)
  claim shape.has_square(to) and to != from
  claim to.has_edge(from.edge(heading))
  claim every way: Side {
    if to.side.is_perpendicular_to(way) and to.edge(way) == from.edge(heading) {
      shape.across(to, way) == from
    }
  }
}

// No third square has that edge, so there's nowhere else that the trail could have gone on.
pub proof fn only_one_square_adjoins(shape: Shape, from: Square, heading: Side, other: Square) {
  require shape.has_square(from) and from.side.is_perpendicular_to(heading)
  require not shape.is_pinched(from, heading)
  require shape.has_square(other) and other.has_edge(from.edge(heading))
  claim other == from or other == shape.across(from, heading)
}

// The paper folds outward over a brink, and inward at a nook.
pub type Fold = flat | brink | nook

pub fn Shape.fold_at(self, square: Square, heading: Side) -> Fold {
  side = @across(square, heading).side
  if side == square.side { :flat } else if side == heading { :brink } else { :nook }
}

// The four adjoining squares, in the order of the square's headings.
pub fn Shape.neighbors(self, square: Square) -> List<Square> {
  square.side.headings().map(heading => @across(square, heading))
}

pub spec fn Shape.are_adjoining(self, from: Square, to: Square) -> Bool {
  any heading: Side {
    from.side.is_perpendicular_to(heading) and @across(from, heading) == to
  }
}

// The way to crawl from one square to the other, or none if they don't adjoin.
pub fn Shape.heading_to(self, from: Square, to: Square) -> Side? {
  claim (result is not none) == @are_adjoining(from, to)
  claim if result is some(heading) {
    from.side.is_perpendicular_to(heading) and @across(from, heading) == to
  }

  for heading in from.side.headings() {
    if @across(from, heading) == to { return heading }
  }

  none
}
