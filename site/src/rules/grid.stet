// The grid of unit cubes that a parcel is built in. Each cube is centered on whole numbers, with y
// pointing up and z toward the viewer.

// One of a cube's six sides, which also serves as the direction that the side faces.
pub table Side | x: Int | y: Int | z: Int {
  right        | 1      | 0      | 0
  left         | -1     | 0      | 0
  top          | 0      | 1      | 0
  bottom       | 0      | -1     | 0
  front        | 0      | 0      | 1
  back         | 0      | 0      | -1
}

pub fn Side.opposite(self) -> Side {
  claim result.x == -@x and result.y == -@y and result.z == -@z

  match self {
    :right => :left
    :left => :right
    :top => :bottom
    :bottom => :top
    :front => :back
    :back => :front
  }
}

// The four ways to crawl on this side. To someone who faces it, they're right, down, left and up.
pub fn Side.headings(self) -> [Side; 4] {
  claim every heading: Side { result.has(heading) == @is_perpendicular_to(heading) }

  match self {
    :right => [:back, :bottom, :front, :top]
    :left => [:front, :bottom, :back, :top]
    :top => [:right, :front, :left, :back]
    :bottom => [:right, :back, :left, :front]
    :front => [:right, :bottom, :left, :top]
    :back => [:left, :bottom, :right, :top]
  }
}

pub fn Side.is_perpendicular_to(self, other: Side) -> Bool {
  other != self and other != @opposite()
}

pub data Cube { x: Int, y: Int, z: Int }

pub fn Cube.next(self, side: Side) -> Cube {
  Cube { x: @x + side.x, y: @y + side.y, z: @z + side.z }
}

pub fn Cube.distance_toward(self, side: Side) -> Int { @x * side.x + @y * side.y + @z * side.z }

// One side of one cube.
pub data Square { cube: Cube, side: Side }

// An edge is named by its midpoint, doubled to keep it whole. So squares that meet along an edge
// have the same name for it, whichever way they face.
pub data Edge { x: Int, y: Int, z: Int }

// The edge that a snail reaches if it crawls toward `heading`.
pub fn Square.edge(self, heading: Side) -> Edge {
  Edge {
    x: 2 * @cube.x + @side.x + heading.x,
    y: 2 * @cube.y + @side.y + heading.y,
    z: 2 * @cube.z + @side.z + heading.z,
  }
}

pub spec fn Square.has_edge(self, edge: Edge) -> Bool {
  any heading: Side {
    @side.is_perpendicular_to(heading) and @edge(heading) == edge
  }
}

pub spec fn Square.shares_an_edge_with(self, other: Square) -> Bool {
  any heading: Side {
    @side.is_perpendicular_to(heading) and other.has_edge(@edge(heading))
  }
}
