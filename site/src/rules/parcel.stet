// A wrapped parcel, with all that's on it before any snail has moved.
import ./grid { Edge, Side, Square }
import ./shape { Shape }

pub type Tension = taut | slack
pub data Snail { start: Square, stamp: Square }

// The string runs along the edges between squares.
pub data Parcel {
  shape: Shape,
  address: List<Square> = [],
  string: Map<Edge, Tension> = Map(),
  snails: List<Snail> = [],
}

pub fn Parcel.is_taut(self, square: Square, heading: Side) -> Bool {
  @string.get(square.edge(heading)) == Tension.taut
}

// Whether a trail may lie on the square.
pub fn Parcel.is_open(self, square: Square) -> Bool {
  @shape.has_square(square) and not @address.has(square)
}

// Whether the squares adjoin, at an edge that has no taut string. It's false if their coordinates
// are too large to tell.
pub spec fn Parcel.can_cross(self, from: Square, to: Square) -> Bool {
  @shape.heading_to(from, to) returns _
    and @shape.heading_to(from, to) is some(heading)
    and @is_taut(from, heading) returns _
    and not @is_taut(from, heading)
}

pub proof fn crossing_goes_both_ways(parcel: Parcel, from: Square, to: Square) {
  require parcel.shape.has_square(from) and parcel.can_cross(from, to)
  claim parcel.shape.are_adjoining(to, from)
  claim if parcel.shape.heading_to(to, from) is some(heading) { not parcel.is_taut(to, heading) }
}

// Whether the string would let a snail go this way from the square.
pub fn Parcel.is_passable(self, from: Square, way: [Square]) -> Bool {
  claim result == every i, to in way {
    @can_cross(if i == 0 { from } else { way[i - 1] }, to)
  }

  claim if way.size == 1 and @shape.has_square(way[0]) and @can_cross(way[0], from) { result }

  for i, to in way {
    at = if i == 0 { from } else { way[i - 1] }
    heading = @shape.heading_to(at, to) else return false
    if @is_taut(at, heading) { return false }
  }

  true
}

// A snail won't leave its own stamp, or step onto another's.
pub spec fn Parcel.stamps_allow(self, snail: Int, from: Square, to: Square) -> Bool {
  every i, owner in @snails {
    owner.stamp != if i == snail { from } else { to }
  }
}

// The open squares that a snail could crawl to from this one, if no other snail were about.
pub fn Parcel.exits(self, from: Square) -> List<Square> {
  headings = from.side.headings().filter(heading => not @is_taut(from, heading))
  headings.map(heading => @shape.across(from, heading)).filter(to => @is_open(to))
}

pub fn Parcel.open_squares(self) -> List<Square> {
  claim result == @shape.squares().filter(square => not @address.has(square))

  @shape.squares().filter(square => @is_open(square))
}

// The number of the snail whose stamp is on the square.
pub fn Parcel.stamp_at(self, square: Square) -> Int? {
  @snails.find_where(snail => snail.stamp == square)
}
