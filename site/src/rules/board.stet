// A parcel and the trails on it. Only this file can change a trail, and the claims below hold for
// every Board that there is, whether it's the player's or a generated solution.
import ./grid { Square }
import ./parcel { Parcel }

// A snail is known by its position in `parcel.snails`, and sits on the last square of its trail.
pub type Board { pub readonly parcel: Parcel, pub readonly trails: List<List<Square>> }
  claim @trails.size == @parcel.snails.size
  claim every snail, trail in @trails { trail.size > 0 and trail[0] == @parcel.snails[snail].start }
  // No square holds two trails, or the same trail twice.
  claim every a, one in @trails {
    every b, other in @trails {
      every i in 0..one.size {
        every j in 0..other.size {
          if one[i] == other[j] { a == b and i == j }
        }
      }
    }
  }
  // Trails stay on the paper, and off the address.
  claim every trail in @trails {
    every square in trail {
      @parcel.shape.has_square(square) and not @parcel.address.has(square)
    }
  }
  // A trail never jumps: each of its squares has an edge in common with the one before.
  claim every trail in @trails {
    every i in 1..trail.size { trail[i - 1].shares_an_edge_with(trail[i]) }
  }
  // Each square of a trail adjoins the one before, with no taut string between them.
  claim every trail in @trails {
    every i in 1..trail.size { @parcel.can_cross(trail[i - 1], trail[i]) }
  }
  // No trail goes on past its own stamp, or onto another snail's.
  claim every snail, trail in @trails {
    every i in 1..trail.size { @parcel.stamps_allow(snail, trail[i - 1], trail[i]) }
  }

// Why a snail won't take a step.
pub type Refusal = already_home | too_far | taut_string | address | trail | wrong_stamp

// Returns none unless each snail starts on an open square of its own.
pub fn Board.start(take parcel: Parcel) -> Board? {
  claim if result is some(bare) {
    identical(bare.parcel, old parcel) and every trail in bare.trails { trail.size == 1 }
  }

  // Any parcel that has been played can be started again.
  claim every played: Board {
    if identical(played.parcel, old parcel) { result is not none }
  }

  var trails = List<List<Square>>()
  for snail in parcel.snails {
    if not parcel.is_open(snail.start) or trails.any(trail => trail.has(snail.start)) {
      return none
    }

    trails.push([snail.start])
  }

  Board { parcel, trails }
}

pub fn Board.snails(self) -> List<Int> { List.filled_by(@trails.size, snail => snail) }

// The square that the snail is on.
pub fn Board.head(self, snail: Int) -> Square { @trails[snail][@trails[snail].size - 1] }

pub fn Board.is_home(self, snail: Int) -> Bool { @head(snail) == @parcel.snails[snail].stamp }

pub fn Board.is_solved(self) -> Bool {
  claim result == every i, snail in @parcel.snails { @trails[i].last() == snail.stamp }

  for snail in 0..@trails.size {
    if not @is_home(snail) { return false }
  }

  true
}

pub fn Board.home_count(self) -> Int { @snails().count(snail => @is_home(snail)) }

// The snail whose trail is on the square.
pub fn Board.trail_at(self, square: Square) -> Int? {
  @trails.find_where(trail => trail.has(square))
}

// Whether it's a square of paper with no trail on it, and no part of the address.
pub spec fn Board.is_bare(self, square: Square) -> Bool {
  @parcel.shape.has_square(square)
    and not @parcel.address.has(square)
    and every trail in @trails { not trail.has(square) }
}

pub spec fn Board.is_covered(self) -> Bool {
  every square: Square { not @is_bare(square) }
}

pub fn Board.bare_count(self) -> Int {
  claim result == @parcel.shape.squares().count(square => @is_bare(square))
  claim (result == 0) == @is_covered()

  @parcel.open_squares().count(square => @trail_at(square) is none)
}

pub fn Board.refusal(self, snail: Int, to: Square) -> Refusal? {
  // A step is allowed exactly when the rules allow it.
  claim (result is none)
    == (not @is_home(snail)
      and @parcel.is_open(to)
      and @parcel.can_cross(@head(snail), to)
      and (every trail in @trails { not trail.has(to) })
      and (every i, other in @parcel.snails { i == snail or other.stamp != to }))

  if @is_home(snail) { return :already_home }
  heading = @parcel.shape.heading_to(@head(snail), to) else return :too_far
  if @parcel.is_taut(@head(snail), heading) { return :taut_string }
  if not @parcel.is_open(to) { return :address }
  if @trail_at(to) is not none { return :trail }
  for i, other in @parcel.snails {
    if i != snail and other.stamp == to { return :wrong_stamp }
  }

  none
}

// Moves the snail on by one square, or else says why not.
pub fn Board.step(edit self, snail: Int, to: Square) -> Refusal? {
  claim result == (old self).refusal(snail, to)

  // Any board's trails can be walked again, in any order, which is how saved ones come back.
  claim every later: Board {
    if (old self).is_start_of(later) and later.trails[snail].get(old @trails[snail].size) == to {
      result is none
    }
  }

  claim @trails[snail] == old @trails[snail] + if result is none { [to] } else { [] }
  claim every other in 0..@trails.size { other == snail or @trails[other] == old @trails[other] }
  claim identical(@parcel, old @parcel)

  if @refusal(snail, to) is some(refusal) { return refusal }
  @trails[snail].push(to)
  none
}

// Whether the rules allow each of these steps, one after another.
pub spec fn Board.can_walk(self, snail: Int, way: [Square]) -> Bool {
  every i, to in way {
    from = if i == 0 { @head(snail) } else { way[i - 1] }
    @is_bare(to)
      and not way[..i].has(to)
      and @parcel.can_cross(from, to)
      and @parcel.stamps_allow(snail, from, to)
  }
}

// Whether the boards have the same parcel, and the same trails for all the other snails.
pub spec fn Board.is_same_apart_from(self, snail: Int, before: Board) -> Bool {
  identical(@parcel, before.parcel)
    and every other in 0..@trails.size { other == snail or @trails[other] == before.trails[other] }
}

// Whether the snails could go on from here to make the other board.
pub spec fn Board.is_start_of(self, later: Board) -> Bool {
  identical(@parcel, later.parcel)
    and every snail, trail in @trails { trail.is_prefix_of(later.trails[snail]) }
}

// The same parcel, with every snail back at its start.
pub fn Board.cleared(take self) -> Board {
  claim identical(result.parcel, old @parcel)
  claim every trail in result.trails { trail.size == 1 }

  for snail in 0..@trails.size { @shorten(snail, 1) }

  self
}

// Sends the snail back along its trail, until that has at most `size` squares.
pub fn Board.shorten(edit self, snail: Int, size: Size) {
  require size >= 1
  claim @trails[snail] == (old @trails[snail])[..min(size, old @trails[snail].size)]
  claim every other in 0..@trails.size { other == snail or @trails[other] == old @trails[other] }
  claim identical(@parcel, old @parcel)

  @trails[snail].truncate(size)
}
