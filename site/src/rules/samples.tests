// Small parcels that are worked out by hand, and random trails, for the tests to share.
import random { Rng }
import ./board { Board }
import ./carton { Carton }
import ./grid { Cube, Side, Square }
import ./leading
import ./parcel { Parcel, Snail }
import ./shape { Shape }

pub const poppy = 0
pub const bertie = 1
pub const basil = 2
pub const viola = 3

pub fn square(x: Int, y: Int, z: Int, side: Side) -> Square {
  Square { cube: Cube { x, y, z }, side }
}

pub fn carton(low: (Int, Int, Int), high: (Int, Int, Int)) -> Carton {
  Carton {
    low: Cube { x: low.0, y: low.1, z: low.2 },
    high: Cube { x: high.0, y: high.1, z: high.2 },
  }
}

pub fn taped(take cartons: List<Carton>) -> Shape {
  Shape.of(cartons) else panic("these cartons overlap, or are pinched")
}

// A slab of 3 by 1 by 2, with a smaller carton on its left end.
pub fn doorstep() -> Shape {
  taped([carton((0, 0, 0), (2, 0, 1)), carton((0, 1, 0), (0, 1, 1))])
}

pub fn front(x: Int, y: Int) -> Square { square(x, y, 0, :front) }

// The front of a flat parcel, with snails a and b, their stamps A and B, and the address #. The
// string is slack in the middle row alone.
//
//     y = 2   a . | . A
//     y = 1   # . ) . .
//     y = 0   b B | . .
pub fn letter() -> Board {
  var parcel = Parcel {
    shape: taped([carton((0, 0, 0), (3, 2, 0))]),
    address: [front(0, 1)],
    snails: [
      Snail { start: front(0, 2), stamp: front(3, 2) },
      Snail { start: front(0, 0), stamp: front(1, 0) },
    ],
  }

  for y in 0..3 {
    parcel.string[front(1, y).edge(:right)] = if y == 1 { :slack } else { :taut }
  }

  Board.start(parcel) else panic("the letter's snails have nowhere to start")
}

// The snails wander on from where they are, for at most this many steps in all.
pub fn muddled(take board: Board, steps: Int, edit rng: Rng) -> Board {
  for _ in 0..steps {
    snail = rng.below(board.trails.size)
    _ = board.step(snail, rng.choice(leading.open_steps(board, snail)) else continue)
  }

  board
}

// Another way to solve a solved parcel, with trails that coil as a player's may. Snails start over
// a few at a time, since one alone would have room for nothing but its old trail.
pub fn rerouted(take board: Board, edit rng: Rng) -> Board {
  for _ in 0..200 {
    few = rng.sample(board.snails(), rng.between(2, 3))
    var tried = copy board
    for snail in few { tried.shorten(snail, 1) }
    for snail in few { blunder_home(edit tried, snail, edit rng) }
    if tried.is_solved() { board = tried }
  }

  board
}

fn blunder_home(edit board: Board, snail: Int, edit rng: Rng) {
  var seen = Set<Square>()
  while not board.is_home(snail) {
    if rng.choice(leading.open_steps(board, snail).filter(to => not seen.has(to))) is some(to) {
      _ = seen.add(to)
      _ = board.step(snail, to)
    } else if board.trails[snail].size > 1 {
      board.shorten(snail, board.trails[snail].size - 1)
    } else {
      return
    }
  }
}

// Squares by name, such as "212 top, 212 front". A name is the x, y and z of the square's cube,
// with one digit for each, and then its side.
pub fn squares(names: Str) -> List<Square> {
  names.split_text(", ").list().map(name => {
    [x, y, z] = [0, 1, 2].map(i => Int(name[i] - '0')) else panic("there are three")
    square(x, y, z, Side.from_name(name[4..]) else panic("that isn't a side"))
  })
}

// The snail goes on over these squares.
pub fn walked(take board: Board, snail: Int, names: Str) -> Board {
  expect leading.walk(edit board, snail, squares(names)) is none
  board
}
