// Turns trails into the numbers that are saved, and back.
part of progress

// A square's four borders are numbered in the order of its neighbors.
type BorderNumber = Int where 0 <= it <= 3

// A trail is saved as the border that it leaves each square by.
type SavedTrail = List<BorderNumber>

fn borders_crossed(board: Board) -> List<SavedTrail> {
  claim traces_all(result, board)

  board.trails.map(trail => List.filled_by(trail.size - 1, i => {
    BorderNumber(
      board.parcel.shape.neighbors(trail[i]).find(trail[i + 1]) else panic("trails don't jump")
    )
  }))
}

pub fn Progress.restore(self, number: Int, parcel: Parcel) -> Board {
  claim identical(result.parcel, parcel)
  claim if @entries.get(number)?.trails.is_empty() != false {
    every trail in result.trails { trail.size == 1 }
  }

  // If what's saved is some board's trails on this parcel, they all come back whole.
  claim every played: Board {
    if identical(played.parcel, parcel)
        and @entries.get(number) is some(entry)
        and traces_all(entry.trails, played) {
      result.trails == played.trails
    }
  }

  entry = @entries.get(number) else return retraced([], parcel)
  retraced(entry.trails, parcel)
}

fn retraced(saved: [SavedTrail], parcel: Parcel) -> Board {
  claim identical(result.parcel, parcel)
  claim if saved.is_empty() {
    every trail in result.trails { trail.size == 1 }
  }

  claim every played: Board {
    if identical(played.parcel, parcel) and traces_all(saved, played) {
      result.trails == played.trails
    }
  }

  var board = Board.start(parcel) else panic("the snails have nowhere to start")
  for snail in 0..min(board.trails.size, saved.size) {
    invariant every later in snail..board.trails.size { board.trails[later].size == 1 }
    invariant every played: Board {
      if identical(played.parcel, parcel) and traces_all(saved, played) {
        every done in 0..snail { board.trails[done] == played.trails[done] }
      }
    }

    retrace(edit board, snail, saved[snail])
  }

  board
}

// The saved steps are taken again by the rules, so a damaged trail just stops short.
fn retrace(edit board: Board, snail: Int, borders: [BorderNumber]) {
  require 0 <= snail < board.trails.size and board.trails[snail].size == 1
  claim board.is_same_apart_from(snail, old board)
  claim every played: Board {
    if (old board).is_start_of(played)
        and traces(borders, board.parcel.shape, played.trails[snail]) {
      board.trails[snail] == played.trails[snail]
    }
  }

  for i, border in borders {
    invariant every played: Board {
      if (old board).is_start_of(played)
          and traces(borders, board.parcel.shape, played.trails[snail]) {
        board.trails[snail] == played.trails[snail][..i + 1]
      }
    }

    to = board.parcel.shape.neighbors(board.head(snail))[border]
    if board.step(snail, to) is not none { break }
  }
}

// Whether crossing these borders, one after another, leads along the whole trail.
spec fn traces(borders: [BorderNumber], shape: Shape, trail: [Square]) -> Bool {
  borders.size == trail.size - 1 and every i, border in borders {
    shape.neighbors(trail[i]) returns _ and shape.neighbors(trail[i]).get(border) == trail[i + 1]
  }
}

spec fn traces_all(saved: [SavedTrail], board: Board) -> Bool {
  saved.size == board.trails.size
    and every snail, borders in saved { traces(borders, board.parcel.shape, board.trails[snail]) }
}
