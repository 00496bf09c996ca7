// Each parcel's best delivery, which is what Put back brings back.
part of progress

pub type SavedPosition { trails: List<SavedTrail>, is_helped: Bool }

pub SavedPosition is Json

fn Position.saved(self) -> SavedPosition {
  SavedPosition { trails: borders_crossed(@board), is_helped: @is_helped }
}

// An earlier save has no `best`, but its trails may solve the parcel.
pub fn Progress.best_delivery(self, number: Int, parcel: Parcel) -> Position? {
  claim if result is some(best) {
    best.board.is_solved() and identical(best.board.parcel, parcel)
  }

  // In an earlier save, the trails are the best delivery if they solve the parcel, or there's none.
  claim every played: Board {
    if identical(played.parcel, parcel)
        and @entries.get(number) is some(entry)
        and entry.best is none
        and traces_all(entry.trails, played) {
      if played.is_solved() { result?.board.trails == played.trails } else { result is none }
    }
  }

  entry = try @entries.get(number)
  if entry.best is some(best) and delivery(best.trails, best.is_helped, parcel) is some(found) {
    return found
  }

  delivery(entry.trails, @is_helped(number), parcel)
}

// This is none unless the trails solve the parcel, which damaged ones may not.
fn delivery(trails: [SavedTrail], is_helped: Bool, parcel: Parcel) -> Position? {
  board = retraced(trails, parcel)
  if board.is_solved() { Position { board, is_helped } } else { none }
}

fn best_after(take best: Position?, take latest: Position) -> Position? {
  if not latest.board.is_solved() { return best }
  earlier = best else return latest
  if earlier.board.bare_count() < latest.board.bare_count() { return earlier }

  // Trails that were found unaided still were, however they've come back.
  if earlier.board.trails == latest.board.trails and not earlier.is_helped { return earlier }
  latest
}

// A best delivery is neither lost, nor replaced by one that leaves more squares bare.
spec fn keeps_best(was: Position?, now: Position?) -> Bool {
  if was is some(earlier) {
    now is some(later) and bare_squares(later.board) <= bare_squares(earlier.board)
  }
}

// Trails that solve the parcel become its best delivery, unless that leaves fewer squares bare.
// They're kept as helped if the parcel is, unless the same trails were already there unaided.
spec fn is_due_best(was: Position?, now: Position?, board: Board, is_helped: Bool) -> Bool {
  if not board.is_solved()
      or (was is some(best) and bare_squares(best.board) < bare_squares(board)) {
    identical(now, was)
  } else {
    was_unaided = was is some(best) and best.board.trails == board.trails and not best.is_helped
    now is some(latest)
      and latest.board.trails == board.trails
      and latest.is_helped == (is_helped and not was_unaided)
  }
}

spec fn bare_squares(board: Board) -> Int {
  board.parcel.shape.squares().count(square => board.is_bare(square))
}
