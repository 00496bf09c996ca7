// The postmark that a parcel has earned, and the best one that it has earned unaided.
part of progress

pub table Mark | label: Str {
  waiting      | "Waiting"
  begun        | "On its way"
  delivered    | "Delivered"
  first_class  | "First class"
}

pub Mark is Json

pub fn Mark.is_earned(self) -> Bool { self is :delivered | :first_class }

pub fn Progress.mark(self, number: Int) -> Mark { @entries.get(number)?.mark else :waiting }

pub fn Progress.unaided(self, number: Int) -> Mark { @entries.get(number)?.unaided else :waiting }

pub fn mark_for(board: Board) -> Mark {
  claim (result == :first_class) == (board.is_solved() and board.is_covered())
  claim (result == :delivered) == (board.is_solved() and not board.is_covered())
  claim (result == :begun)
    == (not board.is_solved() and any trail in board.trails { trail.size > 1 })

  if board.is_solved() {
    return if board.bare_count() == 0 { :first_class } else { :delivered }
  }

  if board.trails.any(trail => trail.size > 1) { :begun } else { :waiting }
}

// A postmark that has been earned gives way only to a better one.
fn Mark.after(self, now: Mark) -> Mark {
  if @is_earned() and Int(self) > Int(now) { self } else { now }
}

// No postmark that has been earned is lost or lowered, on any parcel.
spec fn keeps_postmarks(was: Progress, now: Progress) -> Bool {
  every number: Int {
    keeps(was.mark(number), now.mark(number)) and keeps(was.unaided(number), now.unaided(number))
  }
}

spec fn keeps(was: Mark, now: Mark) -> Bool { not was.is_earned() or Int(now) >= Int(was) }

// A parcel has the best postmark that it has earned, and until then shows how far it has got.
spec fn due_mark(was: Mark, board: Board) -> Mark {
  match was {
    :first_class => Mark.first_class
    :delivered if mark_for(board) != :first_class => Mark.delivered
    else => mark_for(board)
  }
}

// Solving a parcel that isn't helped earns that postmark unaided, and the best one is kept.
spec fn due_unaided(was: Mark, board: Board, is_helped: Bool) -> Mark {
  match was {
    best if is_helped or not board.is_solved() => best
    :first_class => Mark.first_class
    else => mark_for(board)
  }
}
