// What's kept in the browser between visits.
import json { Json }
import ./making/recipes { ParcelNumber }
import ./rules/board { Board }

pub table Mark | label: Str {
  waiting      | "Waiting"
  begun        | "On its way"
  delivered    | "Delivered"
  first_class  | "First class"
}

pub Mark is Json

// A trail is saved as the border that it leaves each square by.
type Border = Int where 0 <= it <= 3

pub type Entry { mark: Mark = :waiting, trails: List<List<Border>> = [] }
pub Entry is Json

pub type Progress { pub readonly current: ParcelNumber = 1, entries: Map<Int, Entry> = Map() }
  claim every method { keeps_postmarks(old self, self) }

pub Progress is Json

pub fn Progress.new() -> Progress { Progress {} }

pub fn Progress.turn_to(edit self, number: ParcelNumber) {
  claim @current == number and identical(@entries, old @entries)

  @current = number
}

// No postmark that has been earned is lost or lowered, on any parcel.
spec fn keeps_postmarks(was: Progress, now: Progress) -> Bool {
  every number: Int {
    if was.mark(number).is_earned() { Int(now.mark(number)) >= Int(was.mark(number)) }
  }
}

pub fn mark_for(board: Board) -> Mark {
  claim (result == :first_class) == (board.is_solved() and board.is_covered())
  claim (result == :delivered) == (board.is_solved() and not board.is_covered())
  claim (result == :begun)
    == (not board.is_solved() and any trail in board.trails { trail.size > 1 })

  if board.is_solved() {
    return if board.bare_count() == 0 { :first_class } else { :delivered }
  }

  if board.trails.any(trail => trail.size > 1) { :begun } else { :waiting }
}

pub fn Mark.is_earned(self) -> Bool { self is :delivered | :first_class }

pub fn Progress.mark(self, number: Int) -> Mark { @entries.get(number)?.mark else :waiting }

pub fn Progress.record(edit self, number: Int, board: Board) {
  // A parcel has the best postmark that it has earned, and until then shows how far it has got.
  claim @mark(number) == match (old self).mark(number) {
    :first_class => Mark.first_class
    :delivered if mark_for(board) != :first_class => Mark.delivered
    else => mark_for(board)
  }

  // Every other parcel keeps its postmark and its trails.
  claim every other: Int {
    other == number or @entries.get(other) == (old @entries).get(other)
  }

  claim @current == old @current

  (before, now) = (@mark(number), mark_for(board))
  mark = if before.is_earned() and Int(before) > Int(now) { before } else { now }
  @entries[number] = Entry { mark, trails: borders_crossed(board) }
}

fn borders_crossed(board: Board) -> List<List<Border>> {
  board.trails.map(trail => List.filled_by(trail.size - 1, i => {
    Border(
      board.parcel.shape.neighbors(trail[i]).find(trail[i + 1]) else panic("trails don't jump")
    )
  }))
}

// The saved steps are taken again by the rules, so a damaged trail just stops short.
pub fn Progress.restore(self, number: Int, solution: Board) -> Board {
  var board = solution.cleared()
  entry = @entries.get(number) else return board
  for snail in 0..min(board.trails.size, entry.trails.size) {
    for border in entry.trails[snail] {
      to = board.parcel.shape.neighbors(board.head(snail))[border]
      if board.step(snail, to) is not none { break }
    }
  }

  board
}
