// What's kept in the browser between visits.
import json { Json }
import ./making/recipes { ParcelNumber }
import ./rules/board { Board }
import ./rules/grid { Square }
import ./rules/shape { Shape }

pub table Mark | label: Str {
  waiting      | "Waiting"
  begun        | "On its way"
  delivered    | "Delivered"
  first_class  | "First class"
}

pub Mark is Json

// A trail is saved as the border that it leaves each square by.
type Border = Int where 0 <= it <= 3

pub type Entry { mark: Mark = :waiting, trails: List<List<Border>> = [] }
pub Entry is Json

pub type Progress { pub readonly current: ParcelNumber = 1, entries: Map<Int, Entry> = Map() }
  claim every method { keeps_postmarks(old self, self) }

pub Progress is Json

pub fn Progress.from_json(text: Str) -> Progress? {
  json.try_decode<Progress>(text) else return salvage(text)
}

// Another version of the page may have saved a value that this one can't read. That costs just the
// postmark or the trail that it's in.
fn salvage(text: Str) -> Progress? {
  saved = json.parse(text) catch _ { return none }
  var entries = Map<Int, Entry>()
  for pair in try saved.at("entries").as_list() {
    (number, entry) = (pair.item(0).as_int() else continue, pair.item(1))
    trails = entry.at("trails").as_list() else json.no_items
    entries[number] = Entry {
      mark: entry.at("mark").decode<Mark>() catch _ { Mark.waiting },
      trails: trails.map(trail => trail.decode<List<Border>>() catch _ { [] }),
    }
  }

  Progress { current: saved.at("current").decode<ParcelNumber>() catch _ { 1 }, entries }
}

pub proof fn reads_back_from_json(progress: Progress) {
  claim Progress.from_json(json.encode(progress)) == progress
}

pub fn Progress.new() -> Progress { Progress {} }

pub fn Progress.turn_to(edit self, number: ParcelNumber) {
  claim @current == number and identical(@entries, old @entries)

  @current = number
}

// No postmark that has been earned is lost or lowered, on any parcel.
spec fn keeps_postmarks(was: Progress, now: Progress) -> Bool {
  every number: Int {
    if was.mark(number).is_earned() { Int(now.mark(number)) >= Int(was.mark(number)) }
  }
}

pub fn mark_for(board: Board) -> Mark {
  claim (result == :first_class) == (board.is_solved() and board.is_covered())
  claim (result == :delivered) == (board.is_solved() and not board.is_covered())
  claim (result == :begun)
    == (not board.is_solved() and any trail in board.trails { trail.size > 1 })

  if board.is_solved() {
    return if board.bare_count() == 0 { :first_class } else { :delivered }
  }

  if board.trails.any(trail => trail.size > 1) { :begun } else { :waiting }
}

pub fn Mark.is_earned(self) -> Bool { self is :delivered | :first_class }

pub fn Progress.mark(self, number: Int) -> Mark { @entries.get(number)?.mark else :waiting }

pub fn Progress.record(edit self, number: Int, board: Board) {
  // A parcel has the best postmark that it has earned, and until then shows how far it has got.
  claim @mark(number) == match (old self).mark(number) {
    :first_class => Mark.first_class
    :delivered if mark_for(board) != :first_class => Mark.delivered
    else => mark_for(board)
  }

  // The trails come back just as they are now.
  claim every solution: Board {
    if @restore(number, solution) returns restored {
      if identical(solution.parcel, board.parcel) { restored.trails == board.trails }
    }
  }

  // Every other parcel keeps its postmark and its trails.
  claim every other: Int {
    other == number or @entries.get(other) == (old @entries).get(other)
  }

  claim @current == old @current

  (before, now) = (@mark(number), mark_for(board))
  mark = if before.is_earned() and Int(before) > Int(now) { before } else { now }
  @entries[number] = Entry { mark, trails: borders_crossed(board) }
}

// Whether crossing these borders, one after another, leads along the whole trail.
spec fn traces(borders: [Border], shape: Shape, trail: [Square]) -> Bool {
  borders.size == trail.size - 1 and every i, border in borders {
    shape.neighbors(trail[i]) returns _ and shape.neighbors(trail[i]).get(border) == trail[i + 1]
  }
}

spec fn traces_all(saved: [List<Border>], board: Board) -> Bool {
  saved.size == board.trails.size
    and every snail, borders in saved { traces(borders, board.parcel.shape, board.trails[snail]) }
}

fn borders_crossed(board: Board) -> List<List<Border>> {
  claim traces_all(result, board)

  board.trails.map(trail => List.filled_by(trail.size - 1, i => {
    Border(
      board.parcel.shape.neighbors(trail[i]).find(trail[i + 1]) else panic("trails don't jump")
    )
  }))
}

pub fn Progress.restore(self, number: Int, solution: Board) -> Board {
  claim identical(result.parcel, solution.parcel)
  claim if not @entries.has(number) {
    every trail in result.trails { trail.size == 1 }
  }

  // If what's saved is some board's trails on this parcel, they all come back whole.
  claim every played: Board {
    if identical(played.parcel, solution.parcel)
        and @entries.get(number) is some(entry)
        and traces_all(entry.trails, played) {
      result.trails == played.trails
    }
  }

  var board = solution.cleared()
  entry = @entries.get(number) else return board
  for snail in 0..min(board.trails.size, entry.trails.size) {
    invariant every later in snail..board.trails.size { board.trails[later].size == 1 }
    invariant every played: Board {
      if identical(played.parcel, solution.parcel) and traces_all(entry.trails, played) {
        every done in 0..snail { board.trails[done] == played.trails[done] }
      }
    }

    retrace(edit board, snail, entry.trails[snail])
  }

  board
}

// The saved steps are taken again by the rules, so a damaged trail just stops short.
fn retrace(edit board: Board, snail: Int, borders: [Border]) {
  require 0 <= snail < board.trails.size and board.trails[snail].size == 1
  claim board.is_same_apart_from(snail, old board)
  claim every played: Board {
    if (old board).is_start_of(played)
        and traces(borders, board.parcel.shape, played.trails[snail]) {
      board.trails[snail] == played.trails[snail]
    }
  }

  for i, border in borders {
    invariant every played: Board {
      if (old board).is_start_of(played)
          and traces(borders, board.parcel.shape, played.trails[snail]) {
        board.trails[snail] == played.trails[snail][..i + 1]
      }
    }

    to = board.parcel.shape.neighbors(board.head(snail))[border]
    if board.step(snail, to) is not none { break }
  }
}
