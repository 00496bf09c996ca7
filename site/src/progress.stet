// What's kept in the browser between visits.
import json { Json }
import ./making/recipes { ParcelNumber }
import ./rules/board { Board }
import ./rules/grid { Square }
import ./rules/parcel { Parcel }
import ./rules/shape { Shape }

pub table Mark | label: Str {
  waiting      | "Waiting"
  begun        | "On its way"
  delivered    | "Delivered"
  first_class  | "First class"
}

pub Mark is Json

// A square's four borders are numbered in the order of its neighbors.
type BorderNumber = Int where 0 <= it <= 3

// A trail is saved as the border that it leaves each square by.
type SavedTrail = List<BorderNumber>

// Trails that were helped bring their help back with them, so neither Undo nor Put back can pass
// them off as unaided.
pub data Position { board: Board, is_helped: Bool }

pub type SavedPosition { trails: List<SavedTrail>, is_helped: Bool }

pub SavedPosition is Json

// `unaided` is the best postmark that was earned without help, and is :waiting until there's one.
// `is_helped` is none in a save from before help was recorded.
pub type Entry {
  mark: Mark = :waiting,
  unaided: Mark = :waiting,
  trails: List<SavedTrail> = [],
  is_helped: Bool? = none,
  best: SavedPosition? = none,
}

pub Entry is Json

pub type Progress { pub readonly current: ParcelNumber = 1, entries: Map<Int, Entry> = Map() }
  claim every method { keeps_postmarks(old self, self) }
  // A helped parcel never earns an unaided postmark.
  claim every method {
    every number: Int {
      if (old self).is_helped(number) or @is_helped(number) {
        @unaided(number) == (old self).unaided(number)
      }
    }
  }
  // Only starting over clears the help.
  claim every method except [start_over] {
    every number: Int { @is_helped(number) or not (old self).is_helped(number) }
  }

pub Progress is Json

pub fn Progress.from_json(text: Str) -> Progress? {
  json.try_decode<Progress>(text) else return salvage(text)
}

// Another version of the page may have saved a value that this one can't read. That costs just the
// postmark or the trail that it's in. If it said whether there was help, nobody knows now, so it
// counts as help.
fn salvage(text: Str) -> Progress? {
  saved = json.parse(text) catch _ { return none }
  var entries = Map<Int, Entry>()
  for pair in try saved.at("entries").as_list() {
    (number, entry) = (pair.item(0).as_int() else continue, pair.item(1))
    best = entry.at("best")
    unaided = entry.at("unaided").decode<Mark>() catch _ { Mark.waiting }
    entries[number] = Entry {
      mark: entry.at("mark").decode<Mark>() catch _ { unaided },
      unaided,
      trails: salvage_trails(entry.at("trails")) else [],
      is_helped: entry.at("is_helped").opt_bool() catch _ { true },
      best: salvage_trails(best.at("trails")).map(trails => SavedPosition {
        trails,
        is_helped: best.at("is_helped").as_bool() else true,
      }),
    }
  }

  Progress { current: saved.at("current").decode<ParcelNumber>() catch _ { 1 }, entries }
}

fn salvage_trails(saved: json.Node) -> List<SavedTrail>? {
  (try saved.as_list()).map(trail => trail.decode<SavedTrail>() catch _ { [] })
}

pub proof fn reads_back_from_json(progress: Progress) {
  claim Progress.from_json(json.encode(progress)) == progress
}

pub fn Progress.new() -> Progress { Progress {} }

pub fn Progress.turn_to(edit self, number: ParcelNumber) {
  claim @current == number and identical(@entries, old @entries)

  @current = number
}

// No postmark that has been earned is lost or lowered, on any parcel.
spec fn keeps_postmarks(was: Progress, now: Progress) -> Bool {
  every number: Int {
    keeps(was.mark(number), now.mark(number)) and keeps(was.unaided(number), now.unaided(number))
  }
}

spec fn keeps(was: Mark, now: Mark) -> Bool { not was.is_earned() or Int(now) >= Int(was) }

pub fn mark_for(board: Board) -> Mark {
  claim (result == :first_class) == (board.is_solved() and board.is_covered())
  claim (result == :delivered) == (board.is_solved() and not board.is_covered())
  claim (result == :begun)
    == (not board.is_solved() and any trail in board.trails { trail.size > 1 })

  if board.is_solved() {
    return if board.bare_count() == 0 { :first_class } else { :delivered }
  }

  if board.trails.any(trail => trail.size > 1) { :begun } else { :waiting }
}

pub fn Mark.is_earned(self) -> Bool { self is :delivered | :first_class }

pub fn Progress.mark(self, number: Int) -> Mark { @entries.get(number)?.mark else :waiting }

pub fn Progress.unaided(self, number: Int) -> Mark { @entries.get(number)?.unaided else :waiting }

// Nobody knows how the steps in an earlier save were found, so they count as helped.
pub fn Progress.is_helped(self, number: Int) -> Bool {
  entry = @entries.get(number) else return false
  entry.is_helped else entry.trails.any(trail => not trail.is_empty())
}

// An earlier save has no `best`, but its trails may solve the parcel.
pub fn Progress.best_delivery(self, number: Int, parcel: Parcel) -> Position? {
  claim if result is some(best) {
    best.board.is_solved() and identical(best.board.parcel, parcel)
  }

  // In an earlier save, the trails are the best delivery if they solve the parcel, or there's none.
  claim every played: Board {
    if identical(played.parcel, parcel)
        and @entries.get(number) is some(entry)
        and entry.best is none
        and traces_all(entry.trails, played) {
      if played.is_solved() { result?.board.trails == played.trails } else { result is none }
    }
  }

  entry = try @entries.get(number)
  if entry.best is some(best) and delivery(best.trails, best.is_helped, parcel) is some(found) {
    return found
  }

  delivery(entry.trails, @is_helped(number), parcel)
}

// A best delivery is neither lost, nor replaced by one that leaves more squares bare.
spec fn keeps_best(was: Position?, now: Position?) -> Bool {
  if was is some(earlier) {
    now is some(later) and bare_squares(later.board) <= bare_squares(earlier.board)
  }
}

spec fn bare_squares(board: Board) -> Int {
  board.parcel.shape.squares().count(square => board.is_bare(square))
}

// This is none unless the trails solve the parcel, which damaged ones may not.
fn delivery(trails: [SavedTrail], is_helped: Bool, parcel: Parcel) -> Position? {
  board = retraced(trails, parcel)
  if board.is_solved() { Position { board, is_helped } } else { none }
}

fn best_after(take best: Position?, take latest: Position) -> Position? {
  if not latest.board.is_solved() { return best }
  earlier = best else return latest
  if earlier.board.bare_count() < latest.board.bare_count() { return earlier }

  // Trails that were found unaided still were, however they've come back.
  if earlier.board.trails == latest.board.trails and not earlier.is_helped { return earlier }
  latest
}

fn Position.saved(self) -> SavedPosition {
  SavedPosition { trails: borders_crossed(@board), is_helped: @is_helped }
}

pub fn Progress.record(edit self, number: Int, board: Board, brings_help: Bool = false) {
  // A parcel has the best postmark that it has earned, and until then shows how far it has got.
  claim @mark(number) == match (old self).mark(number) {
    :first_class => Mark.first_class
    :delivered if mark_for(board) != :first_class => Mark.delivered
    else => mark_for(board)
  }

  // Solving a parcel that isn't helped earns that postmark unaided, and the best one is kept.
  claim @is_helped(number) == (brings_help or (old self).is_helped(number))
  claim @unaided(number) == match (old self).unaided(number) {
    best if @is_helped(number) or not board.is_solved() => best
    :first_class => Mark.first_class
    else => mark_for(board)
  }

  // The trails come back just as they are now.
  claim if @restore(number, board.parcel) returns restored { restored.trails == board.trails }

  claim if (old self).best_delivery(number, board.parcel) returns was {
    if @best_delivery(number, board.parcel) returns now { keeps_best(was, now) }
  }

  // Trails that solve the parcel become its best delivery, unless that leaves fewer squares bare.
  // They're kept as helped if the parcel is, unless the same trails were already there unaided.
  claim if (old self).best_delivery(number, board.parcel) returns was {
    if @best_delivery(number, board.parcel) returns now {
      if not board.is_solved()
          or (was is some(best) and bare_squares(best.board) < bare_squares(board)) {
        identical(now, was)
      } else {
        was_unaided = was is some(best) and best.board.trails == board.trails and not best.is_helped
        now is some(latest)
          and latest.board.trails == board.trails
          and latest.is_helped == (@is_helped(number) and not was_unaided)
      }
    }
  }

  // Every other parcel keeps its postmark, its trails and its best delivery.
  claim every other: Int {
    other == number or @entries.get(other) == (old @entries).get(other)
  }

  claim @current == old @current

  (now, unaided) = (mark_for(board), @unaided(number))
  is_helped = brings_help or @is_helped(number)
  best = best_after(@best_delivery(number, board.parcel), Position { board, is_helped })
  @entries[number] = Entry {
    mark: @mark(number).after(now),
    unaided: if now.is_earned() and not is_helped { unaided.after(now) } else { unaided },
    trails: borders_crossed(board),
    is_helped,
    best: best?.saved(),
  }
}

// The help goes together with every step that it may have led to.
pub fn Progress.start_over(edit self, number: Int, parcel: Parcel) {
  claim not @is_helped(number)
  claim every any_parcel: Parcel {
    if @restore(number, any_parcel) returns restored {
      every trail in restored.trails { trail.size == 1 }
    }
  }

  claim @mark(number)
    == if (old self).mark(number).is_earned() { (old self).mark(number) } else { Mark.waiting }
  claim @unaided(number) == (old self).unaided(number)
  claim if (old self).best_delivery(number, parcel) returns some(was) {
    if @best_delivery(number, parcel) returns now { identical(now, some(was)) }
  }

  claim every other: Int {
    other == number or @entries.get(other) == (old @entries).get(other)
  }

  @entries[number] = Entry {
    mark: @mark(number).after(:waiting),
    unaided: @unaided(number),
    trails: [],
    is_helped: false,
    best: @best_delivery(number, parcel)?.saved(),
  }
}

// A postmark that has been earned gives way only to a better one.
fn Mark.after(self, now: Mark) -> Mark {
  if @is_earned() and Int(self) > Int(now) { self } else { now }
}

// Whether crossing these borders, one after another, leads along the whole trail.
spec fn traces(borders: [BorderNumber], shape: Shape, trail: [Square]) -> Bool {
  borders.size == trail.size - 1 and every i, border in borders {
    shape.neighbors(trail[i]) returns _ and shape.neighbors(trail[i]).get(border) == trail[i + 1]
  }
}

spec fn traces_all(saved: [SavedTrail], board: Board) -> Bool {
  saved.size == board.trails.size
    and every snail, borders in saved { traces(borders, board.parcel.shape, board.trails[snail]) }
}

fn borders_crossed(board: Board) -> List<SavedTrail> {
  claim traces_all(result, board)

  board.trails.map(trail => List.filled_by(trail.size - 1, i => {
    BorderNumber(
      board.parcel.shape.neighbors(trail[i]).find(trail[i + 1]) else panic("trails don't jump")
    )
  }))
}

pub fn Progress.restore(self, number: Int, parcel: Parcel) -> Board {
  claim identical(result.parcel, parcel)
  claim if @entries.get(number)?.trails.is_empty() != false {
    every trail in result.trails { trail.size == 1 }
  }

  // If what's saved is some board's trails on this parcel, they all come back whole.
  claim every played: Board {
    if identical(played.parcel, parcel)
        and @entries.get(number) is some(entry)
        and traces_all(entry.trails, played) {
      result.trails == played.trails
    }
  }

  entry = @entries.get(number) else return retraced([], parcel)
  retraced(entry.trails, parcel)
}

fn retraced(saved: [SavedTrail], parcel: Parcel) -> Board {
  claim identical(result.parcel, parcel)
  claim if saved.is_empty() {
    every trail in result.trails { trail.size == 1 }
  }

  claim every played: Board {
    if identical(played.parcel, parcel) and traces_all(saved, played) {
      result.trails == played.trails
    }
  }

  var board = Board.start(parcel) else panic("the snails have nowhere to start")
  for snail in 0..min(board.trails.size, saved.size) {
    invariant every later in snail..board.trails.size { board.trails[later].size == 1 }
    invariant every played: Board {
      if identical(played.parcel, parcel) and traces_all(saved, played) {
        every done in 0..snail { board.trails[done] == played.trails[done] }
      }
    }

    retrace(edit board, snail, saved[snail])
  }

  board
}

// The saved steps are taken again by the rules, so a damaged trail just stops short.
fn retrace(edit board: Board, snail: Int, borders: [BorderNumber]) {
  require 0 <= snail < board.trails.size and board.trails[snail].size == 1
  claim board.is_same_apart_from(snail, old board)
  claim every played: Board {
    if (old board).is_start_of(played)
        and traces(borders, board.parcel.shape, played.trails[snail]) {
      board.trails[snail] == played.trails[snail]
    }
  }

  for i, border in borders {
    invariant every played: Board {
      if (old board).is_start_of(played)
          and traces(borders, board.parcel.shape, played.trails[snail]) {
        board.trails[snail] == played.trails[snail][..i + 1]
      }
    }

    to = board.parcel.shape.neighbors(board.head(snail))[border]
    if board.step(snail, to) is not none { break }
  }
}
