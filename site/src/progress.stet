// What's kept in the browser between visits, and the three changes that are made to it. Each
// subject has a part in progress/, with the spec functions that the claims here use.
import json { Json }
import ./making/recipes { ParcelNumber }
import ./rules/board { Board }
import ./rules/grid { Square }
import ./rules/parcel { Parcel }
import ./rules/shape { Shape }

part progress/postmarks, progress/helped, progress/best, progress/trails, progress/reading

// `unaided` is the best postmark that was earned without help, and is :waiting until there's one.
// `is_helped` is none in a save from before help was recorded.
pub type Entry {
  mark: Mark = :waiting,
  unaided: Mark = :waiting,
  trails: List<SavedTrail> = [],
  is_helped: Bool? = none,
  best: SavedPosition? = none,
}

pub Entry is Json

pub type Progress { pub readonly current: ParcelNumber = 1, entries: Map<Int, Entry> = Map() }
  claim every method { keeps_postmarks(old self, self) }
  claim every method { earns_nothing_unaided_with_help(old self, self) }
  claim every method except [start_over] { keeps_help(old self, self) }

pub Progress is Json

pub fn Progress.new() -> Progress { Progress {} }

pub fn Progress.turn_to(edit self, number: ParcelNumber) {
  claim @current == number and identical(@entries, old @entries)

  @current = number
}

// Saves the board that a move has left on this parcel.
pub fn Progress.record(edit self, number: Int, board: Board, brings_help: Bool = false) {
  claim @is_helped(number) == (brings_help or (old self).is_helped(number))
  claim @mark(number) == due_mark((old self).mark(number), board)
  claim @unaided(number) == due_unaided((old self).unaided(number), board, @is_helped(number))

  // The trails come back just as they are now.
  claim if @restore(number, board.parcel) returns restored { restored.trails == board.trails }
  claim if (old self).best_delivery(number, board.parcel) returns was {
    if @best_delivery(number, board.parcel) returns now { keeps_best(was, now) }
  }

  claim if (old self).best_delivery(number, board.parcel) returns was {
    if @best_delivery(number, board.parcel) returns now {
      is_due_best(was, now, board, @is_helped(number))
    }
  }

  // Every other parcel keeps its postmark, its trails and its best delivery.
  claim every other: Int {
    other == number or @entries.get(other) == (old @entries).get(other)
  }

  claim @current == old @current

  (now, unaided) = (mark_for(board), @unaided(number))
  is_helped = brings_help or @is_helped(number)
  best = best_after(@best_delivery(number, board.parcel), Position { board, is_helped })
  @entries[number] = Entry {
    mark: @mark(number).after(now),
    unaided: if now.is_earned() and not is_helped { unaided.after(now) } else { unaided },
    trails: borders_crossed(board),
    is_helped,
    best: best?.saved(),
  }
}

// The help goes together with every step that it may have led to.
pub fn Progress.start_over(edit self, number: Int, parcel: Parcel) {
  claim not @is_helped(number)
  claim every any_parcel: Parcel {
    if @restore(number, any_parcel) returns restored {
      every trail in restored.trails { trail.size == 1 }
    }
  }

  claim @mark(number)
    == if (old self).mark(number).is_earned() { (old self).mark(number) } else { Mark.waiting }
  claim @unaided(number) == (old self).unaided(number)
  claim if (old self).best_delivery(number, parcel) returns some(was) {
    if @best_delivery(number, parcel) returns now { identical(now, some(was)) }
  }

  claim every other: Int {
    other == number or @entries.get(other) == (old @entries).get(other)
  }

  @entries[number] = Entry {
    mark: @mark(number).after(:waiting),
    unaided: @unaided(number),
    trails: [],
    is_helped: false,
    best: @best_delivery(number, parcel)?.saved(),
  }
}
