// What the line under the parcel says, and how the postbag words its postmarks.
import ./progress { Mark }
import ./rules/board { Board, Refusal }
import ./rules/cut_off
import ./village { character }

// An excuse says why a snail that isn't home couldn't step.
pub type Remark = excuse(Text) | news(Text)

// A piece of the line. A snail's `name` is shown with its emblem.
pub type Phrase = plain(Text) | name(snail: Int)

// This is none for an ordinary step.
pub fn about_step(board: Board, snail: Int, refusal: Refusal?) -> Remark? {
  name = character(snail).title
  if board.is_home(snail) { return :news("{name} has reached the stamp. Delicious!") }
  :excuse("{name} {excuse(try refusal)}")
}

table excuse(refusal: Refusal) -> Str {
  :already_home => "is busy licking the stamp."
  :too_far      => "can't get that far at once."
  :taut_string  => "can't get under taut string. Look for a slack loop."
  :address      => "mustn't eat the address!"
  :trail        => "won't cross a trail."
  :wrong_stamp  => "won't touch another snail's stamp."
}

// This is none if no snail is cut off.
pub fn warning(board: Board, cut_off_snails: [Int], chosen: Int) -> List<Phrase>? {
  stuck = if cut_off_snails.has(chosen) { chosen } else { try cut_off_snails.first() }
  remedy: List<Phrase> = match cut_off.trail_in_the_way(board, stuck, chosen) {
    some(snail) => [:plain("Try moving "), :name(snail), :plain("'s trail.")]
    none => [:plain("More than one trail is in the way.")]
  }

  [Phrase.name(stuck), :plain(" is cut off from the stamp. ")] + remedy
}

pub fn verdict(bare_count: Int) -> Text {
  if bare_count == 0 {
    return "Every snail is home, and not a square is bare. First class!"
  }

  "Every snail is home! For first class, cover {bare_count.with_noun("more square", "more squares")}."
}

// What to try next, for when the latest step calls for no remark.
pub fn advice(board: Board, snail: Int) -> Text {
  who = character(snail)
  if board.is_solved() { return verdict(board.bare_count()) }
  if board.is_home(snail) { return "{who.title} is home. Pick another snail." }
  errand = "Drag {who.title} to the stamp with the {who.motif}."
  if board.parcel.string.is_empty() { return "{errand} Drag anywhere else to turn the parcel." }
  "{errand} String can be passed only at its slack loops."
}

pub fn postmarks(best: Mark, unaided: Mark) -> Text {
  if not unaided.is_earned() { return best.label }
  if unaided == best {
    "{best.label}, unaided"
  } else {
    "{best.label}, {unaided.label.lower_ascii()} unaided"
  }
}
