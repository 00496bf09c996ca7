// The line under the parcel: which thing it says, in what words, and how that's drawn.
import ./play { Aid }
import ./rules/board { Board, Refusal }
import ./rules/cut_off
import ./village { character }

// A piece of the line. A snail's `name` is shown with its emblem.
type Phrase = plain(Text) | name(snail: Int)

live cut_off_warning = warning(play.board, play.cut_off_snails, play.chosen)

// The first of these that applies is what the line says.
live phrases: List<Phrase> = if play.is_unwrapped {
  [:plain(verdict(play.bare_count))]
} else {
  name = character(play.chosen).title
  match (play.news, @cut_off_warning) {
    (some(:refused(refusal)), _) => [:plain("{name} {excuse(refusal)}")]
    (_, some(words)) => words
    (some(:arrived), none) => [:plain("{name} has reached the stamp. Delicious!")]
    (some(:helped(aid)), none) => [:plain("{name} has sniffed out {discovery(aid)}.")]
    (none, none) => [:plain(advice(play.board, play.chosen))]
  }
}

table excuse(refusal: Refusal) -> Str {
  :already_home => "is busy licking the stamp."
  :too_far      => "can't get that far at once."
  :taut_string  => "can't get under taut string. Look for a slack loop."
  :address      => "mustn't eat the address!"
  :trail        => "won't cross a trail."
  :wrong_stamp  => "won't touch another snail's stamp."
}

table discovery(aid: Aid) -> Str {
  :hint  => "a way that leaves room for the rest"
  :nudge => "the next few squares"
}

// This is none if no snail is cut off.
fn warning(board: Board, cut_off_snails: [Int], chosen: Int) -> List<Phrase>? {
  stuck = if cut_off_snails.has(chosen) { chosen } else { try cut_off_snails.first() }
  remedy: List<Phrase> = match cut_off.trail_in_the_way(board, stuck, chosen) {
    some(snail) => [:plain("Try moving "), :name(snail), :plain("'s trail.")]
    none => [:plain("More than one trail is in the way.")]
  }

  [Phrase.name(stuck), :plain(" is cut off from the stamp. ")] + remedy
}

fn verdict(bare_count: Int) -> Text {
  if bare_count == 0 {
    return "Every snail is home, and not a square is bare. First class!"
  }

  "Every snail is home! For first class, cover {bare_count.with_noun("more square", "more squares")}."
}

// What to try next, for when there's no news.
fn advice(board: Board, snail: Int) -> Text {
  who = character(snail)
  if board.is_solved() { return verdict(board.bare_count()) }
  if board.is_home(snail) { return "{who.title} is home. Pick another snail." }
  errand = "Drag {who.title} to the stamp with the {who.motif}."
  if board.parcel.string.is_empty() { return "{errand} Drag anywhere else to turn the parcel." }
  "{errand} String can be passed only at its slack loops."
}

pub view Remark() {
  <p class="remark" role="status">
    <span>
      for i, phrase in @phrases key i {
        match phrase {
          :plain(text) => "{text}"
          :name(snail) => <SnailName snail={snail}/>
        }
      }
    </span>
  </p>
}

// On a phone the list has no names, so the emblem is what tells a newcomer who's meant.
view SnailName(snail: Int) {
  live who = character(snail)

  <span class="name">
    <svg viewBox="-12 -12 24 24" aria-hidden="true">
      <path d={@who.emblem} fill={@who.fill} stroke={@who.ink}/>
    </svg>
    {@who.title}
  </span>
}
