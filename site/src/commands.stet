// What the buttons and the keys do, and when each is allowed.
import widgets/shortcuts { Command }
import ./hand
import ./making/recipes { ParcelNumber }
import ./motion
import ./play { Aid }
import ./presses
import ./scene/sight { Arrow }

pub type Deed =
  | call(snail: Int)
  | call_next
  | crawl(Arrow)
  | spin_left
  | spin_right
  | flip
  | zoom_in
  | zoom_out
  | undo
  | ask_for(Aid)
  | start_over
  | put_back
  | unwrap
  | wrap_again

pub const listed: List<Command<Deed>> = [
  Command { id: :crawl(:up), label: "Crawl up", keys: "up" },
  Command { id: :crawl(:down), label: "Crawl down", keys: "down" },
  Command { id: :crawl(:left), label: "Crawl left", keys: "left" },
  Command { id: :crawl(:right), label: "Crawl right", keys: "right" },
  Command { id: :call_next, label: "Next snail", keys: "n" },
  Command { id: :spin_left, label: "Turn left", keys: "a" },
  Command { id: :flip, label: "Turn over", keys: "s" },
  Command { id: :spin_right, label: "Turn right", keys: "d" },
  Command { id: :zoom_in, label: "Zoom in", keys: "plus" },
  Command { id: :zoom_out, label: "Zoom out", keys: "-" },
  Command { id: :undo, label: "Undo", keys: "mod+z" },
  Command { id: :ask_for(:nudge), label: "Nudge", keys: "g" },
  Command { id: :ask_for(:hint), label: "Hint", keys: "h" },
  Command { id: :put_back, label: "Put back", keys: "b" },
]

// On many keyboards, the key for + gives = unless Shift is held.
pub const all: List<Command<Deed>> = listed + [
  Command { id: :zoom_in, label: "Zoom in", keys: "shift+plus" },
  Command { id: :zoom_in, label: "Zoom in", keys: "=" },
]

const zoom_step = 1.4

pub type Standing =
  | ready
  | idle  // Its button is disabled. Its key goes ahead, since ending a drag may give it work to do.
  | locked  // The parcel is unwrapped. It has no button, and its key only ends a drag.
  | absent  // It has no button, and its key doesn't even end a drag.

// When each deed is allowed. The toolbar and `run` both go by this.
pub fn standing(deed: Deed) -> Standing {
  match deed {
    :crawl(_) | :zoom_in | :zoom_out => :ready
    :wrap_again => if play.is_unwrapped { :ready } else { :absent }
    :put_back => if play.can_put_back { :ready } else { :absent }

    // All the rest are for a wrapped parcel.
    _ if play.is_unwrapped => :locked
    :call(_) | :call_next | :spin_left | :spin_right | :flip => :ready
    :undo => if play.can_undo { :ready } else { :idle }
    :ask_for(_) => if play.can_hint { :ready } else { :idle }
    :start_over => if play.can_start_over { :ready } else { :idle }
    :unwrap => if play.board.is_solved() { :ready } else { :absent }
  }
}

pub fn run(deed: Deed) {
  if standing(deed) == :absent { return }

  // A key can come in the middle of a drag. Ending that may solve the parcel, so this asks again.
  hand.let_go()
  if standing(deed) is :ready | :idle { carry_out(deed) }
}

fn carry_out(deed: Deed) {
  match deed {
    :call(snail) => call(snail)
    :call_next => call((play.chosen + 1) % play.board.trails.size)
    :crawl(arrow) => if play.is_unwrapped { motion.look(arrow) } else { crawl(arrow) }
    :spin_left => motion.spin(-1.0)
    :spin_right => motion.spin(1.0)
    :flip => motion.flip()
    :zoom_in => motion.zoom_by(zoom_step)
    :zoom_out => motion.zoom_by(1.0 / zoom_step)
    :undo => play.undo_move()
    :ask_for(aid) => {
      play.take_aid(aid)
      motion.show_snail()
    }
    :start_over => play.start_over()
    :put_back => play.put_back()
    :unwrap => play.unwrap()
    :wrap_again => play.wrap_again()
  }
}

pub fn open(number: ParcelNumber) {
  hand.let_go()
  play.open(number)
  motion.bring_in_parcel()
  presses.pause_here()
}

fn call(snail: Int) {
  play.choose(snail)
  motion.show_snail()
}

fn crawl(arrow: Arrow) {
  heading = sight.heading_of(arrow, motion.rig.goal, play.head.side)
  play.lead_to(play.board.parcel.shape.across(play.head, heading))
  play.end_lead()
  motion.show_snail()
}
