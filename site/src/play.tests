// What counts as one move, and how Undo takes it back.
import json
import test_tabs { css }
import ./first_parcel { basil_still_to_go, basil_way, poppy_way }
import ./making/recipes
import ./player { Player }
import ./rules/samples { basil, poppy }

with test_tabs

test "Undo takes back a whole drag, or starting over" {
  player = Player()
  expect player.tab.is_disabled("Undo") and player.tab.is_disabled("Start over")
  player.drag(poppy_way)
  player.tab.click("Start over")
  expect player.tally() == ["0 of 3", "53"]
  player.tab.click("Undo")
  expect player.tally() == ["1 of 3", "47"]
  player.tab.click("Undo")
  expect player.tally() == ["0 of 3", "53"] and player.tab.is_disabled("Undo")
}

test "Undo in the middle of a drag ends that drag" {
  player = Player()
  player.hold(poppy_way[..3])
  player.tab.press("ctrl+z")
  player.point_at(poppy_way[1])
  player.tab.pointer_up()
  expect player.roster() == ["waiting", "waiting", "waiting"]
}

test "H in the middle of a drag ends that drag, and is a move of its own" {
  player = Player()
  player.hold(poppy_way[..3])
  player.tab.press("h")
  player.point_at(poppy_way[3])
  player.tab.pointer_up()
  expect player.roster()[poppy] == "home" and player.tally()[1] == "37"
  expect player.remark() == "Poppy has sniffed out a way that leaves room for the rest."
  player.tab.click("Undo")
  expect player.roster()[poppy] == "2 steps" and player.tally()[1] == "51"
  expect player.remark().starts_with("Drag Poppy")
  player.tab.click("Undo")
  expect player.tally()[1] == "53" and player.tab.is_disabled("Undo") and player.is_helped()
}

test "a drag that comes back to its start is no move, and saves nothing" {
  player = Player()
  player.hold(poppy_way[..3])
  expect player.tally()[1] == "51"
  for square in poppy_way[..2].reversed() { player.point_at(square) }
  player.tab.pointer_up()
  expect player.tally()[1] == "53" and player.saved_text() is none
  expect player.tab.is_disabled("Undo") and player.tab.is_disabled("Start over")
}

test "a drag that reaches the last stamp and backs off delivers nothing" {
  player = Player.with_save(basil_still_to_go)
  player.hold(basil_way)
  expect player.tally()[0] == "3 of 3"
  player.point_at(basil_way[1])
  player.tab.pointer_up()
  expect player.tally() == ["2 of 3", "38"] and player.roster()[basil] == "1 step"
  expect player.receipt() == [] and player.eighth_button() == []
  expect player.postbag()[0] == "On its way"
}

test "Undo reaches back past 200 steps, to the trails from before Start over" {
  set_time_limit(3m)
  var player = Player.with_save(basil_still_to_go)
  player.tab.click("Start over")
  player.choose(poppy)
  for _ in 0..100 {
    for key in ["left", "right"] { player.tab.press(key) }
  }

  for _ in 0..200 { player.tab.press("ctrl+z") }
  expect player.tally() == ["0 of 3", "53"] and player.tab.is_enabled("Undo")
  player.tab.click("Undo")
  expect player.tally() == ["2 of 3", "39"] and player.roster() == ["home", "home", "waiting"]
}

test "Start over can still be undone after the open parcel is picked from the postbag" {
  player = Player()
  player.drag(poppy_way)
  player.tab.click("Start over")
  player.open_parcel("Mrs. Thimble")
  player.tab.press("ctrl+z")
  expect player.tally() == ["1 of 3", "47"]
}

// None of these touches the first parcel's trails.
type Interruption = same_parcel_picked | help_read | other_parcel_saved | other_save_missed

// It's all done by the keys, since the pointer may be down.
fn interrupt(player: Player, interruption: Interruption) {
  tab = player.tab
  match interruption {
    :same_parcel_picked => {
      tab.press_in("Postbag", "enter")
      tab.press_in(css(".ticket", showing: "Mrs. Thimble"), "enter")
    }
    :help_read => {
      tab.press_in("How to play", "enter")
      tab.press("escape")
    }
    :other_parcel_saved | :other_save_missed => {
      var newer = player.saved()
      newer.record(newer.current + 1, player.solution)
      newer.turn_to(recipes.ParcelNumber(newer.current + 1))
      is_heard = interruption == :other_parcel_saved
      player.store_text(json.encode(newer), is_heard: is_heard)
    }
  }
}

fn expect_shown_and_saved(player: Player, bare_count: Int) {
  expect player.tally()[1] == "{bare_count}"
  expect player.saved().restore(1, player.solution.parcel).bare_count() == bare_count
}

test "whatever else happens, each move is shown, is saved and can be undone" {
  set_time_limit(2m)
  (player, interruption) = (Player(), each(Interruption.all))
  player.hold(poppy_way[..3])
  interrupt(player, interruption)
  player.tab.pointer_up()
  expect_shown_and_saved(player, 51)
  for (button, bare_count) in [
    ("Hint", 37), ("Start over", 53), ("Undo", 37), ("Undo", 51), ("Undo", 53),
  ] {
    interrupt(player, interruption)
    player.tab.click(button)
    expect_shown_and_saved(player, bare_count)
  }
}
