// Several tabs on one save. A tab that's frozen misses what the others save meanwhile.
import json
import test_tabs
import ./first_parcel { basil_still_to_go, basil_way, poppy_way, short_delivery }
import ./old_saves { save_from_before_nudge, save_from_before_put_back, save_from_first_version }
import ./player { Player }
import ./rules/samples { basil, poppy, walked }

with test_tabs

test "two tabs on one parcel share its trails, and neither can undo the other's" {
  set_time_limit(2m)
  (one, other) = (Player(), Player())
  one.tab.click("Hint")
  other.tab.click("Hint")
  expect one.tally()[0] == "2 of 3" and one.tab.is_disabled("Undo")
}

test "two tabs on different parcels don't save over each other's trails" {
  set_time_limit(2m)
  (one, other) = (Player(), Player(number: 2))
  for player in [one, other, one, other, other] { player.tab.press("h") }
  expect one.tally()[0] == "2 of 3" and not one.tab.is_disabled("Undo")

  // A reload opens the parcel that was chosen last, in any tab.
  one.tab.reload()
  expect one.tally()[0] == "3 of 4"
  other.open_parcel("Mrs. Thimble")
  expect other.tally()[0] == "2 of 3"
}

test "a drag goes on while another tab saves another parcel" {
  set_time_limit(2m)
  (one, other) = (Player(), Player(number: 2))
  one.hold(poppy_way[..3])
  other.tab.press("h")
  expect one.tally() == ["0 of 3", "51"]
}

test "help is shared with another tab, and so is starting over" {
  set_time_limit(2m)
  (one, other) = (Player(), Player())
  for key in ["g", "ctrl+z"] { one.tab.press(key) }
  other.expect_bare_but_helped()
  other.tab.click("Start over")
  expect not one.is_helped()
  other.tab.click("Undo")
  one.expect_bare_but_helped()
}

test "the best delivery is shared with another tab" {
  set_time_limit(2m)
  var one = Player(), other = Player()
  one.deliver_by_keys()
  one.tab.click("Wrap it up")
  other.tab.click("Start over")
  for player in [one, other] {
    expect player.tally() == ["0 of 3", "53"] and player.eighth_button() == ["Put back"]
  }

  one.tab.click("Put back")
  for player in [one, other] { expect player.tally() == ["3 of 3", "37"] }
  expect other.saved_board() == short_delivery() and other.roster() == ["home", "home", "home"]
}

test "a tab takes up an earlier page's save, and keeps its trails if it can't read one at all" {
  set_time_limit(2m)
  player = Player()
  for (save, bare_count) in [
    (save_from_before_nudge, 0),
    (`{"current":9000}`, 0),
    (save_from_before_put_back, 37),
    (`{"current":121,"entries":[[1,{"trails":[[3,3],[4],[]]}]]}`, 51),
    (save_from_first_version, 53),
  ] {
    player.store_text(save)
    expect player.tally()[1] == "{bare_count}"
  }
}

test "a tab that missed a save of its parcel shows those trails, and doesn't save over them" {
  player = Player()
  for _ in 0..2 { player.tab.press("h") }
  saved = player.saved_text()
  player.tab.press("ctrl+z")
  player.store_text(saved, is_heard: false)
  player.tab.click(each("Start over", "Undo"))
  expect player.tally() == ["2 of 3", "9"]
  expect player.saved_text() == saved
}

test "a missed save replaces a step, a hint or a nudge, and Ctrl+Z finds it with nothing to undo" {
  player = Player()
  player.store_text(basil_still_to_go, is_heard: false)
  player.tab.press(each("left", "h", "g", "ctrl+z"))
  expect player.tally() == ["2 of 3", "39"] and player.tab.is_disabled("Undo")
  expect player.saved_text() == basil_still_to_go and not player.is_helped()
  expect player.remark() == "Poppy is home. Pick another snail."
}

test "a tab that missed another's help can't finish unaided, though the trails are the same" {
  set_time_limit(2m)
  var player = Player(), almost = copy player.solution
  almost.shorten(basil, almost.trails[basil].size - 1)
  player.take_over(1, almost)
  player.choose(basil)
  var missed = player.saved()
  missed.record(1, almost, brings_help: true)
  player.store_text(json.encode(missed), is_heard: false)
  player.lead(basil, [basil_way[2]])
  expect player.receipt() == ["First class"] and player.postbag()[0] == "First class"
}

test "a tab that missed a better delivery puts that one back, and doesn't save over it" {
  set_time_limit(2m)
  player = Player.with_save(save_from_before_put_back)
  player.tab.click("Start over")
  var missed = player.saved()
  missed.record(1, player.solution)
  left = each(player.solution.cleared(), walked(player.solution.cleared(), poppy, "112 top"))
  missed.record(1, left)
  player.store_text(json.encode(missed), is_heard: false)
  player.tab.click("Put back")
  expect player.tally() == ["3 of 3", "0"] and player.saved_board() == player.solution
  player.click_all(["Wrap it up", "Undo"])
  expect player.saved_board() == left
}
