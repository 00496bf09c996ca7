import json
import test_tabs { css, wait }
import ./first_parcel { basil_still_to_go, basil_way, bertie_way, poppy_way, short_delivery }
import ./old_saves { save_from_before_nudge, save_from_before_put_back }
import ./player { Player, expect_eight_buttons_fit, green_leaf, red_heart }
import ./rules/samples { basil, bertie, poppy, squares, walked }

with test_tabs

fn expect_bare_but_helped(player: Player) {
  expect player.tally() == ["0 of 3", "53"] and player.is_helped()
  expect player.tab.is_enabled("Start over")
}

fn start_afresh(edit player: Player) {
  player.reload()
  player.tab.click("Start over")
  expect not player.is_helped() and player.tab.is_disabled("Start over")
}

fn hint_to_first_class(player: Player) {
  for _ in 0..3 {
    if player.tab.is_visible("Wrap it up") { player.tab.click("Wrap it up") }
    player.tab.press("h")
  }

  expect player.receipt() == ["First class"]
}

test "help lasts until Start over, and the postbag keeps the best postmark that had none" {
  set_time_limit(3m)
  var player = Player()
  player.click_all(["Hint", "Undo"])
  expect_bare_but_helped(player)
  player.open_parcel("Mr. Crumb")
  expect not player.is_helped()
  player.open_parcel("Mrs. Thimble")
  expect_bare_but_helped(player)
  player.reload()
  expect_bare_but_helped(player)

  start_afresh(edit player)
  player.deliver_by_keys()
  expect player.postbag()[0] == "Delivered, unaided"
  hint_to_first_class(player)
  expect player.postbag()[0] == "First class, delivered unaided"

  start_afresh(edit player)
  for snail, trail in copy player.solution.trails { player.lead(snail, trail[1..]) }
  expect player.receipt() == ["First class", "Unaided"]
  expect player.postbag()[0] == "First class, unaided"
  start_afresh(edit player)
  hint_to_first_class(player)
  expect player.postbag()[0] == "First class, unaided"
}

test "undoing Start over brings the help back, on bare paper and after other moves" {
  player = Player()
  player.click_all(["Nudge", "Undo", "Start over"])
  for key in ["left", "ctrl+z"] { player.tab.press(key) }
  expect not player.is_helped()
  player.tab.press("ctrl+z")
  player.tab.reload()
  expect_bare_but_helped(player)
}

test "G and H aren't help when there's nothing for them to do" {
  player = Player()
  player.take_over(1, player.solution)
  for key in ["g", "h"] { player.tab.press(key) }
  expect not player.is_helped()
}

test "help is shared with another tab, and so is starting over" {
  set_time_limit(2m)
  (one, other) = (Player(), Player())
  for key in ["g", "ctrl+z"] { one.tab.press(key) }
  expect_bare_but_helped(other)
  other.tab.click("Start over")
  expect not one.is_helped()
  other.tab.click("Undo")
  expect_bare_but_helped(one)
}

test "a tab that missed another's help can't finish unaided, though the trails are the same" {
  set_time_limit(2m)
  var player = Player(), almost = copy player.solution
  almost.shorten(basil, almost.trails[basil].size - 1)
  player.take_over(1, almost)
  player.choose(basil)
  var missed = player.saved()
  missed.record(1, almost, brings_help: true)
  player.store_text(json.encode(missed), is_heard: false)
  player.lead(basil, [basil_way[2]])
  expect player.receipt() == ["First class"] and player.postbag()[0] == "First class"
}

test "help counts even when nothing can be saved" {
  player = Player()
  player.tab.set_storage_full(true)
  for key in ["h", "ctrl+z", "left", "ctrl+z"] { player.tab.press(key) }
  expect_bare_but_helped(player)
}

test "an earlier save keeps its postmarks and trails, and earns nothing unaided from them" {
  set_time_limit(2m)
  player = Player.with_save(save_from_before_nudge)
  expect player.roster()[poppy] == "1 step" and player.is_helped()
  player.open_parcel("Miss Wren")
  expect not player.is_helped()
  player.open_parcel("Mrs. Thimble")
  expect player.tally() == ["3 of 3", "0"] and player.is_helped()
  player.tab.click("Unwrap")
  expect player.receipt() == ["First class"]
  expect player.postbag()[..3] == ["First class", "On its way", "4 snails"]
}

// The button that comes after Start over, if there is one.
fn eighth_button(player: Player) -> List<Text> { player.tab.texts(css(".tool"))[7..] }

// It's one tap, which needs the parcel to be seen as at first.
fn shorten_bertie(edit player: Player) {
  player.reload()
  wait(400ms)
  player.tap_at(player.point_of(bertie_way[2]))
  expect player.saved_board().head(bertie) == bertie_way[2] and player.tally() == ["2 of 3", "43"]
}

test "Put back takes Unwrap's place once a delivery is pulled apart, and is one move for Undo" {
  set_time_limit(2m)
  var player = Player()
  screen = player.tab.screen()
  player.tab.press("b")
  expect eighth_button(player) == [] and player.tab.screen() == screen
  expect player.saved_text() is none
  player.deliver_by_keys()
  player.tab.click("Wrap it up")
  player.tab.press("b")
  expect eighth_button(player) == ["Unwrap"] and player.receipt() == []
  shorten_bertie(edit player)
  expect eighth_button(player) == ["Put back"]
  player.tab.click("Put back")
  player.expect_delivered(37)
  expect player.saved_board() == short_delivery()
  player.click_all(["Wrap it up", "Undo"])
  expect player.saved_board().head(bertie) == bertie_way[2] and player.tally() == ["2 of 3", "43"]
}

test "the best delivery lasts through Start over, another parcel and a reload" {
  set_time_limit(2m)
  var player = Player()
  player.deliver_by_keys()
  player.tab.click("Wrap it up")
  player.tab.click("Start over")
  player.open_parcel("Mr. Crumb")
  expect eighth_button(player) == []
  player.open_parcel("Mrs. Thimble")
  player.reload()
  expect player.tally() == ["0 of 3", "53"]
  player.tab.press("b")
  player.expect_delivered(37)
  expect player.saved_board() == short_delivery()
}

test "a delivery that leaves more squares bare doesn't replace the best" {
  set_time_limit(2m)
  var player = Player()
  player.deliver_by_keys()
  player.tab.click("Wrap it up")
  for (way, bare_count) in [
    ("202 front, 202 right, 212 right, 212 front, 202 front, 102 front", 35),
    ("202 front, 212 front, 212 right, 202 right, 202 front, 102 front", 37),
  ] {
    player.reload()
    player.lead(basil, squares(way))
    player.expect_delivered(bare_count)
    player.tab.click("Wrap it up")
  }

  player.click_all(["Start over", "Put back"])
  player.expect_delivered(35)
  expect player.saved_board().trails[basil][1..]
    == squares("212 right, 212 front, 202 front, 102 front")
}

test "the later delivery wins a tie" {
  set_time_limit(2m)
  var player = Player()
  player.deliver_by_keys()
  player.tab.click("Wrap it up")
  player.reload()
  way = squares("112 top, 121 front, 021 front, 031 front, 031 top, 030 top")
  player.lead(poppy, poppy_way[1..6].reversed() + way[1..])
  player.expect_delivered(37)
  player.click_all(["Wrap it up", "Start over", "Put back"])
  expect player.saved_board().trails[poppy][1..] == way
}

test "Put back fits a phone and leaves nothing of the trails before it, until Undo" {
  set_time_limit(2m)
  var player = Player()
  player.deliver_by_keys()
  player.tab.click("Wrap it up")
  start_afresh(edit player)
  player.lead(poppy, squares("212 front, 202 front, 202 bottom, 102 bottom, 002 bottom, 002 left"))
  player.tab.resize(360, 640)
  (stray, warning) =
    (player.saved_board(), "Basil is cut off from the stamp. Try moving Poppy's trail.")
  expect player.tally()[1] == "47" and player.remark() == warning
  expect player.emblems() == [green_leaf, red_heart]
  expect_eight_buttons_fit(player.tab)
  player.tab.click("Put back")
  player.expect_delivered(37)
  expect player.saved_board() == short_delivery()
  player.click_all(["Wrap it up", "Undo"])
  expect player.saved_board() == stray and player.remark() == warning
}

test "the best delivery is shared with another tab" {
  set_time_limit(2m)
  var one = Player(), other = Player()
  one.deliver_by_keys()
  one.tab.click("Wrap it up")
  other.tab.click("Start over")
  for player in [one, other] {
    expect player.tally() == ["0 of 3", "53"] and eighth_button(player) == ["Put back"]
  }

  one.tab.click("Put back")
  for player in [one, other] { expect player.tally() == ["3 of 3", "37"] }
  expect other.saved_board() == short_delivery() and other.roster() == ["home", "home", "home"]
}

test "in an earlier save, trails that solve their parcel are its best delivery" {
  set_time_limit(2m)
  var player = Player.with_save(save_from_before_put_back)
  shorten_bertie(edit player)
  player.reload()
  player.tab.click("Put back")
  player.expect_delivered(37)
  expect player.saved_board() == short_delivery()
  player.open_parcel("Mr. Crumb")
  expect eighth_button(player) == [] and player.postbag()[1] == "Delivered, unaided"
}

test "Start over and Put back can't pass off a helped delivery as unaided" {
  set_time_limit(2m)
  var player = Player()
  hint_to_first_class(player)
  start_afresh(edit player)
  player.tab.click("Put back")
  expect player.is_helped() and player.receipt() == ["First class"]

  // Nor can taking the last step again by hand.
  player.reload()
  player.lead(basil, player.solution.trails[basil].reversed()[1..2] + [basil_way[2]])
  expect player.receipt() == ["First class"] and player.postbag()[0] == "First class"
}

test "putting back an unaided delivery clears no help, and that delivery stays unaided" {
  set_time_limit(2m)
  player = Player.with_save(save_from_before_put_back)
  player.click_all(["Start over", "Nudge", "Put back"])
  expect player.is_helped() and player.receipt() == ["Delivered"]
  player.click_all(["Wrap it up", "Start over", "Put back"])
  player.expect_delivered(37)
}

test "a tab that missed a better delivery puts that one back, and doesn't save over it" {
  set_time_limit(2m)
  player = Player.with_save(save_from_before_put_back)
  player.tab.click("Start over")
  var missed = player.saved()
  missed.record(1, player.solution)
  left = each(player.solution.cleared(), walked(player.solution.cleared(), poppy, "112 top"))
  missed.record(1, left)
  player.store_text(json.encode(missed), is_heard: false)
  player.tab.click("Put back")
  expect player.tally() == ["3 of 3", "0"] and player.saved_board() == player.solution
  player.click_all(["Wrap it up", "Undo"])
  expect player.saved_board() == left
}

test "B leaves a drag alone if there's nothing to put back, and otherwise ends it" {
  set_time_limit(2m)
  var player = Player()
  player.hold(poppy_way[..2])
  player.tab.press("b")
  player.point_at(poppy_way[2])
  player.tab.pointer_up()
  expect player.roster()[poppy] == "2 steps"

  player.reload_with(save_from_before_put_back)
  player.hold(bertie_way[3..5].reversed())
  player.tab.press("b")
  player.point_at(bertie_way[2])
  player.tab.pointer_up()
  player.expect_delivered(37)
  player.click_all(["Wrap it up", "Undo"])
  expect player.saved_board().head(bertie) == bertie_way[3]
}

test "Put back works even when nothing can be saved" {
  player = Player()
  player.tab.set_storage_full(true)
  hint_to_first_class(player)
  player.click_all(["Wrap it up", "Start over", "Put back"])
  expect player.tally() == ["3 of 3", "0"] and player.is_helped()
}

test "Undo reaches back past 200 steps, to the trails from before Start over" {
  set_time_limit(3m)
  var player = Player.with_save(basil_still_to_go)
  player.tab.click("Start over")
  player.choose(poppy)
  for _ in 0..100 {
    for key in ["left", "right"] { player.tab.press(key) }
  }

  for _ in 0..200 { player.tab.press("ctrl+z") }
  expect player.tally() == ["0 of 3", "53"] and player.tab.is_enabled("Undo")
  player.tab.click("Undo")
  expect player.tally() == ["2 of 3", "39"] and player.roster() == ["home", "home", "waiting"]
}
