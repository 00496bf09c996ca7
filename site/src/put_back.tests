// Which delivery is a parcel's best, and bringing it back.
import test_tabs
import ./first_parcel { basil_way, bertie_way, poppy_way, short_delivery }
import ./old_saves { save_from_before_put_back }
import ./player { Player, expect_eight_buttons_fit, green_leaf, red_heart }
import ./rules/samples { basil, bertie, poppy, squares }

with test_tabs

test "Put back takes Unwrap's place once a delivery is pulled apart, and is one move for Undo" {
  set_time_limit(2m)
  var player = Player()
  screen = player.tab.screen()
  player.tab.press("b")
  expect player.eighth_button() == [] and player.tab.screen() == screen
  expect player.saved_text() is none
  player.deliver_by_keys()
  player.tab.click("Wrap it up")
  player.tab.press("b")
  expect player.eighth_button() == ["Unwrap"] and player.receipt() == []
  player.shorten_bertie()
  expect player.eighth_button() == ["Put back"]
  player.tab.click("Put back")
  player.expect_delivered(37)
  expect player.saved_board() == short_delivery()
  player.click_all(["Wrap it up", "Undo"])
  expect player.saved_board().head(bertie) == bertie_way[2] and player.tally() == ["2 of 3", "43"]
}

test "the best delivery lasts through Start over, another parcel and a reload" {
  set_time_limit(2m)
  var player = Player()
  player.deliver_by_keys()
  player.tab.click("Wrap it up")
  player.tab.click("Start over")
  player.open_parcel("Mr. Crumb")
  expect player.eighth_button() == []
  player.open_parcel("Mrs. Thimble")
  player.reload()
  expect player.tally() == ["0 of 3", "53"]
  player.tab.press("b")
  player.expect_delivered(37)
  expect player.saved_board() == short_delivery()
}

test "a delivery that leaves more squares bare doesn't replace the best" {
  set_time_limit(2m)
  var player = Player()
  player.deliver_by_keys()
  player.tab.click("Wrap it up")
  for (way, bare_count) in [
    ("202 front, 202 right, 212 right, 212 front, 202 front, 102 front", 35),
    ("202 front, 212 front, 212 right, 202 right, 202 front, 102 front", 37),
  ] {
    player.reload()
    player.lead(basil, squares(way))
    player.expect_delivered(bare_count)
    player.tab.click("Wrap it up")
  }

  player.click_all(["Start over", "Put back"])
  player.expect_delivered(35)
  expect player.saved_board().trails[basil][1..]
    == squares("212 right, 212 front, 202 front, 102 front")
}

test "the later delivery wins a tie" {
  set_time_limit(2m)
  var player = Player()
  player.deliver_by_keys()
  player.tab.click("Wrap it up")
  player.reload()
  way = squares("112 top, 121 front, 021 front, 031 front, 031 top, 030 top")
  player.lead(poppy, poppy_way[1..6].reversed() + way[1..])
  player.expect_delivered(37)
  player.click_all(["Wrap it up", "Start over", "Put back"])
  expect player.saved_board().trails[poppy][1..] == way
}

test "Put back fits a phone and leaves nothing of the trails before it, until Undo" {
  set_time_limit(2m)
  var player = Player()
  player.deliver_by_keys()
  player.tab.click("Wrap it up")
  player.start_afresh()
  player.lead(poppy, squares("212 front, 202 front, 202 bottom, 102 bottom, 002 bottom, 002 left"))
  player.tab.resize(360, 640)
  (stray, warning) =
    (player.saved_board(), "Basil is cut off from the stamp. Try moving Poppy's trail.")
  expect player.tally()[1] == "47" and player.remark() == warning
  expect player.emblems() == [green_leaf, red_heart]
  expect_eight_buttons_fit(player.tab)
  player.tab.click("Put back")
  player.expect_delivered(37)
  expect player.saved_board() == short_delivery()
  player.click_all(["Wrap it up", "Undo"])
  expect player.saved_board() == stray and player.remark() == warning
}

test "Start over and Put back can't pass off a helped delivery as unaided" {
  set_time_limit(2m)
  var player = Player()
  player.hint_to_first_class()
  player.start_afresh()
  player.tab.click("Put back")
  expect player.is_helped() and player.receipt() == ["First class"]

  // Nor can taking the last step again by hand.
  player.reload()
  player.lead(basil, player.solution.trails[basil].reversed()[1..2] + [basil_way[2]])
  expect player.receipt() == ["First class"] and player.postbag()[0] == "First class"
}

test "putting back an unaided delivery clears no help, and that delivery stays unaided" {
  set_time_limit(2m)
  player = Player.with_save(save_from_before_put_back)
  player.click_all(["Start over", "Nudge", "Put back"])
  expect player.is_helped() and player.receipt() == ["Delivered"]
  player.click_all(["Wrap it up", "Start over", "Put back"])
  player.expect_delivered(37)
}

test "B leaves a drag alone if there's nothing to put back, and otherwise ends it" {
  set_time_limit(2m)
  var player = Player()
  player.hold(poppy_way[..2])
  player.tab.press("b")
  player.point_at(poppy_way[2])
  player.tab.pointer_up()
  expect player.roster()[poppy] == "2 steps"

  player.reload_with(save_from_before_put_back)
  player.hold(bertie_way[3..5].reversed())
  player.tab.press("b")
  player.point_at(bertie_way[2])
  player.tab.pointer_up()
  player.expect_delivered(37)
  player.click_all(["Wrap it up", "Undo"])
  expect player.saved_board().head(bertie) == bertie_way[3]
}
