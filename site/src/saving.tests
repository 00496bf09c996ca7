// What lasts through a reload, and what happens when a save is old, damaged or can't be written.
import test_tabs { css }
import ./first_parcel { basil_still_to_go, basil_way, poppy_way, short_delivery }
import ./old_saves { save_from_before_nudge, save_from_before_put_back, save_from_first_version }
import ./player { Player }
import ./rules/samples { poppy }

with test_tabs

test "trails are kept through a reload, and a visit to another parcel" {
  set_time_limit(2m)
  player = Player()
  player.drag(poppy_way[..4])
  player.tab.reload()
  expect player.tally() == ["0 of 3", "50"]
  for name in ["Miss Wren", "Mrs. Thimble"] { player.open_parcel(name) }
  expect player.tally() == ["0 of 3", "50"]
}

test "a move that's undone stays undone after a reload" {
  player = Player()
  for key in ["left", "left", "ctrl+z"] { player.tab.press(key) }
  player.tab.reload()
  expect player.tally() == ["0 of 3", "52"]
}

test "a delivery is saved as just this text, and so is starting over after it" {
  player = Player.with_save(basil_still_to_go)
  player.drag(basil_way)
  for key in ["g", "h", "b", "n", "ctrl+z"] { player.tab.press(key) }
  player.tab.click("Wrap it up")
  trails = "[[2,2,3,3,3,3],[0,1,1,0,1,1,2,3],[2,2]]"
  marks = `{"current":1,"entries":[[1,{"mark":"delivered","unaided":"delivered",`
  best = `"best":{"trails":` + trails + `,"is_helped":false}}]]}`
  expect player.saved_text() == marks + `"trails":` + trails + `,"is_helped":false,` + best
  player.tab.click("Start over")
  expect player.saved_text() == marks + `"trails":[],"is_helped":false,` + best
}

// The page makes its parcels in JavaScript, where the tests in making/ don't run.
test "trails that the first version saved still cover a late parcel" {
  set_time_limit(2m)
  player = Player.with_save(save_from_first_version)
  expect player.tally() == ["8 of 8", "0"]
  expect player.postbag()[10..] == ["First class", "8 snails"]
}

test "a save from before Nudge keeps its postmarks and trails, and earns nothing unaided from them" {
  set_time_limit(2m)
  player = Player.with_save(save_from_before_nudge)
  expect player.roster()[poppy] == "1 step" and player.is_helped()
  player.open_parcel("Miss Wren")
  expect not player.is_helped()
  player.open_parcel("Mrs. Thimble")
  expect player.tally() == ["3 of 3", "0"] and player.is_helped()
  player.tab.click("Unwrap")
  expect player.receipt() == ["First class"]
  expect player.postbag()[..3] == ["First class", "On its way", "4 snails"]
}

test "in a save from before Put back, trails that solve their parcel are its best delivery" {
  set_time_limit(2m)
  var player = Player.with_save(save_from_before_put_back)
  player.shorten_bertie()
  player.reload()
  player.tab.click("Put back")
  player.expect_delivered(37)
  expect player.saved_board() == short_delivery()
  player.open_parcel("Mr. Crumb")
  expect player.eighth_button() == [] and player.postbag()[1] == "Delivered, unaided"
}

test "one unreadable value in a save doesn't cost the other parcels' progress" {
  set_time_limit(2m)
  damaged = """
    \{"current":121,"entries":[
    [1,\{"mark":"first_class","trails":[[3,3],[],[]]}],
    [2,\{"mark":"delivered","trails":[[4]]}]]}
    """
  player = Player.with_save(damaged)
  expect player.tally() == ["0 of 3", "51"]
  player.tab.press("h")
  expect player.tab.stored(:local, "progress.replaced") == damaged
  player.tab.reload()
  expect player.postbag()[..3] == ["First class", "Delivered", "4 snails"]
}

test "a save that's cut short begins the game afresh, and is set aside at the first move" {
  cut_short = basil_still_to_go[..40]
  player = Player.with_save(cut_short)
  expect player.tab.texts(css("hgroup")) == ["Parcel 1 For Mrs. Thimble"]
  expect player.tally()[1] == "53" and player.tab.stored(:local, "progress.unread") is none
  player.tab.press("left")
  expect player.roster()[poppy] == "1 step" and player.tally()[1] == "52"
  expect player.tab.stored(:local, "progress.unread") == cut_short
}

test "the game goes on if what's saved is damaged, or nothing can be saved" {
  set_time_limit(2m)
  player = Player.with_save(`{"current":9000}`)
  player.tab.set_storage_full(true)
  player.tab.press("h")
  expect player.tally()[0] == "1 of 3"
  for key in ["h", "ctrl+z", "h"] { player.tab.press(key) }
  expect player.tally()[0] == "2 of 3"
}

test "help counts even when nothing can be saved" {
  player = Player()
  player.tab.set_storage_full(true)
  for key in ["h", "ctrl+z", "left", "ctrl+z"] { player.tab.press(key) }
  player.expect_bare_but_helped()
}

test "Put back works even when nothing can be saved" {
  player = Player()
  player.tab.set_storage_full(true)
  player.hint_to_first_class()
  player.click_all(["Wrap it up", "Start over", "Put back"])
  expect player.tally() == ["3 of 3", "0"] and player.is_helped()
}
