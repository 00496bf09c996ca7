import json
import test_tabs { css }
import ./player { Player, basil_way, bertie_way, poppy_way }
import ./rules/samples { basil, bertie, poppy, squares }

with test_tabs

fn open_parcel(player: Player, addressee: Str) {
  player.tab.click("Postbag")
  player.tab.click(css(".ticket", showing: addressee))
}

fn expect_bare_but_helped(player: Player) {
  expect player.tally() == ["0 of 3", "53"] and player.is_helped()
  expect player.tab.is_enabled("Start over")
}

fn start_afresh(edit player: Player) {
  player.reload()
  player.tab.click("Start over")
  expect not player.is_helped() and player.tab.is_disabled("Start over")
}

fn hint_to_first_class(player: Player) {
  for _ in 0..3 {
    if player.tab.is_visible("Wrap it up") { player.tab.click("Wrap it up") }
    player.tab.press("h")
  }

  expect player.receipt() == ["First class"]
}

test "help lasts until Start over, and the postbag keeps the best postmark that had none" {
  set_time_limit(3m)
  var player = Player()
  for button in ["Hint", "Undo"] { player.tab.click(button) }
  expect_bare_but_helped(player)
  open_parcel(player, "Mr. Crumb")
  expect not player.is_helped()
  open_parcel(player, "Mrs. Thimble")
  expect_bare_but_helped(player)
  player.reload()
  expect_bare_but_helped(player)

  start_afresh(edit player)
  player.lead(poppy, poppy_way[1..])
  player.lead(basil, basil_way[1..])
  player.lead(bertie, bertie_way[1..] + squares("200 bottom, 100 bottom, 101 bottom"))
  expect player.tally() == ["3 of 3", "37"] and player.receipt() == ["Delivered", "Unaided"]
  expect player.postbag()[0] == "Delivered, unaided"
  hint_to_first_class(player)
  expect player.postbag()[0] == "First class, delivered unaided"

  start_afresh(edit player)
  for snail, trail in copy player.solution.trails { player.lead(snail, trail[1..]) }
  expect player.receipt() == ["First class", "Unaided"]
  expect player.postbag()[0] == "First class, unaided"
  start_afresh(edit player)
  hint_to_first_class(player)
  expect player.postbag()[0] == "First class, unaided"
}

test "undoing Start over brings the help back, on bare paper and after other moves" {
  player = Player()
  for button in ["Nudge", "Undo", "Start over"] { player.tab.click(button) }
  for key in ["left", "ctrl+z"] { player.tab.press(key) }
  expect not player.is_helped()
  player.tab.press("ctrl+z")
  player.tab.reload()
  expect_bare_but_helped(player)
}

test "G and H aren't help when there's nothing for them to do" {
  player = Player()
  player.take_over(1, player.solution)
  for key in ["g", "h"] { player.tab.press(key) }
  expect not player.is_helped()
}

test "help is shared with another tab, and so is starting over" {
  set_time_limit(2m)
  (one, other) = (Player(), Player())
  for key in ["g", "ctrl+z"] { one.tab.press(key) }
  expect_bare_but_helped(other)
  other.tab.click("Start over")
  expect not one.is_helped()
  other.tab.click("Undo")
  expect_bare_but_helped(one)
}

test "a tab that missed another's help can't finish unaided, though the trails are the same" {
  set_time_limit(2m)
  var player = Player(), almost = copy player.solution
  almost.shorten(basil, almost.trails[basil].size - 1)
  player.take_over(1, almost)
  player.choose(basil)
  var missed = player.saved()
  missed.record(1, almost, brings_help: true)
  player.tab.store(:local, "progress", json.encode(missed), is_heard: false)
  player.lead(basil, [basil_way[2]])
  expect player.receipt() == ["First class"] and player.postbag()[0] == "First class"
}

test "help counts even when nothing can be saved" {
  player = Player()
  player.tab.set_storage_full(true)
  for key in ["h", "ctrl+z", "left", "ctrl+z"] { player.tab.press(key) }
  expect_bare_but_helped(player)
}

// The page saved this before it had Nudge.
const earlier_save = """
  \{"current":2,"entries":[[1,\{"mark":"first_class","trails":[
  [3,3,3,0,0,0,0,3,0,3,0,0,0,0,0,3],
  [1,2,2,2,1,2,2,2,2,2,1,2,2,1,2,2,2,2,2,2,3,2,2,2,1,1,2,1],
  [0,1,1,2,2,3,3,3,0]]}],
  [2,\{"mark":"begun","trails":[[2],[],[],[]]}]]}
  """

test "an earlier save keeps its postmarks and trails, and earns nothing unaided from them" {
  set_time_limit(2m)
  player = Player()
  player.tab.store(:local, "progress", earlier_save)
  player.tab.reload()
  expect player.roster()[poppy] == "1 step" and player.is_helped()
  open_parcel(player, "Miss Wren")
  expect not player.is_helped()
  open_parcel(player, "Mrs. Thimble")
  expect player.tally() == ["3 of 3", "0"] and player.is_helped()
  player.tab.click("Unwrap")
  expect player.receipt() == ["First class"]
  expect player.postbag()[..3] == ["First class", "On its way", "4 snails"]
}
