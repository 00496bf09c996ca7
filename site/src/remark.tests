import test_tabs { css, wait }
import ./first_parcel { basil_way }
import ./player { Player, blue_star, green_leaf, red_heart }
import ./rules/samples { basil, bertie, poppy, squares, viola, walked }

with test_tabs

const basil_by_poppy = "Basil is cut off from the stamp. Try moving Poppy's trail."
const poppy_by_bertie = "Poppy is cut off from the stamp. Try moving Bertie's trail."

test "a warning comes with the step that cuts a snail off, and lasts until there's a way again" {
  set_time_limit(2m)
  var player = Player()
  player.lead(poppy, squares("212 front, 202 front, 202 bottom, 102 bottom, 002 bottom"))
  expect player.roster() == ["5 steps", "waiting", "waiting"]
  player.lead(poppy, squares("002 left"))
  expect player.roster() == ["6 steps", "waiting", "cut off"] and player.remark() == basil_by_poppy
  player.lead(poppy, squares("012 left, 012 top, 021 front, 031 front, 031 top, 030 top"))
  expect player.roster() == ["home", "waiting", "cut off"] and player.remark() == basil_by_poppy
  player.reload()
  expect player.roster() == ["home", "waiting", "cut off"] and player.remark() == basil_by_poppy
  player.lead(poppy, squares("031 top, 031 front, 021 front, 012 top, 012 left, 002 left"))
  expect player.roster() == ["6 steps", "waiting", "cut off"]
  player.lead(poppy, squares("002 bottom"))
  expect player.roster() == ["5 steps", "waiting", "waiting"]
  expect player.remark().starts_with("Drag Poppy") and not player.is_helped()
}

test "the line names a trail only while rubbing out that one would be enough" {
  set_time_limit(2m)
  var player = Player()
  player.lead(basil, basil_way[1..])
  player.lead(bertie, squares("131 top, 031 top, 031 left, 030 left"))
  expect player.roster() == ["waiting", "4 steps", "home"]
  player.lead(bertie, squares("030 back"))
  expect player.roster() == ["cut off", "5 steps", "home"] and player.remark() == poppy_by_bertie
  player.lead(poppy, squares("212 right"))
  expect player.remark() == poppy_by_bertie
  player.lead(poppy, squares("212 front"))
  expect player.remark() == "Poppy is cut off from the stamp. More than one trail is in the way."
}

test "the line speaks of the chosen snail if it's cut off, and otherwise of the first that is" {
  set_time_limit(2m)
  var player = Player(number: 3)
  player.lead(poppy, squares("510 back"))
  player.lead(bertie, squares("501 right, 501 bottom"))
  expect player.roster() == ["cut off", "2 steps", "cut off", "waiting"]
  for (chosen, line) in [
    (bertie, poppy_by_bertie),
    (poppy, "Poppy is cut off from the stamp. Try moving Poppy's trail."),
    (viola, "Poppy is cut off from the stamp. Try moving Poppy's trail."),
    (basil, "Basil is cut off from the stamp. Try moving Bertie's trail."),
  ] {
    player.choose(chosen)
    expect player.remark() == line
  }
}

test "a warning gives way to the reason for a refused step, unless that snail is home" {
  set_time_limit(2m)
  var player = Player()
  player.lead(basil, basil_way[1..])
  player.lead(bertie, squares("131 top, 031 top, 031 left, 030 left, 030 back, 030 top"))
  expect player.remark() == "Bertie won't touch another snail's stamp."
  expect player.roster() == ["cut off", "5 steps", "home"]
  player.lead(basil, squares("112 front"))
  expect player.remark() == poppy_by_bertie
}

test "a warning comes and goes in the middle of a drag, with a sign that shows on a phone" {
  set_time_limit(2m)
  var player = Player()

  // Bertie walls in three sides of Poppy's stamp, and then closes the fourth.
  player.lead(bertie, squares("130 back, 030 back, 030 left, 031 left, 031 front"))
  player.reload()
  wait(400ms)
  player.hold(squares("031 front, 031 top"))
  expect player.roster()[poppy] == "cut off" and player.remark() == poppy_by_bertie
  player.point_at(squares("031 front")[0])
  expect player.roster()[poppy] == "waiting" and not player.tab.is_visible(css(".sign"))
  player.point_at(squares("031 top")[0])
  player.tab.pointer_up()
  player.tab.resize(360, 640)
  expect player.tab.texts(css(".sign")) == ["!"] and player.tab.is_visible(css(".cut-off .sign"))
  expect player.tab.is_visible("Poppy, with the heart: cut off")
}

test "each name in a warning has its emblem beside it, and no other line has any" {
  set_time_limit(2m)
  var player = Player()
  expect player.remark().starts_with("Drag Poppy") and player.emblems() == []
  bare = player.solution.cleared()
  walled = walked(bare, bertie, "131 top, 031 top, 031 left, 030 left, 030 back")
  crowded = walked(walked(walled, basil, "202 front, 102 front"), poppy, "212 right, 212 front")
  stray = walked(bare, poppy, "212 front, 202 front, 202 bottom, 102 bottom, 002 bottom, 002 left")
  for (board, emblems) in [
    (walled, [red_heart, blue_star].list()),
    (stray, [green_leaf, red_heart].list()),
    (crowded, [red_heart].list()),
  ] {
    player.store(1, board)
    expect player.emblems() == emblems
  }
}
