import test_tabs { css }
import ./first_parcel { poppy_way }
import ./player { Player }

with test_tabs

test "the docket counts the steps, the snails home and the bare squares" {
  player = Player()

  // The cartons have 42 and 24 squares. The joint hides 8, the address takes 2 and the snails 3.
  expect player.tally() == ["0 of 3", "53"]
  player.drag(poppy_way[..3])
  expect player.roster() == ["2 steps", "waiting", "waiting"]
  player.drag(poppy_way[2..])
  expect player.roster() == ["home", "waiting", "waiting"]
  expect player.tally() == ["1 of 3", "47"]
}

test "each snail's stamp in the list has its color" {
  tab = Player(number: 12).tab
  fills = List.filled_by(8, i => {
    tab.attribute(css(".roster li:nth-child({i + 1}) rect:not(.teeth)"), "fill") else "none"
  })

  expect fills == [
    "rgb(221 54 64)", "rgb(36 104 221)", "rgb(29 154 78)", "rgb(140 70 214)", "rgb(255 214 46)",
    "rgb(44 198 220)", "rgb(250 127 192)", "rgb(69 66 90)",
  ]
}
