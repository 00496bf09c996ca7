import test_tabs
import ./first_parcel { poppy_way }
import ./player { Player }

with test_tabs

test "the docket counts the steps, the snails home and the bare squares" {
  player = Player()

  // The cartons have 42 and 24 squares. The joint hides 8, the address takes 2 and the snails 3.
  expect player.tally() == ["0 of 3", "53"]
  player.drag(poppy_way[..3])
  expect player.roster() == ["2 steps", "waiting", "waiting"]
  player.drag(poppy_way[2..])
  expect player.roster() == ["home", "waiting", "waiting"]
  expect player.tally() == ["1 of 3", "47"]
}
