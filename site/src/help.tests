// The dialog "How to play". Help with a parcel is in hints.tests.
import test_tabs { css }
import ./player { Player }

with test_tabs

test "the keys leave the parcel alone while the help is open" {
  player = Player()
  player.tab.click("How to play")
  player.tab.press("left")
  expect player.tally() == ["0 of 3", "53"]
  player.tab.press("escape")
  player.tab.press("left")
  expect player.tally() == ["0 of 3", "52"]
}

test "the help explains the warning, Nudge, unaided postmarks and Put back, on a phone too" {
  tab = Player().tab
  tab.click("How to play")
  expect tab.texts(css(".help dl > *")).has("Put back B")
  tab.resize(360, 640)
  expect tab.texts(css(".help li b")) == ["Cut off.", "Nudge", "Hint", "Unaided.", "Put back"]
  expect tab.has_text(css(".help"), "no warning doesn't promise that the parcel can be finished")
}
