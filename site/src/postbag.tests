import test_tabs { css }
import ./player { Player }

with test_tabs

test "the postbag shows how far each parcel has got" {
  set_time_limit(2m)
  tab = Player().tab
  for _ in 0..3 { tab.click("Hint") }
  tab.click("Next parcel")
  expect tab.texts(css("hgroup")) == ["Parcel 2 For Mr. Crumb"] and tab.is_disabled("Undo")
  tab.click("Hint")
  tab.click("Postbag")
  expect tab.texts(css(".ticket small"))[..4]
    == ["First class", "On its way", "4 snails", "5 snails"]
  tab.click("Later round")
  tab.click(css(".ticket", showing: "24. Postie Frank"))
  tab.reload()
  expect tab.texts(css("hgroup")) == ["Parcel 24 For Postie Frank"]
    and tab.count(css(".snail")) == 8
}

test "the last parcel has no next one" {
  set_time_limit(2m)
  player = Player(number: 120)
  for _ in 0..8 { player.tab.press("h") }
  expect player.tally() == ["8 of 8", "0"] and not player.tab.is_visible("Next parcel")
}

// On the eighth parcel, the first three snails start out of sight.
test "a parcel opens with a snail chosen that can be seen" {
  expect Player(number: 8).remark().starts_with("Drag Viola")
}

test "Enter leafs through the rounds, past the one with the open parcel" {
  tab = Player(number: 14).tab
  tab.click("Postbag")
  tab.press_in("Later round", "enter")
  tab.press_in("Earlier round", "enter")
  tab.press("enter")
  expect tab.texts(css("dialog h2")) == ["Round 1 of 10"]
}
