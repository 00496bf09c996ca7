import test_tabs { css }
import ./player { Player }

with test_tabs

test "the postbag shows how far each parcel has got" {
  set_time_limit(2m)
  tab = Player().tab
  for _ in 0..3 { tab.click("Hint") }
  tab.click("Next parcel")
  expect tab.texts(css("hgroup")) == ["Parcel 2 For Mr. Crumb"] and tab.is_disabled("Undo")
  tab.click("Hint")
  tab.click("Postbag")
  expect tab.texts(css(".ticket small"))[..4]
    == ["First class", "On its way", "4 snails", "5 snails"]
  tab.click("Later round")
  tab.click(css(".ticket", showing: "24. Postie Frank"))
  tab.reload()
  expect tab.texts(css("hgroup")) == ["Parcel 24 For Postie Frank"]
    and tab.count(css(".snail")) == 8
}

test "the last parcel has no next one" {
  set_time_limit(2m)
  player = Player(number: 120)
  for _ in 0..8 { player.tab.press("h") }
  expect player.tally() == ["8 of 8", "0"] and not player.tab.is_visible("Next parcel")
}

// On the eighth parcel, the first three snails start out of sight.
test "a parcel opens with a snail chosen that can be seen" {
  expect Player(number: 8).remark().starts_with("Drag Viola")
}

test "Enter leafs through the rounds, past the one with the open parcel" {
  tab = Player(number: 14).tab
  tab.click("Postbag")
  tab.press_in("Later round", "enter")
  tab.press_in("Earlier round", "enter")
  tab.press("enter")
  expect tab.texts(css("dialog h2")) == ["Round 1 of 10"]
}

test "the longest postmarks stay on their own tickets, on a phone too" {
  saved = """
    \{"entries":[[1,\{"mark":"first_class","unaided":"delivered"}],
    [2,\{"mark":"first_class","unaided":"first_class"}]]}
    """
  tab = Player.with_save(saved, width: each(360, 1280), height: 640).tab
  tab.click("Postbag")
  (tickets, marks) = (tab.bounding_boxes(css(".ticket")), tab.bounding_boxes(css(".postmark")))
  expect marks.size == 2
  for i, mark in marks {
    expect tickets[i].x <= mark.x and mark.x + mark.width <= tickets[i].x + tickets[i].width
    expect mark.y + mark.height <= tickets[i].y + tickets[i].height
    expect not mark.overlaps(tickets[i + 1])
  }
}
