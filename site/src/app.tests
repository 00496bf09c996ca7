// The page as a whole. README.md says where the other tests are.
import test_tabs { BrowserTab, css, wait }
import ./first_parcel { short_delivery }
import ./player { Player }

with test_tabs

test "the first parcel plays as README.md shows, however quickly the keys are pressed" {
  set_time_limit(2m)
  (player, pause) = (Player(), each(0s, 600ms))
  expect player.chosen() == "Poppy" and player.tally()[1] == "53"
  for (keys, home, bare) in [
    ("left left up up up up", "1 of 3", "47"),
    ("n right right right right right right up right", "2 of 3", "39"),
    ("n right right", "3 of 3", "37"),
  ] {
    for key in keys.words() {
      player.tab.press(key)
      wait(pause)
    }

    expect player.tally() == [home, bare]
  }

  player.expect_delivered(37)
  expect player.saved_board() == short_delivery() and player.tab.is_visible("Wrap it up")
}

test "the page stands up to random steps" {
  set_time_limit(3m)
  Player().tab.run_random_steps(40)
}

test "a button keeps the focus, however often it's pressed, until it's disabled or gone" {
  set_time_limit(2m)
  tab = Player(number: 14).tab
  for button in ["Sound", "Turn left", "Turn over", "Turn right", "Nudge", "Hint", "Undo"] {
    expect_focus_kept(tab, button, if button == "Undo" { 2 } else { 3 })
  }

  tab.press_in("Postbag", "enter")
  expect tab.is_focused(css(".ticket[aria-current=true]"))
  expect_focus_kept(tab, "Later round", 7)
  expect_focus_kept(tab, "Earlier round", 7)
}

fn expect_focus_kept(tab: BrowserTab, button: Str, presses: Int) {
  tab.focus(button)
  for _ in 0..presses {
    tab.press("enter")
    expect tab.is_focused(button)
  }
}
