// Hint and Nudge, and the "Helped" that they leave on a parcel.
import test_tabs { css, wait }
import vectors { vec2 }
import ./player { Player, red }
import ./rules/samples { basil, bertie, poppy, square, squares }
import ./scene/camera { Camera }
import ./scene/pose { Pose }

with test_tabs

test "each hint brings a snail home and can be undone, and all of them cover the paper" {
  player = Player()
  player.tab.click("Hint")
  expect player.roster() == ["home", "waiting", "waiting"]
  player.tab.click("Undo")
  expect player.tally() == ["0 of 3", "53"]
  for _ in 0..3 { player.tab.click("Hint") }

  expect player.tally() == ["3 of 3", "0"]
  expect player.tab.texts(css(".postmark")) == ["First class"]
}

test "a nudge puts a snail right for three squares, and is one move for Undo" {
  set_time_limit(2m)
  var player = Player()
  player.lead(poppy, squares("211 top, 211 right"))
  player.lead(bertie, squares("130 right, 120 right, 210 top, 210 right"))
  before = player.saved_board()
  player.choose(poppy)
  player.tab.click("Nudge")
  expect player.saved_board().trails[..2] == [
    squares("212 top, 211 top, 210 top, 210 back, 110 back"),
    squares("130 top, 130 right, 120 right"),
  ]
  expect player.tally() == ["0 of 3", "47"] and player.is_helped()
  expect player.remark() == "Poppy has sniffed out the next few squares."

  // The parcel has turned to show her, on its back.
  player.turn_to(poppy)
  player.lens.camera =
    Camera.around(player.solution.parcel.shape.squares().map(Pose.of), player.lens.camera.rotation)
  wait(2s)
  expect player.sees(square(2, 1, 0, :back), red, spot: vec2(0.0, -0.45))
  player.tab.click("Undo")
  expect player.saved_board() == before and player.roster() == ["2 steps", "4 steps", "waiting"]
  expect player.is_helped()
}

test "G nudges each snail home in turn, to a first class that is never unaided" {
  set_time_limit(2m)
  player = Player()
  player.tab.press("g")
  expect player.saved_board().head(poppy) == square(2, 1, 0, :back) and player.tally()[1] == "50"
  for (snail, presses) in [(poppy, 5), (bertie, 10), (basil, 3)] {
    for _ in 0..presses {
      expect player.roster()[snail] != "home"
      player.tab.press("g")
    }

    expect player.tally()[0] == "{snail + 1} of 3"
  }

  expect player.receipt() == ["First class"] and player.postbag()[0] == "First class"
  player.tab.click("Wrap it up")
  expect player.tab.is_disabled("Nudge") and player.is_helped()
  player.tab.click("Start over")
  expect not player.is_helped()
  player.tab.click("Undo")
  expect player.is_helped() and player.tally() == ["3 of 3", "0"]
  player.tab.click("Unwrap")
  expect player.receipt() == ["First class"] and player.postbag()[0] == "First class"
}

test "G and H aren't help when there's nothing for them to do" {
  player = Player()
  player.take_over(1, player.solution)
  for key in ["g", "h"] { player.tab.press(key) }
  expect not player.is_helped()
}

test "help lasts until Start over, and the postbag keeps the best postmark that had none" {
  set_time_limit(3m)
  var player = Player()
  player.click_all(["Hint", "Undo"])
  player.expect_bare_but_helped()
  player.open_parcel("Mr. Crumb")
  expect not player.is_helped()
  player.open_parcel("Mrs. Thimble")
  player.expect_bare_but_helped()
  player.reload()
  player.expect_bare_but_helped()

  player.start_afresh()
  player.deliver_by_keys()
  expect player.postbag()[0] == "Delivered, unaided"
  player.hint_to_first_class()
  expect player.postbag()[0] == "First class, delivered unaided"

  player.start_afresh()
  for snail, trail in copy player.solution.trails { player.lead(snail, trail[1..]) }
  expect player.receipt() == ["First class", "Unaided"]
  expect player.postbag()[0] == "First class, unaided"
  player.start_afresh()
  player.hint_to_first_class()
  expect player.postbag()[0] == "First class, unaided"
}

test "undoing Start over brings the help back, on bare paper and after other moves" {
  player = Player()
  player.click_all(["Nudge", "Undo", "Start over"])
  for key in ["left", "ctrl+z"] { player.tab.press(key) }
  expect not player.is_helped()
  player.tab.press("ctrl+z")
  player.tab.reload()
  player.expect_bare_but_helped()
}
