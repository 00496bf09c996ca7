import test_tabs { BoundingBox, css, wait }
import vectors { vec2 }
import ./player { Player, Pointer }
import ./scene/pose { Point }

with test_tabs

const poppy_home_on_seven =
  `{"entries":[[7,{"trails":[[0,3,3,2,3,2,1,1,1,1,1,0,0,3,3,3,3,3,3,2,3,0]],"is_helped":false}]]}`

fn middle(box: BoundingBox) -> Point { vec2(box.x + box.width / 2.0, box.y + box.height / 2.0) }

fn press_twice(player: Player, pointer: Pointer, spot: Point, gap: Duration) {
  player.press_at(pointer, spot)
  wait(gap)
  player.press_at(pointer, spot)
}

test "a double click in the postbag opens a parcel as it was left" {
  set_time_limit(2m)
  player = Player.with_save(poppy_home_on_seven, 1280, 800, :mouse)
  player.tab.set_frame_rate(20)
  player.tab.click("Postbag")
  ticket = player.tab.bounding_box(css(".ticket", showing: "7. "))
  press_twice(player, :mouse, middle(ticket), each(100ms, 250ms, 400ms))
  for _ in 0..2 {
    expect player.roster()[0] == "home" and player.tally() == ["1 of 6", "68"]
    expect player.tab.is_disabled("Undo")
    player.tab.reload()
  }
}

test "a double tap on a ticket that lies over Hint takes no hint, but a later tap does" {
  player = Player.with_save(none, 390, 750, :finger)
  player.tab.tap("Postbag")
  press_twice(player, :finger, vec2(305.0, 585.0), 250ms)
  expect player.tab.texts(css("hgroup")) == ["Parcel 8 For Farmer Furrow"]
  expect player.tally() == ["0 of 6", "108"]
  wait(1s)
  player.press_at(:finger, vec2(305.0, 585.0))
  expect player.tally() == ["1 of 6", "97"] and player.is_helped()
}

test "quick presses on a button that stays put count each time" {
  pointer = each(Pointer.all)
  player = Player.with_save(none, 390, 750, pointer)
  press_twice(player, pointer, middle(player.tab.bounding_box("Nudge")), 150ms)
  expect player.tab.is_visible("Poppy, with the heart: 6 steps") and player.tally()[1] == "47"
  press_twice(player, pointer, middle(player.tab.bounding_box("Undo")), 150ms)
  expect player.tally()[1] == "53"
  player.tab.click("Postbag")
  press_twice(player, pointer, middle(player.tab.bounding_box("Later round")), 150ms)
  expect player.tab.texts(css("dialog h2")) == ["Round 3 of 10"]
}
