import random
import test_tabs { BoundingBox, css, wait }
import vectors { vec2 }
import ./player { Player, Pointer }
import ./scene/pose { Point }

with test_tabs

const poppy_home_on_seven =
  `{"entries":[[7,{"trails":[[0,3,3,2,3,2,1,1,1,1,1,0,0,3,3,3,3,3,3,2,3,0]],"is_helped":false}]]}`

fn middle(box: BoundingBox) -> Point { vec2(box.x + box.width / 2.0, box.y + box.height / 2.0) }

fn press_twice(player: Player, pointer: Pointer, spot: Point, gap: Duration) {
  player.press_at(pointer, spot)
  wait(gap)
  player.press_at(pointer, spot)
}

test "a double click in the postbag opens a parcel as it was left" {
  set_time_limit(2m)
  player = Player.with_save(poppy_home_on_seven)
  player.tab.set_frame_rate(20)
  player.tab.click("Postbag")
  ticket = player.tab.bounding_box(css(".ticket", showing: "7. "))
  press_twice(player, :mouse, middle(ticket), each(100ms, 250ms, 400ms))
  for _ in 0..2 {
    expect player.roster()[0] == "home" and player.tally() == ["1 of 6", "68"]
    expect player.tab.is_disabled("Undo")
    player.tab.reload()
  }
}

test "a double tap on a ticket that lies over Hint takes no hint, but a later tap does" {
  player = Player.with_save(none, width: 390, height: 750, pointer: :finger)
  player.tab.tap("Postbag")
  press_twice(player, :finger, vec2(305.0, 585.0), 250ms)
  expect player.tab.texts(css("hgroup")) == ["Parcel 8 For Farmer Furrow"]
  expect player.tally() == ["0 of 6", "108"]
  wait(1s)
  player.press_at(:finger, vec2(305.0, 585.0))
  expect player.tally() == ["1 of 6", "97"] and player.is_helped()
}

test "quick presses on a button that stays put count each time" {
  pointer = each(Pointer.all)
  player = Player.with_save(none, width: 390, height: 750, pointer: pointer)
  press_twice(player, pointer, middle(player.tab.bounding_box("Nudge")), 150ms)
  expect player.tab.is_visible("Poppy, with the heart: 6 steps") and player.tally()[1] == "47"
  press_twice(player, pointer, middle(player.tab.bounding_box("Undo")), 150ms)
  expect player.tally()[1] == "53"
  player.tab.click("Postbag")
  press_twice(player, pointer, middle(player.tab.bounding_box("Later round")), 150ms)
  expect player.tab.texts(css("dialog h2")) == ["Round 3 of 10"]
}

// Every press that opens a parcel or closes a dialog.
type Exit = ticket | next_parcel | close_postbag | close_help | beside_postbag | beside_help

// Gets the page ready for one of those, and picks a spot for it.
fn approach(player: Player, exit: Exit, edit rng: random.Rng) -> Point {
  tab = player.tab
  match exit {
    :ticket | :close_postbag | :beside_postbag => tab.press_in("Postbag", "enter")
    :close_help | :beside_help => tab.press_in("How to play", "enter")
    :next_parcel => {
      if tab.is_visible("Unwrap") { tab.press_in("Unwrap", "enter") }
      for _ in 0..tab.count(css(".snail")) { tab.press("h") }
    }
  }

  window = tab.bounding_box(css("html"))
  match exit {
    :ticket => somewhere_in(tab.bounding_boxes(css(".ticket"))[rng.below(8)], edit rng)
    :next_parcel => somewhere_in(tab.bounding_box("Next parcel"), edit rng)
    :close_postbag | :close_help => somewhere_in(tab.bounding_box("Close"), edit rng)
    :beside_postbag | :beside_help => {
      dialog = tab.bounding_box(css("dialog"))
      somewhere_in(BoundingBox { ..window, x: dialog.x + dialog.width, width: dialog.x }, edit rng)
    }
  }
}

fn somewhere_in(box: BoundingBox, edit rng: random.Rng) -> Point {
  middle(box) + vec2(box.width * (rng.float() - 0.5), box.height * (rng.float() - 0.5)) * 0.6
}

// All that a press could change, but for the view of the parcel.
fn state(player: Player) -> (Text, Text?, Int) {
  (player.tab.screen(), player.saved_text(), player.tab.count(css("header :focus")))
}

test "whatever opens a parcel or closes a dialog, a second press near it changes nothing" {
  set_time_limit(4m)
  (pointer, width, height) = each((Pointer.mouse, 1000, 640), (Pointer.finger, 390, 750))
  player = Player.with_save(poppy_home_on_seven, width: width, height: height, pointer: pointer)
  player.tab.set_reduced_motion(true)
  var rng = random.new(width)
  for exit in List.filled(6, Exit.ticket) + Exit.all + Exit.all {
    spot = approach(player, exit, edit rng)
    player.press_at(pointer, spot)
    expect player.tab.count(css("dialog, .receipt")) == 0
    after_one = state(player)
    wait(Duration.from_ms(rng.below(480)))

    // A hand shifts a little between presses, and the second may outlast the half second.
    shift = vec2(-25.0 * rng.float(), if rng.below(2) == 0 { 25.0 } else { -25.0 })
    player.press_at(pointer, spot + shift, held_for: Duration.from_ms(rng.below(200)))
    expect state(player) == after_one
    wait(500ms)
  }
}

test "a press elsewhere, a later one and the keys all count after a parcel is picked" {
  set_time_limit(2m)
  (player, over_hint) =
    (Player.with_save(none, width: 390, height: 750, pointer: :finger), vec2(305.0, 585.0))
  player.tab.tap("Postbag")
  player.press_at(:finger, over_hint)
  player.press_at(:finger, over_hint)
  player.tab.press_in("Hint", "enter")
  expect player.tally() == ["1 of 6", "97"]
  player.tab.tap("Undo")
  expect player.tally() == ["0 of 6", "108"]
  wait(500ms)
  player.press_at(:finger, over_hint)
  expect player.tally() == ["1 of 6", "97"]

  // A key that closes a dialog starts no pause, wherever the last tap was.
  player.tab.press_in("Postbag", "enter")
  player.tab.press("enter")
  player.press_at(:finger, over_hint)
  expect player.tally()[0] == "2 of 6"
}
