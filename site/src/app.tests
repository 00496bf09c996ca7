import math { pi }
import test_tabs { BrowserTab, css, open_tab, wait }
import vectors { vec2 }
import ./first_parcel { bertie_stamp, poppy_way }
import ./player { Player, blue, expect_eight_buttons_fit, stamp_corner }
import ./rules/samples { square }
import ./scene/pose { Pose, about, direction }

with test_tabs

test "a parcel in brown paper is in the middle of the canvas" {
  tab = open_tab("/")
  wait(100ms)
  box = tab.bounding_box(css("canvas"))
  middle = tab.color_at(css("canvas"), box.width / 2.0, box.height / 2.0)
  expect middle.a == 255 and middle.r > middle.g > middle.b
  expect tab.color_at(css("canvas"), 5.0, 5.0).a == 0
}

test "the docket counts the steps, the snails home and the bare squares" {
  player = Player()

  // The cartons have 42 and 24 squares. The joint hides 8, the address takes 2 and the snails 3.
  expect player.tally() == ["0 of 3", "53"]
  player.drag(poppy_way[..3])
  expect player.roster() == ["2 steps", "waiting", "waiting"]
  player.drag(poppy_way[2..])
  expect player.roster() == ["home", "waiting", "waiting"]
  expect player.tally() == ["1 of 3", "47"]
}

test "the keys choose a snail, and lead it round a corner and back" {
  player = Player()
  player.tab.press_in("Basil, with the leaf: waiting", "enter")
  expect player.remark().starts_with("Drag Basil to the stamp with the leaf.")
  for key in ["left", "left"] { player.tab.press(key) }
  expect player.roster() == ["waiting", "waiting", "home"]
  player.tab.press("right")
  expect player.roster() == ["waiting", "waiting", "1 step"]
  player.tab.press("n")
  expect player.remark().starts_with("Drag Poppy to the stamp with the heart.")
}

test "Turn over shows the stamp that's underneath" {
  var player = Player()
  player.tab.click("Turn over")
  wait(1500ms)
  player.lens.camera.rotation = about(direction(:right), pi).times(player.lens.camera.rotation)
  expect player.sees(bertie_stamp, blue, spot: stamp_corner)
}

test "the keys leave the parcel alone while the help is open" {
  player = Player()
  player.tab.click("How to play")
  player.tab.press("left")
  expect player.tally() == ["0 of 3", "53"]
  player.tab.press("escape")
  player.tab.press("left")
  expect player.tally() == ["0 of 3", "52"]
}

test "the help explains the warning, Nudge, unaided postmarks and Put back, on a phone too" {
  tab = Player().tab
  tab.click("How to play")
  expect tab.texts(css(".help dl > *")).has("Put back B")
  tab.resize(360, 640)
  expect tab.texts(css(".help li b")) == ["Cut off.", "Nudge", "Hint", "Unaided.", "Put back"]
  expect tab.has_text(css(".help"), "no warning doesn't promise that the parcel can be finished")
}

test "the sound stays off after a reload" {
  tab = Player().tab
  expect tab.attribute("Sound", "aria-pressed") == "true"
  tab.click("Sound")
  tab.reload()
  expect tab.attribute("Sound", "aria-pressed") == "false"
}

test "the busiest parcel fits a small phone, either way up" {
  set_time_limit(2m)
  tab = Player(number: 12).tab
  for (width, height) in [(340, 640), (640, 340)] {
    tab.resize(width, height)
    expect not tab.overflows_horizontally(css("html, header, .tools"))
    canvas = tab.bounding_box(css("canvas"))
    expect min(canvas.width, canvas.height) > 220.0
  }
}

test "every button fits its label and the window, and one more doesn't resize the canvas" {
  set_time_limit(2m)
  tab = Player().tab
  windows = [(360, 640), (640, 360), (830, 640), (1050, 640), (1210, 640)]
  seven_buttons = windows.map(((width, height)) => {
    tab.resize(width, height)
    tab.bounding_box(css("canvas"))
  })

  for key in ["h", "h", "h"] { tab.press(key) }
  tab.click("Wrap it up")
  for i, (width, height) in windows {
    tab.resize(width, height)
    canvas = tab.bounding_box(css("canvas"))
    expect canvas == seven_buttons[i]
    expect_eight_buttons_fit(tab)
    tab.click("Start over")
    expect_eight_buttons_fit(tab)
    expect tab.bounding_box(css("canvas")) == canvas
    tab.click("Undo")
  }
}

test "the page stands up to random steps" {
  set_time_limit(3m)
  Player().tab.run_random_steps(40)
}

// On the third parcel, Poppy starts beside taut string, and one square from a slack loop.
test "an arrow doesn't take a snail across taut string to its own trail" {
  player = Player(number: 3)
  for key in ["down", "left", "up"] { player.tab.press(key) }
  expect player.roster()[0] == "3 steps"

  // The parcel has turned to show its back, which puts the string below her.
  player.tab.press("down")
  expect player.roster()[0] == "3 steps"
  expect player.remark() == "Poppy can't get under taut string. Look for a slack loop."
}

test "a button keeps the focus, however often it's pressed, until it's disabled or gone" {
  set_time_limit(2m)
  tab = Player(number: 14).tab
  for button in ["Sound", "Turn left", "Turn over", "Turn right", "Nudge", "Hint", "Undo"] {
    expect_focus_kept(tab, button, if button == "Undo" { 2 } else { 3 })
  }

  tab.press_in("Postbag", "enter")
  expect tab.is_focused(css(".ticket[aria-current=true]"))
  expect_focus_kept(tab, "Later round", 7)
  expect_focus_kept(tab, "Earlier round", 7)
}

fn expect_focus_kept(tab: BrowserTab, button: Str, presses: Int) {
  tab.focus(button)
  for _ in 0..presses {
    tab.press("enter")
    expect tab.is_focused(button)
  }
}

test "the keys zoom in and out" {
  player = Player()
  beside = player.point_of(square(2, 1, 0, :right)) + vec2(player.lens.scale / 2.0, 0.0)
  for (key, is_covered) in [("+", true), ("-", false), ("=", true)] {
    player.tab.press(key)
    wait(1s)
    expect (player.tab.color_at(css("canvas"), beside.x, beside.y).a == 255) == is_covered
  }
}

// Which of a grid of points on the canvas have paper on them.
fn outline(player: Player) -> List<Bool> {
  wait(400ms)
  List.filled_by(40, i => {
    point = player.lens.size * vec2(F64(i % 8) + 0.5, F64(i / 8) + 0.5) / vec2(8.0, 5.0)
    player.tab.color_at(css("canvas"), point.x, point.y).a == 255
  })
}

test "wrapped or not, the keys can zoom and move the view, as the pointer can" {
  set_time_limit(2m)
  (player, is_unwrapped) = (Player(), each(false, true))
  player.tab.set_reduced_motion(true)
  if is_unwrapped {
    for _ in 0..3 { player.tab.press("h") }
  }

  (far, tally) = (outline(player), player.tally())
  for _ in 0..5 { player.tab.scroll_by(css("canvas"), 0.0, -5000.0) }
  near = outline(player)
  expect near != far
  for (key, wanted) in [("-", far), ("+", near)] {
    for _ in 0..5 { player.tab.press(key) }
    expect outline(player) == wanted
  }

  pairs = if is_unwrapped { [("left", "right"), ("up", "down")] } else { [("a", "d"), ("s", "s")] }
  for (there, back_again) in pairs {
    player.tab.press(there)
    expect outline(player) != near
    player.tab.press(back_again)
    expect outline(player) == near
  }

  expect player.tally() == tally
}
