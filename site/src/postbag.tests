import json
import test_tabs { css, open_tab }
import ./first_parcel { poppy_way }
import ./making/recipes
import ./player { Player }

with test_tabs

test "the postbag shows how far each parcel has got" {
  set_time_limit(2m)
  tab = Player().tab
  for _ in 0..3 { tab.click("Hint") }
  tab.click("Next parcel")
  expect tab.texts(css("hgroup")) == ["Parcel 2 For Mr. Crumb"] and tab.is_disabled("Undo")
  tab.click("Hint")
  tab.click("Postbag")
  expect tab.texts(css(".ticket small"))[..4]
    == ["First class", "On its way", "4 snails", "5 snails"]
  tab.click("Later round")
  tab.click(css(".ticket", showing: "24. Postie Frank"))
  tab.reload()
  expect tab.texts(css("hgroup")) == ["Parcel 24 For Postie Frank"]
    and tab.count(css(".snail")) == 8
}

test "trails are kept through a reload, and a visit to another parcel" {
  set_time_limit(2m)
  player = Player()
  player.drag(poppy_way[..4])
  player.tab.reload()
  expect player.tally() == ["0 of 3", "50"]
  for name in ["Miss Wren", "Mrs. Thimble"] {
    player.tab.click("Postbag")
    player.tab.click(css(".ticket", showing: name))
  }

  expect player.tally() == ["0 of 3", "50"]
}

test "two tabs on one parcel share its trails, and neither can undo the other's" {
  set_time_limit(2m)
  (one, other) = (Player(), Player())
  one.tab.click("Hint")
  other.tab.click("Hint")
  expect one.tally()[0] == "2 of 3" and one.tab.is_disabled("Undo")
}

test "two tabs on different parcels don't save over each other's trails" {
  set_time_limit(2m)
  (one, other) = (Player(), Player(number: 2))
  for player in [one, other, one, other, other] { player.tab.press("h") }
  expect one.tally()[0] == "2 of 3" and not one.tab.is_disabled("Undo")

  // A reload opens the parcel that was chosen last, in any tab.
  one.tab.reload()
  expect one.tally()[0] == "3 of 4"
  other.tab.click("Postbag")
  other.tab.click(css(".ticket", showing: "Mrs. Thimble"))
  expect other.tally()[0] == "2 of 3"
}

test "the last parcel has no next one" {
  set_time_limit(2m)
  player = Player(number: 120)
  for _ in 0..8 { player.tab.press("h") }
  expect player.tally() == ["8 of 8", "0"] and not player.tab.is_visible("Next parcel")
}

test "the game goes on if what's saved is damaged, or nothing can be saved" {
  set_time_limit(2m)
  player = Player()
  player.tab.store(:local, "progress", `{"current":9000}`)
  player.tab.reload()
  player.tab.set_storage_full(true)
  player.tab.press("h")
  expect player.tally()[0] == "1 of 3"
  for key in ["h", "ctrl+z", "h"] { player.tab.press(key) }
  expect player.tally()[0] == "2 of 3"
}

test "one unreadable value in a save doesn't cost the other parcels' progress" {
  set_time_limit(2m)
  player = Player()
  damaged = """
    \{"current":121,"entries":[
    [1,\{"mark":"first_class","trails":[[3,3],[],[]]}],
    [2,\{"mark":"delivered","trails":[[4]]}]]}
    """
  player.tab.store(:local, "progress", damaged)
  player.tab.reload()
  expect player.tally() == ["0 of 3", "51"]
  player.tab.press("h")
  expect player.tab.stored(:local, "progress.replaced") == damaged
  player.tab.reload()
  player.tab.click("Postbag")
  expect player.tab.texts(css(".ticket small"))[..3] == ["First class", "Delivered", "4 snails"]
}

// On the eighth parcel, the first three snails start out of sight.
test "a parcel opens with a snail chosen that can be seen" {
  expect Player(number: 8).remark().starts_with("Drag Viola")
}

test "a move that's undone stays undone after a reload" {
  player = Player()
  for key in ["left", "left", "ctrl+z"] { player.tab.press(key) }
  player.tab.reload()
  expect player.tally() == ["0 of 3", "52"]
}

// The first version of the page saved this. The page makes its parcels in JavaScript, where the
// tests in making/ don't run.
const old_save = """
  \{"current":119,"entries":[[119,\{"mark":"first_class","trails":[
  [2,3,2,2,1,1,0,0,3,3,2,3,2,3,2,3,3,0,0],
  [2,2,1,1,1,0,0,3],
  [3,2,2,2,1,1,0,1,0,0],
  [0,0,0,0,0,1,3,3,3,2,1,1,1,1],
  [3,2,2,1,1,0,0,0,1,1,1,1,2,1,0,0,0,3,3,1,2,1,1,1,1,0,0,0,0,1,1,2,1],
  [0,0,1,0,0,3,0,0,0,3,1,1,2,1,3,0,3,3,0,0,1,2,2,3,2],
  [1,0,0,3,2,3,2,2,2,2,1,1,1,0,0,3,3,0,3,3,0],
  [0,1,0,0,3,3,3,3,3,0,3,1,1,2,2,2,2,2,3,3]]}]]}
  """

test "trails that were saved long ago still cover a late parcel" {
  set_time_limit(2m)
  player = Player()
  player.tab.store(:local, "progress", old_save)
  player.tab.reload()
  expect player.tally() == ["8 of 8", "0"]
  player.tab.click("Postbag")
  expect player.tab.texts(css(".ticket small"))[10..] == ["First class", "8 snails"]
}

test "Start over can still be undone after the open parcel is picked from the postbag" {
  player = Player()
  player.drag(poppy_way)
  player.tab.click("Start over")
  player.tab.click("Postbag")
  player.tab.click(css(".ticket", showing: "Mrs. Thimble"))
  player.tab.press("ctrl+z")
  expect player.tally() == ["1 of 3", "47"]
}

test "a drag goes on while another tab saves another parcel" {
  set_time_limit(2m)
  (one, other) = (Player(), Player(number: 2))
  one.hold(poppy_way[..3])
  other.tab.press("h")
  expect one.tally() == ["0 of 3", "51"]
}

// A tab that's frozen doesn't hear of a save.
test "a tab that missed a save of its parcel shows those trails, and doesn't save over them" {
  player = Player()
  for _ in 0..2 { player.tab.press("h") }
  saved = player.tab.stored(:local, "progress")
  player.tab.press("ctrl+z")
  player.tab.store(:local, "progress", saved, is_heard: false)
  player.tab.click(each("Start over", "Undo"))
  expect player.tally() == ["2 of 3", "9"]
  expect player.tab.stored(:local, "progress") == saved
}

// None of these touches the first parcel's trails.
type Interruption = same_parcel_picked | help_read | other_parcel_saved | other_save_missed

// It's all done by the keys, since the pointer may be down.
fn interrupt(player: Player, interruption: Interruption) {
  tab = player.tab
  match interruption {
    :same_parcel_picked => {
      tab.press_in("Postbag", "enter")
      tab.press_in(css(".ticket", showing: "Mrs. Thimble"), "enter")
    }
    :help_read => {
      tab.press_in("How to play", "enter")
      tab.press("escape")
    }
    :other_parcel_saved | :other_save_missed => {
      var progress = player.saved()
      progress.record(progress.current + 1, player.solution)
      progress.turn_to(recipes.ParcelNumber(progress.current + 1))
      is_heard = interruption == :other_parcel_saved
      tab.store(:local, "progress", json.encode(progress), is_heard: is_heard)
    }
  }
}

fn expect_shown_and_saved(player: Player, bare_count: Int) {
  expect player.tally()[1] == "{bare_count}"
  expect player.saved().restore(1, player.solution).bare_count() == bare_count
}

test "whatever else happens, each move is shown, is saved and can be undone" {
  set_time_limit(2m)
  (player, interruption) = (Player(), each(Interruption.all))
  player.hold(poppy_way[..3])
  interrupt(player, interruption)
  player.tab.pointer_up()
  expect_shown_and_saved(player, 51)
  for (button, bare_count) in [
    ("Hint", 37), ("Start over", 53), ("Undo", 37), ("Undo", 51), ("Undo", 53),
  ] {
    interrupt(player, interruption)
    player.tab.click(button)
    expect_shown_and_saved(player, bare_count)
  }
}

test "Enter leafs through the rounds, past the one with the open parcel" {
  tab = Player(number: 14).tab
  tab.click("Postbag")
  tab.press_in("Later round", "enter")
  tab.press_in("Earlier round", "enter")
  tab.press("enter")
  expect tab.texts(css("dialog h2")) == ["Round 1 of 10"]
}

test "the longest postmarks stay on their own tickets, on a phone too" {
  tab = Player().tab
  saved = """
    \{"entries":[[1,\{"mark":"first_class","unaided":"delivered"}],
    [2,\{"mark":"first_class","unaided":"first_class"}]]}
    """
  tab.store(:local, "progress", saved)
  tab.resize(each(360, 1280), 640)
  tab.click("Postbag")
  (tickets, marks) = (tab.bounding_boxes(css(".ticket")), tab.bounding_boxes(css(".postmark")))
  expect marks.size == 2
  for i, mark in marks {
    expect tickets[i].x <= mark.x and mark.x + mark.width <= tickets[i].x + tickets[i].width
    expect mark.y + mark.height <= tickets[i].y + tickets[i].height
    expect not mark.overlaps(tickets[i + 1])
  }
}
