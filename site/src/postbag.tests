import json
import test_tabs { css, open_tab }
import ./first_parcel { poppy_way }
import ./making/recipes
import ./old_saves { save_from_before_nudge, save_from_before_put_back, save_from_first_version }
import ./player { Player }

with test_tabs

test "the postbag shows how far each parcel has got" {
  set_time_limit(2m)
  tab = Player().tab
  for _ in 0..3 { tab.click("Hint") }
  tab.click("Next parcel")
  expect tab.texts(css("hgroup")) == ["Parcel 2 For Mr. Crumb"] and tab.is_disabled("Undo")
  tab.click("Hint")
  tab.click("Postbag")
  expect tab.texts(css(".ticket small"))[..4]
    == ["First class", "On its way", "4 snails", "5 snails"]
  tab.click("Later round")
  tab.click(css(".ticket", showing: "24. Postie Frank"))
  tab.reload()
  expect tab.texts(css("hgroup")) == ["Parcel 24 For Postie Frank"]
    and tab.count(css(".snail")) == 8
}

test "trails are kept through a reload, and a visit to another parcel" {
  set_time_limit(2m)
  player = Player()
  player.drag(poppy_way[..4])
  player.tab.reload()
  expect player.tally() == ["0 of 3", "50"]
  for name in ["Miss Wren", "Mrs. Thimble"] { player.open_parcel(name) }
  expect player.tally() == ["0 of 3", "50"]
}

test "two tabs on one parcel share its trails, and neither can undo the other's" {
  set_time_limit(2m)
  (one, other) = (Player(), Player())
  one.tab.click("Hint")
  other.tab.click("Hint")
  expect one.tally()[0] == "2 of 3" and one.tab.is_disabled("Undo")
}

test "a tab takes up an earlier page's save, and keeps its trails if it can't read one at all" {
  set_time_limit(2m)
  player = Player()
  for (save, bare_count) in [
    (save_from_before_nudge, 0),
    (`{"current":9000}`, 0),
    (save_from_before_put_back, 37),
    (`{"current":121,"entries":[[1,{"trails":[[3,3],[4],[]]}]]}`, 51),
    (save_from_first_version, 53),
  ] {
    player.store_text(save)
    expect player.tally()[1] == "{bare_count}"
  }
}

test "two tabs on different parcels don't save over each other's trails" {
  set_time_limit(2m)
  (one, other) = (Player(), Player(number: 2))
  for player in [one, other, one, other, other] { player.tab.press("h") }
  expect one.tally()[0] == "2 of 3" and not one.tab.is_disabled("Undo")

  // A reload opens the parcel that was chosen last, in any tab.
  one.tab.reload()
  expect one.tally()[0] == "3 of 4"
  other.open_parcel("Mrs. Thimble")
  expect other.tally()[0] == "2 of 3"
}

test "the last parcel has no next one" {
  set_time_limit(2m)
  player = Player(number: 120)
  for _ in 0..8 { player.tab.press("h") }
  expect player.tally() == ["8 of 8", "0"] and not player.tab.is_visible("Next parcel")
}

test "the game goes on if what's saved is damaged, or nothing can be saved" {
  set_time_limit(2m)
  player = Player.with_save(`{"current":9000}`)
  player.tab.set_storage_full(true)
  player.tab.press("h")
  expect player.tally()[0] == "1 of 3"
  for key in ["h", "ctrl+z", "h"] { player.tab.press(key) }
  expect player.tally()[0] == "2 of 3"
}

test "one unreadable value in a save doesn't cost the other parcels' progress" {
  set_time_limit(2m)
  damaged = """
    \{"current":121,"entries":[
    [1,\{"mark":"first_class","trails":[[3,3],[],[]]}],
    [2,\{"mark":"delivered","trails":[[4]]}]]}
    """
  player = Player.with_save(damaged)
  expect player.tally() == ["0 of 3", "51"]
  player.tab.press("h")
  expect player.tab.stored(:local, "progress.replaced") == damaged
  player.tab.reload()
  expect player.postbag()[..3] == ["First class", "Delivered", "4 snails"]
}

// On the eighth parcel, the first three snails start out of sight.
test "a parcel opens with a snail chosen that can be seen" {
  expect Player(number: 8).remark().starts_with("Drag Viola")
}

test "a move that's undone stays undone after a reload" {
  player = Player()
  for key in ["left", "left", "ctrl+z"] { player.tab.press(key) }
  player.tab.reload()
  expect player.tally() == ["0 of 3", "52"]
}

// The page makes its parcels in JavaScript, where the tests in making/ don't run.
test "trails that were saved long ago still cover a late parcel" {
  set_time_limit(2m)
  player = Player.with_save(save_from_first_version)
  expect player.tally() == ["8 of 8", "0"]
  expect player.postbag()[10..] == ["First class", "8 snails"]
}

test "Start over can still be undone after the open parcel is picked from the postbag" {
  player = Player()
  player.drag(poppy_way)
  player.tab.click("Start over")
  player.open_parcel("Mrs. Thimble")
  player.tab.press("ctrl+z")
  expect player.tally() == ["1 of 3", "47"]
}

test "a drag goes on while another tab saves another parcel" {
  set_time_limit(2m)
  (one, other) = (Player(), Player(number: 2))
  one.hold(poppy_way[..3])
  other.tab.press("h")
  expect one.tally() == ["0 of 3", "51"]
}

// A tab that's frozen doesn't hear of a save.
test "a tab that missed a save of its parcel shows those trails, and doesn't save over them" {
  player = Player()
  for _ in 0..2 { player.tab.press("h") }
  saved = player.saved_text()
  player.tab.press("ctrl+z")
  player.store_text(saved, is_heard: false)
  player.tab.click(each("Start over", "Undo"))
  expect player.tally() == ["2 of 3", "9"]
  expect player.saved_text() == saved
}

// None of these touches the first parcel's trails.
type Interruption = same_parcel_picked | help_read | other_parcel_saved | other_save_missed

// It's all done by the keys, since the pointer may be down.
fn interrupt(player: Player, interruption: Interruption) {
  tab = player.tab
  match interruption {
    :same_parcel_picked => {
      tab.press_in("Postbag", "enter")
      tab.press_in(css(".ticket", showing: "Mrs. Thimble"), "enter")
    }
    :help_read => {
      tab.press_in("How to play", "enter")
      tab.press("escape")
    }
    :other_parcel_saved | :other_save_missed => {
      var progress = player.saved()
      progress.record(progress.current + 1, player.solution)
      progress.turn_to(recipes.ParcelNumber(progress.current + 1))
      is_heard = interruption == :other_parcel_saved
      player.store_text(json.encode(progress), is_heard: is_heard)
    }
  }
}

fn expect_shown_and_saved(player: Player, bare_count: Int) {
  expect player.tally()[1] == "{bare_count}"
  expect player.saved().restore(1, player.solution).bare_count() == bare_count
}

test "whatever else happens, each move is shown, is saved and can be undone" {
  set_time_limit(2m)
  (player, interruption) = (Player(), each(Interruption.all))
  player.hold(poppy_way[..3])
  interrupt(player, interruption)
  player.tab.pointer_up()
  expect_shown_and_saved(player, 51)
  for (button, bare_count) in [
    ("Hint", 37), ("Start over", 53), ("Undo", 37), ("Undo", 51), ("Undo", 53),
  ] {
    interrupt(player, interruption)
    player.tab.click(button)
    expect_shown_and_saved(player, bare_count)
  }
}

test "Enter leafs through the rounds, past the one with the open parcel" {
  tab = Player(number: 14).tab
  tab.click("Postbag")
  tab.press_in("Later round", "enter")
  tab.press_in("Earlier round", "enter")
  tab.press("enter")
  expect tab.texts(css("dialog h2")) == ["Round 1 of 10"]
}

test "the longest postmarks stay on their own tickets, on a phone too" {
  saved = """
    \{"entries":[[1,\{"mark":"first_class","unaided":"delivered"}],
    [2,\{"mark":"first_class","unaided":"first_class"}]]}
    """
  tab = Player.with_save(saved, width: each(360, 1280), height: 640).tab
  tab.click("Postbag")
  (tickets, marks) = (tab.bounding_boxes(css(".ticket")), tab.bounding_boxes(css(".postmark")))
  expect marks.size == 2
  for i, mark in marks {
    expect tickets[i].x <= mark.x and mark.x + mark.width <= tickets[i].x + tickets[i].width
    expect mark.y + mark.height <= tickets[i].y + tickets[i].height
    expect not mark.overlaps(tickets[i + 1])
  }
}
