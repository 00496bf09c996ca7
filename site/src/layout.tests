// The page in small windows. test/large_font.py tries larger fonts too.
import test_tabs { css }
import ./player { Player, expect_eight_buttons_fit }
import ./rules/samples { bertie, walked }

with test_tabs

test "the busiest parcel fits a small phone, either way up" {
  set_time_limit(2m)
  tab = Player(number: 12).tab
  for (width, height) in [(340, 640), (640, 340)] {
    tab.resize(width, height)
    expect not tab.overflows_horizontally(css("html, header, .tools"))
    canvas = tab.bounding_box(css("canvas"))
    expect min(canvas.width, canvas.height) > 220.0
  }
}

test "every button fits its label and the window, and one more doesn't resize the canvas" {
  set_time_limit(2m)
  tab = Player().tab
  windows = [(360, 640), (640, 360), (830, 640), (1050, 640), (1210, 640)]
  seven_buttons = windows.map(((width, height)) => {
    tab.resize(width, height)
    tab.bounding_box(css("canvas"))
  })

  for key in ["h", "h", "h"] { tab.press(key) }
  tab.click("Wrap it up")
  for i, (width, height) in windows {
    tab.resize(width, height)
    canvas = tab.bounding_box(css("canvas"))
    expect canvas == seven_buttons[i]
    expect_eight_buttons_fit(tab)
    tab.click("Start over")
    expect_eight_buttons_fit(tab)
    expect tab.bounding_box(css("canvas")) == canvas
    tab.click("Undo")
  }
}

test "the longest postmarks stay on their own tickets, on a phone too" {
  saved = """
    \{"entries":[[1,\{"mark":"first_class","unaided":"delivered"}],
    [2,\{"mark":"first_class","unaided":"first_class"}]]}
    """
  tab = Player.with_save(saved, width: each(360, 1280), height: 640).tab
  tab.click("Postbag")
  (tickets, marks) = (tab.bounding_boxes(css(".ticket")), tab.bounding_boxes(css(".postmark")))
  expect marks.size == 2
  for i, mark in marks {
    expect tickets[i].x <= mark.x and mark.x + mark.width <= tickets[i].x + tickets[i].width
    expect mark.y + mark.height <= tickets[i].y + tickets[i].height
    expect not mark.overlaps(tickets[i + 1])
  }
}

test "a warning with its emblems fits the line, and doesn't resize the canvas" {
  set_time_limit(2m)
  player = Player()
  bare = player.solution.cleared()
  for (width, height) in [(340, 640), (640, 340), (1280, 800)] {
    player.store(1, bare)
    player.tab.resize(width, height)
    canvas = player.tab.bounding_box(css("canvas"))
    player.store(1, walked(bare, bertie, "131 top, 031 top, 031 left, 030 left, 030 back"))
    expect player.remark() == "Poppy is cut off from the stamp. Try moving Bertie's trail."
    expect player.tab.bounding_box(css("canvas")) == canvas
    (line, words) =
      (player.tab.bounding_box(css(".remark")), player.tab.bounding_box(css(".remark > span")))
    expect words.height <= line.height
      and not player.tab.overflows_horizontally(css("html, .remark"))
    expect player.tab.bounding_boxes(css(".name svg")).map(box => box.width >= 16.0) == [true, true]
  }
}
