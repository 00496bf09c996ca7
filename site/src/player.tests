// Steps for the page tests to share. They aim at a parcel as it's first shown.
import json
import test_tabs { BrowserTab, css, open_blank_tab, wait }
import vectors { vec2 }
import ./first_parcel { basil_way, bertie_underneath, bertie_way, poppy_way, short_ways }
import ./making/puzzle { Puzzle }
import ./making/recipes { ParcelNumber }
import ./progress { Progress }
import ./rules/board { Board }
import ./rules/grid { Square }
import ./rules/leading
import ./rules/samples { bertie }
import ./scene/camera { Camera, Lens }
import ./scene/pose { Point, Pose }
import ./scene/rig { Rig }
import ./scene/sight { Arrow, heading_of, turn_to_show }
import ./village { Character, character }

pub data Player { tab: BrowserTab, solution: Board, lens: Lens }

pub type Pointer = mouse | finger

// A second player is in another tab of the same browser, and shares what the first has saved.
pub fn Player.new(number: ParcelNumber = 1) -> Player {
  Player.with_save(if number > 1 { "\{\"current\":{number}}" } else { none })
}

// The page opens with this text already saved, in a window of this size.
pub fn Player.with_save(
  save: Str?,
  width: Int = 1280,
  height: Int = 800,
  pointer: Pointer = :mouse,
) -> Player {
  tab = open_blank_tab()
  if save is not none { tab.store(:local, "progress", save) }
  tab.resize(width, height)
  if pointer == :finger { tab.add_touch_screen() }
  tab.visit("/")
  tab.set_frame_rate(5)
  wait(400ms)
  solution = Puzzle.numbered(Progress.from_json(save else "")?.current else 1).solution
  box = tab.bounding_box(css("canvas"))
  Player {
    tab,
    solution,
    lens: Lens(Camera.facing(solution.parcel.shape), vec2(box.width, box.height)),
  }
}

// Another tab saves this text. A tab that's frozen at the time doesn't hear of it.
pub fn Player.store_text(self, save: Str?, is_heard: Bool = true) {
  @tab.store(:local, "progress", save, is_heard: is_heard)
}

// Puts these trails on the parcel, as another tab would.
pub fn Player.store(self, number: ParcelNumber, board: Board) {
  var progress = Progress()
  progress.record(number, board)
  @store_text(json.encode(progress))
}

// This also waits for the snails to crawl them.
pub fn Player.take_over(self, number: ParcelNumber, board: Board) {
  @store(number, board)
  wait(2s)
}

pub fn Player.point_of(self, square: Square) -> Point { @lens.project(Pose.of(square).center) }

// This is near the middle of the shell of a snail that's on the square.
pub fn Player.shell_on(self, square: Square) -> Point {
  @lens.project(Pose.of(square).at(vec2(0.0, 0.0), height: 0.33))
}

pub fn Player.tap_at(self, point: Point) {
  @tab.point_at(css("canvas"), point.x, point.y)
  @tab.pointer_down()
  @tab.pointer_up()
}

// Clicks or taps whatever is at this spot of the window.
pub fn Player.press_at(self, pointer: Pointer, spot: Point, held_for: Duration = 0ms) {
  frame = css(if @tab.count(css("dialog")) > 0 { "dialog" } else { "html" })
  corner = @tab.bounding_box(frame)
  (x, y) = (spot.x - corner.x, spot.y - corner.y)
  match pointer {
    :mouse => {
      @tab.point_at(frame, x, y)
      @tab.pointer_down()
      wait(held_for)
      @tab.pointer_up()
    }
    :finger => {
      @tab.finger_down(frame, x, y)
      wait(held_for)
      @tab.finger_up()
    }
  }
}

pub fn Player.point_at(self, square: Square) {
  @tab.point_at(css("canvas"), @point_of(square).x, @point_of(square).y)
}

// Presses on the first square and moves over the others, without letting go.
pub fn Player.hold(self, squares: [Square]) {
  @point_at(squares[0])
  @tab.pointer_down()
  for to in squares[1..] { @point_at(to) }
}

pub fn Player.drag(self, squares: [Square]) {
  @hold(squares)
  @tab.pointer_up()
  wait(500ms)
}

pub fn Player.saved_text(self) -> Text? { @tab.stored(:local, "progress") }

pub fn Player.saved(self) -> Progress {
  json.decode<Progress>(@saved_text() else return Progress())
}

pub fn Player.saved_board(self) -> Board { @saved().restore(@saved().current, @solution.parcel) }

pub fn Player.reload(edit self) {
  @tab.reload()
  @lens.camera = Camera.facing(@solution.parcel.shape)
}

// Begins again from this save of the same parcel.
pub fn Player.reload_with(edit self, save: Str) {
  @store_text(save)
  @reload()
  wait(400ms)
}

pub fn Player.click_all(self, buttons: [Str]) {
  for button in buttons { @tab.click(button) }
}

// Picks a parcel of the open one's round from the postbag.
pub fn Player.open_parcel(self, addressee: Str) {
  @tab.click("Postbag")
  @tab.click(css(".ticket", showing: addressee))
}

// Picks the snail from the list, and leads it over the squares with the arrows.
pub fn Player.lead(edit self, snail: Int, squares: [Square]) {
  @choose(snail)
  for to in squares {
    (shape, from) = (@solution.parcel.shape, @saved_board().head(snail))
    arrow = Arrow.all.first_where(one => {
      shape.across(from, heading_of(one, @lens.camera, from.side)) == to
    })

    @tab.press((arrow else panic("the squares don't adjoin")).name)
    @turn_to(snail)
  }
}

pub fn Player.choose(edit self, snail: Int) {
  @tab.click(css(".snail", showing: character(snail).title))
  @turn_to(snail)
}

// Follows the turn that the page makes to show a snail, since the arrows go by what's seen.
pub fn Player.turn_to(edit self, snail: Int) {
  board = @saved_board()
  steps = leading.open_steps(board, snail)
  var rig = Rig(@lens.camera)
  if turn_to_show(rig.goal, board.parcel.shape, board.head(snail), steps) is some(turn) {
    rig.turn(turn)
  }

  rig.straighten()
  @lens.camera = rig.goal
}

// Makes the short delivery with the pointer. Bertie is held at the bottom edge until the parcel has
// turned.
pub fn Player.deliver_by_drag(edit self) {
  @drag(poppy_way)
  @drag(basil_way)
  @hold(bertie_way)
  wait(2s)
  (shape, brink) = (@solution.parcel.shape, bertie_way[5])
  var rig = Rig(@lens.camera)
  rig.turn(turn_to_show(rig.goal, shape, brink, shape.neighbors(brink)) else panic("no turn"))
  rig.advance(2.0, pivot: Pose.of(brink).center)
  @lens.camera = rig.camera
  for to in bertie_underneath { @point_at(to) }

  @tab.pointer_up()
  @expect_delivered(37)
}

// Makes the short delivery with the arrows.
pub fn Player.deliver_by_keys(edit self) {
  for (snail, way) in short_ways { @lead(snail, way[1..]) }

  @expect_delivered(37)
}

pub fn Player.start_afresh(edit self) {
  @reload()
  @tab.click("Start over")
  expect not @is_helped() and @tab.is_disabled("Start over")
}

pub fn Player.hint_to_first_class(self) {
  for _ in 0..3 {
    if @tab.is_visible("Wrap it up") { @tab.click("Wrap it up") }
    @tab.press("h")
  }

  expect @receipt() == ["First class"]
}

// It's one tap, which needs the parcel to be seen as at first.
pub fn Player.shorten_bertie(edit self) {
  @reload()
  wait(400ms)
  @tap_at(@point_of(bertie_way[2]))
  expect @saved_board().head(bertie) == bertie_way[2] and @tally() == ["2 of 3", "43"]
}

// The first parcel is unwrapped, and its receipt says that it was delivered unaided.
pub fn Player.expect_delivered(self, bare_count: Int) {
  expect @tally() == ["3 of 3", "{bare_count}"] and @tab.is_visible("Next parcel")
  expect @receipt() == ["Delivered", "Unaided"]
}

pub fn Player.expect_bare_but_helped(self) {
  expect @tally() == ["0 of 3", "53"] and @is_helped()
  expect @tab.is_enabled("Start over")
}

// The snails that are home, and the bare squares.
pub fn Player.tally(self) -> List<Text> { @tab.texts(css(".tally dd")) }

// How each snail is getting on.
pub fn Player.roster(self) -> List<Text> { @tab.texts(css(".roster small")) }

// The name of the snail that's being led.
pub fn Player.chosen(self) -> Text { @tab.texts(css(".snail[aria-pressed=true] b")).join(", ") }

pub fn Player.is_helped(self) -> Bool { @tab.is_visible("Helped") }

// The postmarks on the receipt.
pub fn Player.receipt(self) -> List<Text> { @tab.texts(css(".receipt .postmark")) }

// The button that comes after Start over, if there is one.
pub fn Player.eighth_button(self) -> List<Text> { @tab.texts(css(".tool"))[7..] }

// What the postbag says of each parcel in this round.
pub fn Player.postbag(self) -> List<Text> {
  @tab.click("Postbag")
  labels = @tab.texts(css(".ticket small"))
  @tab.press("escape")
  labels
}

pub fn Player.remark(self) -> Text { @tab.texts(css(".remark")).join("") }

// Each name in the line that has an emblem showing beside it, as in "Basil: leaf, rgb(29 154 78)".
pub fn Player.emblems(self) -> List<Text> {
  names = @tab.texts(css(".remark .name"))
  List.filled_by(names.size, i => {
    path = css(".remark .name:nth-of-type({i + 1}) svg[aria-hidden=true] path")
    expect @tab.is_visible(path)
    owner = Character.all.first_where(who => @tab.attribute(path, "d") == who.emblem)
    "{names[i]}: {owner?.motif else "?"}, {@tab.attribute(path, "fill") else "?"}"
  })
}

pub const red_heart: Text = "Poppy: heart, rgb(221 54 64)"
pub const blue_star: Text = "Bertie: star, rgb(36 104 221)"
pub const green_leaf: Text = "Basil: leaf, rgb(29 154 78)"

pub fn expect_eight_buttons_fit(tab: BrowserTab) {
  (stage, tools) = (tab.bounding_box(css(".stage")), tab.bounding_boxes(css(".tool")))
  expect tools.size == 8 and not tab.overflows_horizontally(css("html, .tools, .tool"))
  for tool in tools {
    expect stage.x <= tool.x and tool.x + tool.width <= stage.x + stage.width
    expect min(tool.width, tool.height) >= 36.0
  }
}

// This spot of a square is on a stamp's color, and clear of its emblem.
pub const stamp_corner = vec2(-0.23, 0.23)

// Whether a spot on the square has this color, in any light.
pub fn Player.sees(self, square: Square, color: Int, spot: Point = vec2(0.0, 0.0)) -> Bool {
  @sees_at(@lens.project(Pose.of(square).at(spot)), color)
}

pub fn Player.sees_at(self, point: Point, color: Int) -> Bool {
  seen = @tab.color_at(css("canvas"), point.x, point.y)
  hue(seen.r, seen.g, seen.b).dot(hue(color >> 16, (color >> 8) & 0xff, color & 0xff)) > 0.997
}

fn hue(r: Int, g: Int, b: Int) -> pose.Vector {
  vectors.vec3(F64(r), F64(g), F64(b)).normalize_or_zero()
}

pub const brown = 0xdcb585
pub const white = 0xfffaf0
pub const red = 0xdd3640
pub const blue = 0x2468dd
pub const green = 0x1d9a4e
pub const turquoise = 0x2cc6dc
