// The parcel that's being played, and the moves on it.
import storage
import extra/undo
import ./making/puzzle { Puzzle }
import ./making/recipes { ParcelNumber }
import ./progress { Position, Progress }
import ./rules/board { Board, Refusal }
import ./rules/cut_off
import ./rules/grid { Square }
import ./rules/hint
import ./rules/leading
import ./scene/camera { Camera }
import ./scene/sight { is_in_view }
import ./sound

pub type Aid = nudge | hint

// What has just happened to the chosen snail. A step isn't said to be refused once the snail is home.
pub type News = refused(Refusal) | arrived | helped(Aid)

live saved = storage.slot(
  "progress",
  Progress(),
  from_text: Progress.from_json,
  on.outside_change: follow_other_tab(),
)

pub live progress = @saved.value

pub var number: ParcelNumber = @progress.current
var puzzle = Puzzle.numbered(@number)
pub var board = @progress.restore(@number, @puzzle.solution)

// The snail that's being led.
pub var chosen = first_to_lead(@board)

// This is none after an ordinary step.
pub var news: News? = none

// A parcel is unwrapped by the move that solves it, and can't be played until it's wrapped again.
pub var is_unwrapped = false

// A move is all that's done in one drag, or by one key or button, and Undo takes it back whole.
var before_move: Board? = none
var history = undo.History<Position>.new(max_steps: 2000)

pub live head = @board.head(@chosen)
pub live home_count = @board.home_count()
pub live bare_count = @board.bare_count()
pub live cut_off_snails = cut_off.cut_off_snails(@board)
pub live can_hint = @board.trails != @puzzle.solution.trails
pub live can_undo = @history.can_undo()
pub live is_helped = @progress.is_helped(@number)
pub live can_start_over = @is_helped or @board.trails.any(trail => trail.size > 1)
pub live can_put_back = not @board.is_solved() and @best_delivery is not none
live best_delivery = @progress.best_delivery(@number, @puzzle.solution)

pub fn open(wanted: ParcelNumber) {
  @saved.change(it => it.turn_to(wanted))
  if wanted != @number {
    @number = wanted
    @puzzle = Puzzle.numbered(wanted)
    load_trails()
  }

  wrap_again()
  @chosen = first_to_lead(@board)
}

// The best snail to begin with is one that isn't home, and can be seen without turning the parcel.
fn first_to_lead(fresh: Board) -> Int {
  shape = fresh.parcel.shape
  viewpoint = Camera.facing(shape).toward_viewer()
  waiting = fresh.snails().filter(snail => not fresh.is_home(snail))
  in_view = waiting.filter(snail => is_in_view(shape, fresh.head(snail), viewpoint))
  (in_view + waiting).first() else 0
}

fn load_trails() {
  @board = @progress.restore(@number, @puzzle.solution)
  @before_move = none
  @history.clear()
  wrap_again()
}

// A move isn't saved until it ends, so the save is compared with the board that it began on.
fn follow_other_tab() {
  last_saved = @before_move else @board
  if @progress.restore(@number, @puzzle.solution).trails != last_saved.trails { load_trails() }
}

// A tab that was frozen may have missed a save. If that changed this parcel, the newer trails
// replace the move that's under way, which was made on stale ones.
fn catch_up() { @saved.read_again() }

fn save_trails(brings_help: Bool) {
  (played, trails) = (@number, @board)
  @saved.change(it => it.record(played, trails, brings_help: brings_help))
}

pub fn choose(snail: Int) {
  @chosen = snail
  @news = none
}

// This is part of a move, which goes on until `end_move`.
pub fn lead_to(square: Square) {
  begin_move()
  from = @head
  refusal = leading.lead(edit @board, @chosen, square)
  @news = if @board.is_home(@chosen) { :arrived } else { refusal.map(why => News.refused(why)) }
  if @head == from { return }
  if @board.is_home(@chosen) { sound.arrival() } else { sound.step(@board.trails[@chosen].size) }
}

// This is part of a move too. It reaches any square of the chosen snail's trail, however far.
pub fn back_up_to(square: Square) {
  begin_move()
  if leading.back_up(edit @board, @chosen, square) { @news = none }
}

fn begin_move() {
  if @before_move is none { @before_move = @board }
}

pub fn end_move(brings_help: Bool = false) {
  catch_up()
  before = @before_move.take() else return
  if before.trails == @board.trails { return }
  @history.record(Position { board: before, is_helped: @is_helped })
  save_trails(brings_help)
  unwrap()
}

pub fn unwrap() {
  @is_unwrapped = @board.is_solved()
  if @is_unwrapped { sound.fanfare() }
}

pub fn wrap_again() {
  @is_unwrapped = false
  @news = none
}

pub fn undo_move() {
  catch_up()
  var position = Position { board: @board, is_helped: @is_helped }
  if not @history.undo(edit position) { return }
  @board = position.board
  @news = none
  save_trails(position.is_helped)
}

pub fn take_hint() {
  @chosen = hint.snail_to_help(@board, @puzzle.solution, @chosen) else return
  begin_move()
  hint.help(edit @board, @puzzle.solution, @chosen)
  @news = :helped(:hint)
  end_move(brings_help: true)
}

pub fn take_nudge() {
  @chosen = hint.snail_to_help(@board, @puzzle.solution, @chosen) else return
  begin_move()
  hint.nudge(edit @board, @puzzle.solution, @chosen)
  @news = :helped(:nudge)
  end_move(brings_help: true)
}

// It catches up before the move begins, since another tab may have made a better delivery.
pub fn put_back() {
  catch_up()
  if @board.is_solved() { return }
  best = @best_delivery else return
  begin_move()
  @board = best.board
  @news = none
  end_move(brings_help: best.is_helped)
}

// This is a move even on bare paper, where all that it clears is the help.
pub fn start_over() {
  @news = none
  begin_move()
  catch_up()
  before = @before_move.take() else return
  @history.record(Position { board: before, is_helped: @is_helped })
  @board = @board.cleared()
  (played, cleared) = (@number, @board)
  @saved.change(it => it.start_over(played, cleared))
}
