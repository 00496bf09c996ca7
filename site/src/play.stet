// The parcel that's being played, and the moves on it.
//
// A move is all that's done in one drag, or by one key or button. Each has the same three steps: it
// calls `begin_move`, changes the board, and calls `end_move`, which alone saves it. When the
// player may ask for one is for `commands.standing` to say.
import storage
import extra/undo
import ./making/puzzle { Puzzle }
import ./making/recipes { ParcelNumber }
import ./progress { Position, Progress }
import ./rules/board { Board, Refusal }
import ./rules/cut_off
import ./rules/grid { Square }
import ./rules/hint
import ./rules/leading
import ./scene/camera { Camera }
import ./scene/sight { is_in_view }
import ./sound

pub type Aid = nudge | hint

// What has just happened to the chosen snail. A step isn't said to be refused once the snail is
// home.
pub type News = refused(Refusal) | arrived | helped(Aid)

// A `lay` is any move that lays or shortens trails: a lead, a hint, a nudge or Put back.
type MoveKind = lay(brings_help: Bool) | undo(brings_help: Bool) | start_over

live saved = storage.slot(
  "progress",
  Progress(),
  from_text: Progress.from_json,
  on.outside_change: follow_other_tab(),
)

pub live progress = @saved.value

pub var number: ParcelNumber = @progress.current
var puzzle = Puzzle.numbered(@number)
pub var board = @progress.restore(@number, @puzzle.solution.parcel)

// The snail that's being led.
pub var chosen = first_to_lead(@board)

// This is none after an ordinary step.
pub var news: News? = none

// A parcel is unwrapped by the move that solves it, and can't be played until it's wrapped again.
pub var is_unwrapped = false

// The board that the move under way began on. It's none between moves.
var before_move: Board? = none
var history = undo.History<Position>.new(max_steps: 2000)

pub live head = @board.head(@chosen)
pub live home_count = @board.home_count()
pub live bare_count = @board.bare_count()
pub live cut_off_snails = cut_off.cut_off_snails(@board)
pub live can_hint = @board.trails != @puzzle.solution.trails
pub live can_undo = @history.can_undo()
pub live is_helped = @progress.is_helped(@number)
pub live can_start_over = @is_helped or @board.trails.any(trail => trail.size > 1)
pub live can_put_back = not @board.is_solved() and @best_delivery is not none
live best_delivery = @progress.best_delivery(@number, @puzzle.solution.parcel)

pub fn open(wanted: ParcelNumber) {
  @saved.change(it => it.turn_to(wanted))
  if wanted != @number {
    @number = wanted
    @puzzle = Puzzle.numbered(wanted)
    load_trails()
  }

  wrap_again()
  @chosen = first_to_lead(@board)
}

// The best snail to begin with is one that isn't home, and can be seen without turning the parcel.
fn first_to_lead(fresh: Board) -> Int {
  shape = fresh.parcel.shape
  viewpoint = Camera.facing(shape).toward_viewer()
  waiting = fresh.snails().filter(snail => not fresh.is_home(snail))
  in_view = waiting.filter(snail => is_in_view(shape, fresh.head(snail), viewpoint))
  (in_view + waiting).first() else 0
}

// This drops any move that's under way, and all that Undo could have taken back.
fn load_trails() {
  @board = @progress.restore(@number, @puzzle.solution.parcel)
  @before_move = none
  @history.clear()
  wrap_again()
}

// If another tab has changed this parcel's trails, they replace this one's. A move isn't saved
// until it ends, so the save is compared with the board that it began on.
fn follow_other_tab() {
  last_saved = @before_move else @board
  if @progress.restore(@number, @puzzle.solution.parcel).trails != last_saved.trails {
    load_trails()
  }
}

// A tab that was frozen may have missed a save. If so, this runs `follow_other_tab` at once.
fn catch_up() { @saved.read_again() }

pub fn choose(snail: Int) {
  @chosen = snail
  @news = none
}

pub fn unwrap() {
  @is_unwrapped = @board.is_solved()
  if @is_unwrapped { sound.fanfare() }
}

pub fn wrap_again() {
  @is_unwrapped = false
  @news = none
}

// A drag calls this at each step, and only the first call counts.
fn begin_move() {
  if @before_move is none { @before_move = @board }
}

fn end_move(kind: MoveKind) {
  catch_up()

  // There's nothing to save if no move began, or if another tab's trails have replaced it.
  before = @before_move.take() else return
  match kind {
    :lay(brings_help) => {
      if before.trails == @board.trails { return }
      remember_for_undo(before)
      save_trails(brings_help)
      unwrap()
    }
    :undo(brings_help) => save_trails(brings_help)

    // This is a move even on bare paper, where all that it clears is the help.
    :start_over => {
      remember_for_undo(before)
      save_fresh_start()
    }
  }
}

fn remember_for_undo(take before: Board) {
  @history.record(Position { board: before, is_helped: @is_helped })
}

fn save_trails(brings_help: Bool) {
  (played, trails) = (@number, @board)
  @saved.change(it => it.record(played, trails, brings_help: brings_help))
}

fn save_fresh_start() {
  (played, parcel) = (@number, @board.parcel)
  @saved.change(it => it.start_over(played, parcel))
}

// This and `back_up_to` are steps of one move, which goes on until `end_lead`.
pub fn lead_to(square: Square) {
  begin_move()
  from = @head
  refusal = leading.lead(edit @board, @chosen, square)
  @news = if @board.is_home(@chosen) { :arrived } else { refusal.map(why => News.refused(why)) }
  if @head == from { return }
  if @board.is_home(@chosen) { sound.arrival() } else { sound.step(@board.trails[@chosen].size) }
}

// This reaches any square of the chosen snail's trail, however far.
pub fn back_up_to(square: Square) {
  begin_move()
  if leading.back_up(edit @board, @chosen, square) { @news = none }
}

pub fn end_lead() { end_move(:lay(brings_help: false)) }

pub fn take_aid(aid: Aid) {
  @chosen = hint.snail_to_help(@board, @puzzle.solution, @chosen) else return
  begin_move()
  match aid {
    :hint => hint.help(edit @board, @puzzle.solution, @chosen)
    :nudge => hint.nudge(edit @board, @puzzle.solution, @chosen)
  }

  @news = :helped(aid)
  end_move(:lay(brings_help: true))
}

pub fn start_over() { move_to(@board.cleared(), :start_over) }

// Undo and Put back also catch up before they begin, since another tab's save changes what there is
// to bring back.
pub fn undo_move() {
  catch_up()
  var earlier = Position { board: @board, is_helped: @is_helped }
  if not @history.undo(edit earlier) { return }
  move_to(earlier.board, :undo(brings_help: earlier.is_helped))
}

pub fn put_back() {
  catch_up()
  if @can_put_back and @best_delivery is some(best) {
    move_to(best.board, :lay(brings_help: best.is_helped))
  }
}

// A move that replaces every trail at once.
fn move_to(take wanted: Board, kind: MoveKind) {
  begin_move()
  @board = wanted
  @news = none
  end_move(kind)
}
