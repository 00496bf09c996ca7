// Finds the snails that can't reach their stamps, and a trail that's to blame.
import ./board { Board }
import ./grid { Square }

// Whether the snail is home, or some run of allowed steps takes it there.
pub spec fn can_get_home(board: Board, snail: Int) -> Bool {
  any way: List<Square> {
    board.can_walk(snail, way)
      and (way.last() else board.head(snail)) == board.parcel.snails[snail].stamp
  }
}

pub fn is_cut_off(board: Board, snail: Int) -> Bool {
  claim result == not can_get_home(board, snail)

  (head, stamp) = (board.head(snail), board.parcel.snails[snail].stamp)
  var reached = Set.of([head])
  var done = 0
  while done < reached.size {
    from = copy reached.key_at(done)
    if from == stamp { return false }
    for to in board.parcel.shape.neighbors(from) {
      if not reached.has(to) and can_step(board, snail, from, to) { reached.add(to) }
    }

    done += 1
  }

  true
}

// Whether the rules would allow this step, once the snail had come to `from`.
fn can_step(board: Board, snail: Int, from: Square, to: Square) -> Bool {
  board.trail_at(to) is none
    and board.parcel.is_open(to)
    and board.snails().all(other => other == snail or board.parcel.snails[other].stamp != to)
    and board.parcel.is_passable(from, [to])
}

pub fn cut_off_snails(board: Board) -> List<Int> {
  claim every snail in 0..board.trails.size { result.has(snail) == not can_get_home(board, snail) }

  board.snails().filter(snail => is_cut_off(board, snail))
}

// The snail whose trail would open a way for `stuck`, if it alone were rubbed out.
pub fn trail_in_the_way(board: Board, stuck: Int, chosen: Int) -> Int? {
  suspects = board.snails().sorted_by(snail => (snail != chosen, snail != stuck))
  suspects.first_where(snail => not is_cut_off(rubbed_out(copy board, snail), stuck))
}

fn rubbed_out(take board: Board, snail: Int) -> Board {
  board.shorten(snail, 1)
  board
}
