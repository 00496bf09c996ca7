// Covers a parcel's open squares with trails. Each square starts as a trail of its own, and trails
// then take squares from each other until few enough are left.
//
// No trail may run alongside itself. That keeps the trails from coiling up to fill space, so they
// have to travel round the parcel, where they get in each other's way.
import random { Rng }
import ../rules/grid { Square }
import ../rules/parcel { Parcel }
import ./tangle { tangle }

const shortest_trail = 4
const moves_per_square = 100
const weaves_to_compare = 30

// Squares are numbered here, for speed. `owners` has each square's trail, and a trail that has lost
// all its squares stays in `trails`, empty, so that the others keep their numbers.
type Loom { exits: List<List<Int>>, owners: List<Int>, trails: List<List<Int>>, living: List<Int> }

// Weaves the parcel many times, and returns the most tangled result. That's none if no try got down
// to `trail_count` trails of a good length.
pub fn weave(parcel: Parcel, trail_count: Int, edit rng: Rng) -> List<List<Square>>? {
  squares = parcel.open_squares()
  empty = Loom(parcel, squares)
  var results = List<List<List<Int>>>()
  for _ in 0..weaves_to_compare {
    var loom = copy empty
    results.push(loom.run(trail_count, edit rng) else continue)
  }

  best = try results.max_by(trails => tangle(empty.exits, trails))
  best.map(trail => trail.map(number => squares[number]))
}

fn Loom.run(edit self, trail_count: Int, edit rng: Rng) -> List<List<Int>>? {
  for _ in 0..moves_per_square * @owners.size {
    @grow_a_trail(@living.size > trail_count, edit rng)
    if @is_finished(trail_count) { return @living.map(trail => @trails[trail]) }
  }

  none
}

fn Loom.new(parcel: Parcel, squares: [Square]) -> Loom {
  all: List<Int> = List.filled_by(squares.size, number => number)
  numbers = Map.of(all, number => (squares[number], number))
  Loom {
    exits: squares.map(square => parcel.exits(square).filter_map(exit => numbers.get(exit))),
    owners: all,
    trails: all.map(number => List.filled(1, number)),
    living: all,
  }
}

fn Loom.is_finished(self, trail_count: Int) -> Bool {
  @living.size == trail_count and @living.all(trail => @trails[trail].size >= shortest_trail)
}

// One end of a trail steps onto another trail, and takes it over from there to one of its ends.
fn Loom.grow_a_trail(edit self, may_take_all: Bool, edit rng: Rng) {
  taker = @short_trail(edit rng)
  if rng.chance(0.5) { @trails[taker].reverse() }
  end = @trails[taker].last() else panic("a living trail has a square")
  next = rng.choice(@exits[end]) else return
  giver = @owners[next]
  if giver == taker { return }

  if rng.chance(0.5) { @trails[giver].reverse() }
  kept = @trails[giver].find(next) else panic("a square is in its owner's trail")
  if kept == 0 and not may_take_all { return }
  taken: List<Int> = @trails[giver][kept..]
  if @touch_count(taken, taker) > 1 { return }

  for square in taken { @owners[square] = taker }
  @trails[taker].append(taken)
  @trails[giver].truncate(kept)
  if kept == 0 { @living.retain(trail => trail != giver) }
}

// The shorter of two trails that are picked at random, which evens out their lengths.
fn Loom.short_trail(self, edit rng: Rng) -> Int {
  one = @living[rng.below(@living.size)]
  other = @living[rng.below(@living.size)]
  if @trails[one].size <= @trails[other].size { one } else { other }
}

fn Loom.touch_count(self, squares: [Int], trail: Int) -> Int {
  squares.sum(square => @exits[square].count(exit => @owners[exit] == trail))
}
