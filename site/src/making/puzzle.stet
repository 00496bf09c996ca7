// Makes each parcel from its solution. The trails come first, and the snails and stamps are then
// put on their ends. The weaving isn't trusted, so its trails are walked by the player's own rules.
import random { Rng }
import ../rules/board { Board }
import ../rules/grid { Square }
import ../rules/leading
import ../rules/parcel { Parcel, Snail }
import ./recipes { ParcelNumber, Recipe }
import ./stacking
import ./weaving
import ./wrapping

// This seed was picked for its first parcel, on which every snail and all but one stamp can be seen
// without turning.
const series = 316

pub type Puzzle { pub readonly solution: Board }
  // Every snail reaches its stamp, and together they cover the paper.
  claim @solution.is_solved() and @solution.bare_count() == 0 and @solution.is_covered()

// The same number always gives the same parcel.
pub fn Puzzle.numbered(number: ParcelNumber) -> Puzzle {
  recipe = recipes.recipe_for(number)
  var rng = random.stream(series, number)
  loop {
    parcel = wrap(recipe, edit rng) else continue
    trails = weaving.weave(parcel, recipe.snail_count, edit rng) else continue
    if Puzzle.from_trails(parcel, trails.map(starting_in_view)) is some(puzzle) { return puzzle }
  }
}

// Returns none if the parcel that came out doesn't have all that the recipe asks for.
fn wrap(recipe: Recipe, edit rng: Rng) -> Parcel? {
  var parcel = Parcel { shape: stacking.stack(recipe.cartons, edit rng) }
  (width, height) = recipe.label
  is_wrapped = parcel.shape.cartons.size == recipe.cartons.size
    and wrapping.tie_string(edit parcel, recipe.loop_count, edit rng)
    and wrapping.write_address(edit parcel, width, height, edit rng)
  if is_wrapped { parcel } else { none }
}

// A parcel is first seen from the front, the top and the right, so its snails are best put there.
fn starting_in_view(trail: [Square]) -> List<Square> {
  if trail[0].side is :front | :top | :right { trail } else { trail.reversed() }
}

// Returns none unless the trails keep the rules and cover the paper.
fn Puzzle.from_trails(take parcel: Parcel, trails: [List<Square>]) -> Puzzle? {
  snails = trails.map(trail => Snail { start: trail[0], stamp: trail[trail.size - 1] })
  var solution = try Board.start(Parcel { ..parcel, snails })
  for snail, trail in trails {
    if leading.walk(edit solution, snail, trail[1..]) is not none { return none }
  }

  if solution.is_solved() and solution.bare_count() == 0 { Puzzle { solution } } else { none }
}
