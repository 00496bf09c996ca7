// How large and how busy each parcel is. Parcels are numbered, and come in rounds of twelve.
import ./stacking { Lengths }

pub const round_size = 12
pub const last_parcel = 120

pub type ParcelNumber = Int where 1 <= it <= last_parcel

pub data Recipe { cartons: List<Lengths>, snail_count: Size, loop_count: Size, label: (Int, Int) }

const small_label = (2, 1)
const large_label = (3, 2)

const first_round: List<Recipe> = [
  recipe([[3, 2, 3], [2, 2, 2]], 3, 0, small_label),
  recipe([[4, 2, 2], [3, 2, 2]], 4, 0, small_label),
  recipe([[4, 2, 3], [2, 2, 2]], 4, 1, small_label),
  recipe([[3, 3, 3], [3, 2, 2]], 5, 1, small_label),
  recipe([[4, 3, 2], [2, 2, 2], [2, 2, 2]], 5, 1, small_label),
  recipe([[4, 3, 3], [3, 2, 2]], 5, 2, small_label),
  recipe([[4, 3, 3], [3, 2, 2], [2, 2, 2]], 6, 1, large_label),
  recipe([[4, 3, 3], [3, 3, 2], [2, 2, 2]], 6, 2, small_label),
  recipe([[5, 3, 3], [3, 2, 2], [2, 2, 2]], 7, 2, large_label),
  recipe([[4, 4, 3], [3, 3, 2], [2, 2, 2]], 7, 2, large_label),
  recipe([[4, 4, 3], [3, 2, 2], [2, 2, 2], [2, 2, 2]], 8, 2, large_label),
  recipe([[5, 4, 3], [3, 3, 2], [3, 2, 2], [2, 2, 2]], 8, 3, large_label),
]

fn recipe(
  take cartons: List<Lengths>,
  snail_count: Size,
  loop_count: Size,
  label: (Int, Int),
) -> Recipe {
  Recipe { cartons, snail_count, loop_count, label }
}

// Later rounds leave out the gentle first half.
pub fn recipe_for(number: ParcelNumber) -> Recipe {
  place = (number - 1) % round_size
  first_round[if number <= round_size { place } else { (round_size + place) / 2 }]
}
