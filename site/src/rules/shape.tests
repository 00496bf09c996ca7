import ./samples { carton, doorstep, square }

test "there's no paper where two cartons meet" {
  // The slab has 22 squares and the small carton 10, and each hides two of the other's.
  expect doorstep().squares().size == 28
  expect not doorstep().has_square(square(0, 0, 0, :top))
}

test "a snail goes straight on, over a brink, or up a wall" {
  from = square(1, 0, 1, :top)
  expect doorstep().across(from, :right) == square(2, 0, 1, :top)
  expect doorstep().across(from, :front) == square(1, 0, 1, :front)
  expect doorstep().across(from, :left) == square(0, 1, 1, :right)
}

test "squares that share only a corner, or only a cube, don't adjoin" {
  from = square(1, 0, 1, :top)
  expect doorstep().heading_to(from, square(2, 0, 0, :top)) is none
  expect doorstep().heading_to(from, square(2, 0, 1, :front)) is none
  expect doorstep().heading_to(from, square(1, 0, 1, :bottom)) is none
}

test "cartons that touch along an edge make no shape, until a third fills the gap" {
  (lower, upper) = (carton((0, 0, 0), (0, 0, 0)), carton((1, 1, 0), (1, 1, 0)))
  expect Shape.of([lower, upper]) is none
  expect Shape.of([lower, upper, carton((1, 0, 0), (1, 0, 0))]) is not none
  expect Shape.of(doorstep().cartons) is not none
}

test "cartons that overlap make no shape" {
  slab = carton((0, 0, 0), (2, 0, 1))
  expect Shape.of([slab, each(slab, carton((2, 0, 1), (3, 1, 2)))]) is none
}
