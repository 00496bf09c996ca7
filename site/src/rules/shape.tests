import ./samples { carton, doorstep, square }

test "there's no paper where two cartons meet" {
  // The slab has 22 squares and the small carton 10, and each hides two of the other's.
  expect doorstep().squares().size == 28
  expect not doorstep().has_square(square(0, 0, 0, :top))
}

test "a snail goes straight on, over a brink, or up a wall" {
  from = square(1, 0, 1, :top)
  expect doorstep().across(from, :right) == square(2, 0, 1, :top)
  expect doorstep().across(from, :front) == square(1, 0, 1, :front)
  expect doorstep().across(from, :left) == square(0, 1, 1, :right)
}

test "squares that share only a corner, or only a cube, don't adjoin" {
  from = square(1, 0, 1, :top)
  expect doorstep().heading_to(from, square(2, 0, 0, :top)) is none
  expect doorstep().heading_to(from, square(2, 0, 1, :front)) is none
  expect doorstep().heading_to(from, square(1, 0, 1, :bottom)) is none
}

test "cartons that touch along an edge are pinched there" {
  shape = Shape { cartons: [carton((0, 0, 0), (0, 0, 0)), carton((1, 1, 0), (1, 1, 0))] }
  expect shape.is_pinched(square(0, 0, 0, :top), :right)
  expect not doorstep().is_pinched(square(1, 0, 1, :top), :left)
}
