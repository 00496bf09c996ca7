import ../rules/samples { carton, doorstep, front, taped }

test "three loops go right round a carton, and each is slack in three places" (seed: u16) {
  var rng = random.new(seed)
  var parcel = Parcel { shape: taped([carton((0, 0, 0), (3, 2, 1))]) }
  expect tie_string(edit parcel, 3, edit rng)
  expect parcel.string.size == 14 + 12 + 10
  expect parcel.string.count((_, tension) => tension == :slack) == 9
}

test "string isn't tied over a nook, or along a brink" {
  expect rings(doorstep(), :front).is_empty()
  expect rings(doorstep(), :top).is_empty()
  expect rings(doorstep(), :right).map(ring => ring.squares[0].cube.x) == [1]
}

test "the address goes where no string crosses it" (seed: u16) {
  var rng = random.new(seed)
  var parcel = Parcel { shape: taped([carton((0, 0, 0), (2, 0, 0))]) }
  parcel.string[front(0, 0).edge(:right)] = :taut
  expect not write_address(edit parcel, 3, 1, edit rng)
  expect write_address(edit parcel, 2, 1, edit rng)
  expect parcel.address == [front(1, 0), front(2, 0)]
}
