import ../rules/samples { letter }

test "woven trails cover each open square once, and never run alongside themselves" {
  parcel = letter().parcel
  var rng = random.new(each(0..20))
  trails = weave(parcel, 5, edit rng) else panic("five trails fit easily")
  squares = trails.flat_map(trail => trail)
  expect trails.size == 5 and squares.size == 37 and Set.of(squares).size == 37
  for trail in trails {
    expect trail.size >= 4
    for i, square in trail {
      for j, other in trail {
        expect parcel.exits(square).has(other) == ((i - j).abs() == 1)
      }
    }
  }
}

test "weaving gives up on more trails than there's room for" {
  var rng = random.new(1)
  expect weave(letter().parcel, 10, edit rng) is none
}
