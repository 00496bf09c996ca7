// Judges how much thought a set of trails will need, by how badly a hasty player does on it. That
// player takes the snails one at a time, each by the shortest way that's left.
//
// Squares are numbers here, and `exits` has the squares that each one leads to.

// How many snails are cut off from their stamps, when each of them has had a turn at going first.
// A set that can be solved in haste scores nothing.
pub fn tangle(exits: [List<Int>], trails: [List<Int>]) -> Int {
  scores = List.filled_by(trails.size, first => {
    stranded_count(exits, trails[first..] + trails[..first])
  })

  if scores.has(0) { 0 } else { scores.sum() }
}

fn stranded_count(exits: [List<Int>], trails: [List<Int>]) -> Int {
  ends = trails.map(trail => (trail[0], trail[trail.size - 1]))
  var is_taken = List.filled(exits.size, false), stranded = 0
  for (start, stamp) in ends {
    is_taken[start] = true
    is_taken[stamp] = true
  }

  for (start, stamp) in ends {
    if shortest_way(exits, is_taken, start, stamp) is some(way) {
      for square in way { is_taken[square] = true }
    } else {
      stranded += 1
    }
  }

  stranded
}

fn shortest_way(exits: [List<Int>], is_taken: [Bool], start: Int, stamp: Int) -> List<Int>? {
  var ways = Deque<List<Int>>(), is_seen: List<Bool> = is_taken
  ways.push_back([start])
  while ways.pop_front() is some(way) {
    for exit in exits[way[way.size - 1]] {
      if exit == stamp { return way }
      if is_seen[exit] { continue }
      is_seen[exit] = true
      ways.push_back(way + [exit])
    }
  }

  none
}

test "snails are stranded when the shortest way for each is the other's only way" {
  // Square 0 is a crossroads between the other four.
  crossroads: List<List<Int>> = [[1, 2, 3, 4], [0], [0], [0], [0]]
  expect tangle(crossroads, [[1, 0, 2], [3, 0, 4]]) == 2

  // With a bypass from 3 to 4, haste works if the other snail goes first.
  bypassed: List<List<Int>> = [[1, 2, 3, 4], [0], [0], [0, 5], [0, 6], [3, 6], [5, 4]]
  expect tangle(bypassed, [[1, 0, 2], [3, 5, 6, 4]]) == 0
}
