import ../making/puzzle { Puzzle }
import ./pose { Pose }

test "a trail leaves each square at the very point where it enters the next" {
  solution = Puzzle.numbered(12).solution
  for trail in solution.trails {
    bends = bends_of(solution.parcel.shape, trail)
    for i in 1..trail.size {
      left_at = Pose.of(trail[i - 1]).at(bends[i - 1].at(1.0))
      expect (Pose.of(trail[i]).at(bends[i].at(0.0)) - left_at).length() < 0.000001
    }
  }
}
