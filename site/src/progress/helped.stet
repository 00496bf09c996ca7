// Whether a parcel has had a hint or a nudge since it was last started over.
part of progress

// Trails that were helped bring their help back with them, so neither Undo nor Put back can pass
// them off as unaided.
pub data Position { board: Board, is_helped: Bool }

// Nobody knows how the steps in an earlier save were found, so they count as helped.
pub fn Progress.is_helped(self, number: Int) -> Bool {
  entry = @entries.get(number) else return false
  entry.is_helped else entry.trails.any(trail => not trail.is_empty())
}

// A helped parcel never earns an unaided postmark.
spec fn earns_nothing_unaided_with_help(was: Progress, now: Progress) -> Bool {
  every number: Int {
    if was.is_helped(number) or now.is_helped(number) { now.unaided(number) == was.unaided(number) }
  }
}

spec fn keeps_help(was: Progress, now: Progress) -> Bool {
  every number: Int { now.is_helped(number) or not was.is_helped(number) }
}
