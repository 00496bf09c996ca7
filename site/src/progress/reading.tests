import ../first_parcel { short_delivery }
import ../making/puzzle { Puzzle }

test "whichever value of a save is spoiled, all the others are kept" {
  var progress = Progress()
  for number in [1, 3] {
    progress.record(number, Puzzle.numbered(ParcelNumber(number)).solution)
  }

  progress.record(1, Puzzle.numbered(1).solution, brings_help: true)
  progress.turn_to(3)
  (text, junk) = (json.encode(progress), each("-1", "121", "1.5", "null", `"express"`, "[[]]"))
  for at in 0..text.size {
    word = [`"first_class"`, "true", "false"].first_where(one => text[at..].starts_with(one))
    if word is none and not text[at].is_digit() { continue }
    after = text[at + (word?.size else 1)..]
    found = Progress.from_json("{text[..at]}{junk}{after}") else Progress()

    // An entry is lost whole only if it's the parcel's number that's spoiled.
    is_number = after.starts_with(`,{`)
    expect lost_values(progress, found) <= if is_number { 2 + 4 } else { 1 }
    expect lost_best_trails(progress, found) <= if is_number { 4 } else { 1 }
    expect found.is_helped(1) or not found.entries.has(1)
    expect [1, 3].any(number => found.entries.get(number) == progress.entries.get(number))
  }
}

// This counts the current parcel, each postmark and each trail.
fn lost_values(was: Progress, now: Progress) -> Int {
  var lost = if now.current == was.current { 0 } else { 1 }
  for number, entry in was.entries {
    if now.mark(number) != entry.mark { lost += 1 }
    if now.unaided(number) != entry.unaided { lost += 1 }
    for snail, trail in entry.trails {
      if now.entries.get(number)?.trails.get(snail) != trail { lost += 1 }
    }
  }

  lost
}

fn lost_best_trails(was: Progress, now: Progress) -> Int {
  var lost = 0
  for number, entry in was.entries {
    for snail, trail in (entry.best else continue).trails {
      if now.entries.get(number)?.best?.trails.get(snail) != trail { lost += 1 }
    }
  }

  lost
}

test "a best delivery outlasts damage elsewhere, and is none if it no longer solves the parcel" {
  short = short_delivery()
  var progress = Progress()
  progress.record(1, short)
  progress.start_over(1, short.parcel)
  for (part, junk, is_helped) in [
    (`"delivered"`, `"express"`, some(false)),
    (`[2,2]],"is_helped":false`, `[2,2]],"is_helped":null`, some(true)),
    ("[2,2]]", "[2,4]]", none),
    ("[2,2]]", "[2]]", none),
  ] {
    found = Progress.from_json(json.encode(progress).replace(part, junk)) else panic("it's JSON")
    expect found.best_delivery(1, short.parcel)
      == is_helped.map(flag => Position { board: short, is_helped: flag })
  }
}
