// Reads a save from its text, and salvages what it can of a damaged one.
part of progress

pub fn Progress.from_json(text: Str) -> Progress? {
  json.try_decode<Progress>(text) else return salvage(text)
}

pub proof fn reads_back_from_json(progress: Progress) {
  claim Progress.from_json(json.encode(progress)) == progress
}

// Another version of the page may have saved a value that this one can't read. That costs just the
// postmark or the trail that it's in. If it said whether there was help, nobody knows now, so it
// counts as help.
fn salvage(text: Str) -> Progress? {
  saved = json.parse(text) catch _ { return none }
  var entries = Map<Int, Entry>()
  for pair in try saved.at("entries").as_list() {
    (number, entry) = (pair.item(0).as_int() else continue, pair.item(1))
    best = entry.at("best")
    unaided = entry.at("unaided").decode<Mark>() catch _ { Mark.waiting }
    entries[number] = Entry {
      mark: entry.at("mark").decode<Mark>() catch _ { unaided },
      unaided,
      trails: salvage_trails(entry.at("trails")) else [],
      is_helped: entry.at("is_helped").opt_bool() catch _ { true },
      best: salvage_trails(best.at("trails")).map(trails => SavedPosition {
        trails,
        is_helped: best.at("is_helped").as_bool() else true,
      }),
    }
  }

  Progress { current: saved.at("current").decode<ParcelNumber>() catch _ { 1 }, entries }
}

fn salvage_trails(saved: json.Node) -> List<SavedTrail>? {
  (try saved.as_list()).map(trail => trail.decode<SavedTrail>() catch _ { [] })
}
