// Dates a surveyed flat by its skipped paths too, which say nothing else of it.
import ./facts { Fact }
import ./frames { FileId }
import ./identify { Sighting }

// The paths to judge a flat by. `all` are those that it would have with nothing skipped.
pub fn paths(id: FileId, surveyed: [Sighting], all: [Sighting]) -> List<Sighting> {
  // A dispute over its date is shown with the whole of each reading.
  if identify.identify(id, all) is :set_aside(:contradiction(:date, _, _) | :ambiguous(:date, _)) {
    return all
  }

  skipped = all.filter(path => not path.is_link and not surveyed.has(path))
  dated = surveyed + skipped.map(path => dating_only(path))

  // The first real name with a date decides whether the flat has a time. Skipping changes which is
  // first, and a time could put the flat on one side of a change, so one with no time goes first.
  has_time = identify.identify(id, dated) is :flat(flat) and flat.taken.minute is not none
  if has_time { dated.sorted_by(path => not is_named_for_a_day(path)) } else { dated }
}

fn dating_only(path: Sighting) -> Sighting {
  Sighting { path: path.path, name: path.name.filter(is_kept), folder: path.folder.filter(is_kept) }
}

// No flat is paired by its target, but a path that's misfiled by one mustn't pass for a home.
fn is_kept(fact: Fact) -> Bool { fact.topic() is :date | :impossible | :processed | :target }

fn is_named_for_a_day(path: Sighting) -> Bool {
  facts.mentions(path.name, :date)
    and not path.name.any(fact => fact is :date(stamp) and stamp.minute is not none)
}
