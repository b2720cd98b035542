// Dates a surveyed light or flat by its skipped paths too, which say nothing else of it.
import ./facts { Fact, Kind, Reading }
import ./frames { FileId }
import ./homes { Homes, demote_links }
import ./identify { Sighting, Verdict }
import ./places { Labeler }
import ./skipped_paths { SkippedPaths }
import ./stamps

// The paths to judge a frame by, given those that the walk found and the homes that they lead to.
pub fn paths(
  id: FileId,
  kind: Kind,
  walked: [Sighting],
  take homes: List<Sighting>,
  skipped: SkippedPaths,
  labeler: Labeler,
) -> List<Sighting> {
  listed = walked + skipped.listed
  all_homes = Homes.of(listed, labeler).read_as(kind, labeler)
  if kind is :flat { demote_links(edit homes, all_homes) }
  with_dates(id, kind, walked + homes, all: listed + skipped.reread + all_homes)
}

// `all` are the paths that the frame would have with nothing skipped.
fn with_dates(id: FileId, kind: Kind, surveyed: [Sighting], all: [Sighting]) -> List<Sighting> {
  // A dispute over its date is shown with the whole of each reading.
  if identify.identify(id, all) is :set_aside(:contradiction(:date, _, _) | :ambiguous(:date, _)) {
    return all
  }

  // A skipped home would excuse a light that's misfiled by its target.
  if kind is :light and not identify.is_rightly_filed(surveyed) { return surveyed }

  known = Set.of(surveyed)
  skipped = all.filter(path => not known.has(path))
  most_careful_order(id, kind, surveyed + skipped.map(path => dating_only(path, kind)), all)
}

fn dating_only(path: Sighting, kind: Kind) -> Sighting {
  Sighting {
    path: path.path,
    name: path.name.filter(fact => is_kept(fact, kind)),
    folder: path.folder.filter(fact => is_kept(fact, kind)),
    is_home: path.is_home,
    hints: path.hints.filter(fact => is_kept(fact, kind)),
  }
}

// No flat is paired by its target, but a path that's misfiled by one mustn't pass for a home.
fn is_kept(fact: Fact, kind: Kind) -> Bool {
  fact is :date(_) | :processed or is_mistyped_date(fact) or (fact is :target(_) and kind is :flat)
}

pub fn is_mistyped_date(fact: Fact) -> Bool {
  fact is :impossible(text) and stamps.scan(text, 0) is some(found) and found.stamp is none
}

// The first name with a date decides whether the frame has a time, and whether two times are found
// to disagree. Skipping changes which is first, so this tries each that could be.
fn most_careful_order(
  id: FileId,
  kind: Kind,
  take dated: List<Sighting>,
  all: [Sighting],
) -> List<Sighting> {
  named = all.filter(path => not path.is_processed() and facts.mentions(path.name, :date))
  if named.all(path => named_dates(path) == named_dates(named[0])) { return dated }

  // A link's name only decides for a light, and only if no real name does.
  links_decide = kind is :light and not named.any(path => path.is_home)
  var best = copy dated
  for _, alike in named.filter(path => links_decide or path.is_home).group_by(named_dates) {
    order = [Sighting { ..dating_only(alike[0], kind), goes_first: true }] + dated
    if certainty(identify.identify(id, order)) < certainty(identify.identify(id, best)) {
      best = order
    }
  }

  best
}

pub fn named_dates(path: Sighting) -> Reading { path.name.filter(fact => fact is :date(_)) }

// Whether the frame is used, and whether it has a time.
fn certainty(verdict: Verdict) -> (Bool, Bool) {
  match verdict {
    :light(light) => (true, light.taken.minute is not none)
    :flat(flat) => (true, flat.taken.minute is not none)
    else => (false, false)
  }
}
