// The part of the report that shows each night's lights, and the sets that were chosen for them.
import ./capture { Settings }
import ./collection { Sightings }
import ./facts { Temperature, degrees_text, exposure_text }
import ./frames { Dark, FileId, Flat }
import ./matching { Library, Tolerances }
import ./pairing { Pairing }
import ./stamps { night_text }
import ./wording { filter_text, hours, safe, section }

pub fn report(
  pairings: [Pairing],
  files: Map<FileId, Sightings>,
  library: Library,
  tolerances: Tolerances,
) -> Text {
  // Lights that differ only in temperature share an entry, if they were given the same sets, and
  // would be told the same of any darks that they lack.
  entries = pairings.group_by(each => {
    sets = (each.darks.map(dark => dark.id), each.flats.map(flat => flat.id))
    lack: Text? = if each.darks.is_empty() {
      darks_text(each, files, library, tolerances)
    } else {
      none
    }

    (each.batch.target, each.batch.session, each.batch.exposure, each.batch.settings, sets, lack)
  })

  var text = ""
  for key in entries.keys().sorted_by(key => order(entries[key][0])) {
    entry = entries[key]
    text.add(lights_line(entry))
    text.add("  darks: {darks_text(entry[0], files, library, tolerances)}\n")
    text.add("  flats: {flats_text(entry[0], files, library, tolerances)}\n")
  }

  section("NIGHTS", text)
}

fn order(first: Pairing) -> (Int, Text, Text, Int, Text) {
  batch = first.batch
  filter = filter_text(batch.session.filter)
  (batch.session.night, batch.target, filter, batch.exposure.units, batch.settings.suffix())
}

fn lights_line(entry: [Pairing]) -> Text {
  batch = entry[0].batch
  count = entry.sum(each => each.lights.size)
  temperatures = range_text(entry.map(each => each.batch.temperature))
  safe(
    "{night_text(batch.session.night)} {batch.target}, {filter_text(batch.session.filter)}, "
      + "{count} x {exposure_text(batch.exposure)} at {temperatures}{batch.settings.suffix()}: "
      + "{hours(pairing.total(entry).shot)}, {if entry[0].is_usable() { "" } else { "not " }}usable"
  ) + "\n"
}

fn range_text(temperatures: [Temperature]) -> Text {
  (some(low), some(high)) = (temperatures.min(), temperatures.max()) else panic("it has frames")
  if low == high { degrees_text(low) } else { "{degrees_text(low)} to {degrees_text(high)}" }
}

fn darks_text(
  lights: Pairing,
  files: Map<FileId, Sightings>,
  library: Library,
  tolerances: Tolerances,
) -> Text {
  need = lights.batch.dark_need()
  if not lights.darks.is_empty() { return dark_set_text(lights.darks, need.settings, files) }
  few = library.choose_darks(need, Tolerances { ..tolerances, min_darks: 1 })
  if few.is_empty() {
    "missing"
  } else {
    "too few, only {dark_set_text(few, need.settings, files)}"
  }
}

fn flats_text(
  first: Pairing,
  files: Map<FileId, Sightings>,
  library: Library,
  tolerances: Tolerances,
) -> Text {
  session = first.batch.session
  if not first.flats.is_empty() { return flat_set_text(first.flats, session.settings, files) }
  if session.setup is none { return "none, as the equipment changed around then" }
  few = library.choose_flats(session, Tolerances { ..tolerances, min_flats: 1 })
  if few.is_empty() {
    "missing"
  } else {
    "too few, only {flat_set_text(few, session.settings, files)}"
  }
}

fn dark_set_text(darks: [Dark], wanted: Settings, files: Map<FileId, Sightings>) -> Text {
  // A day's set has darks from both sides of noon, so its later night is named for that day.
  latest = darks.filter_map(dark => dark.night()).max()
  date = if latest is some(night) { "from {night_text(night)}" } else { "with no date" }
  temperatures = range_text(darks.map(dark => dark.temperature))
  folders = folders_text(darks.map(dark => dark.id), files)
  settings = darks[0].settings
  "{darks.size} x {exposure_text(darks[0].exposure)} at {temperatures}{safe(settings.suffix())} "
    + "{date}, in {folders}{unchecked_text(settings, wanted)}"
}

fn flat_set_text(flats: [Flat], wanted: Settings, files: Map<FileId, Sightings>) -> Text {
  folders = folders_text(flats.map(flat => flat.id), files)
  settings = flats[0].settings
  "{flats.size}{safe(settings.suffix())} from {night_text(flats[0].taken.night())}, "
    + "in {folders}{unchecked_text(settings, wanted)}"
}

fn unchecked_text(set: Settings, wanted: Settings) -> Text {
  names = set.unchecked(wanted).map(topic => topic.name)
  if names.is_empty() { "" } else { "; unchecked: {names.join(", ")}" }
}

// The folders where these frames really live.
fn folders_text(ids: [FileId], files: Map<FileId, Sightings>) -> Text {
  var folders = Set<Text>()
  for id in ids {
    home = files[id].first_where(sighting => sighting.is_home) else panic("a frame has a home")
    _ = folders.add(home.path.cut_last('/').0)
  }

  safe(folders.keys().join(" and "))
}
