// Words the survey for a person to read.
import unicode
import ./collection { Collection, SetAside }
import ./equipment { Change }
import ./facts { Reading }
import ./identify { Statement }
import ./losses { Loss }
import ./matching { Tolerances }
import ./missing { Rescue }
import ./pairing { Microseconds, Pairing }
import ./wording { change_text, filter_text, hours, safe, section }

pub fn summary(collection: Collection, skipped: Int, is_complete: Bool) -> Text {
  lights = collection.lights.size.with_noun("light", "lights")
  darks = collection.darks.size.with_noun("dark", "darks")
  flats = collection.flats.size.with_noun("flat", "flats")
  var text = "Found {lights}, {darks} and {flats}."
  if collection.set_aside.size > 0 {
    text.add(" Set aside {collection.set_aside.size.with_noun("file", "files")}.")
  }

  if collection.left_out > 0 {
    files = collection.left_out.with_noun("file", "files")
    text.add(" Left out {files} (bias, flat dark, processed or rejected).")
  }

  if skipped > 0 {
    text.add(" Skipped {skipped.with_noun("folder", "folders")}.")
  }

  if not is_complete {
    text.add("\nThis survey is incomplete: see COULD NOT BE READ, at the end.")
  }

  text + "\n"
}

pub fn equipment_summary(changes: [Change]) -> Text {
  latest = changes.last() else return "No change to the equipment is logged.\n"
  count = changes.size.with_noun("change", "changes")
  "The equipment has {count} logged, most recently on {change_text(latest)}.\n"
}

pub fn tolerances_summary(tolerances: Tolerances) -> Text {
  percent = tolerances.exposure_percent
  exposure = if percent == 0 { "of the same exposure" } else { "within {percent}% of the exposure" }
  degrees = facts.degrees_text(tolerances.degrees)
  "A set of darks is {tolerances.min_darks} or more, {exposure}, within {degrees}, "
    + "{age_text(tolerances.dark_days)}.\n"
    + "A set of flats is {tolerances.min_flats} or more, of the same filter and equipment, "
    + "{age_text(tolerances.flat_days)}.\n"
}

fn age_text(limit: matching.Days?) -> Text {
  if limit is some(days) { "within {days.with_noun("day", "days")}" } else { "of any date" }
}

// The target with the most usable hours comes first.
pub fn targets(pairings: [Pairing]) -> Text {
  if pairings.is_empty() { return "" }
  groups = pairings.group_by(each => each.batch.target)
  names = groups.keys().sorted_by(name => (-pairing.total(groups[name]).usable, name[..]))

  var rows: List<List<Text>> = [["target", "usable", "shot", "usable by filter"]]
  for name in names {
    total = pairing.total(groups[name])
    rows.push([name, hours(total.usable), hours(total.shot), by_filter(groups[name])])
  }

  section("TARGETS", unicode.format_table(rows, [:left, :right, :right]))
}

fn by_filter(pairings: [Pairing]) -> Text {
  pairings
    .group_by(each => filter_text(each.batch.session.filter))
    .map((filter, group) => "{filter} {hours(pairing.total(group).usable)}")
    .sorted()
    .join(", ")
}

pub fn to_shoot(rescues: [Rescue]) -> Text {
  if rescues.is_empty() { return section("TO SHOOT", "Nothing.\n") }
  var rows: List<List<Text>> = [["", "set", "rescues", "and with another set"]]
  for index, rescue in rescues {
    set = match rescue.set {
      :darks(exposure, temperature, settings) =>
        "darks, {facts.exposure_text(exposure)} at {facts.degrees_text(temperature)}"
          + settings.suffix()
      :flats(filter, settings) => "flats, {filter_text(filter)}{settings.suffix()}"
    }

    var row: List<Text> = ["{index + 1}.", set, hours(rescue.alone)]
    if rescue.with_another > 0 { row.push("{hours(rescue.with_another)} more") }
    rows.push(row)
  }

  section("TO SHOOT", unicode.format_table(rows, [:right, :left, :right]))
}

pub fn beyond_rescue(lost: [(Loss, Microseconds)]) -> Text {
  rows = lost.map(((loss, time)) => {
    row: List<Text> = [hours(time), loss_text(loss)]
    row
  })

  section("BEYOND RESCUE", unicode.format_table(rows, [:right]))
}

fn loss_text(loss: Loss) -> Text {
  match loss {
    :in_doubt(filter, change) =>
      "flats, {filter_text(filter)}: the lights may be from either side of {change_text(change)}"
    :changed_since(filter, change) =>
      "flats, {filter_text(filter)}: the equipment changed on {change_text(change)}"
    :too_old_for_flats(filter) => "flats, {filter_text(filter)}: tonight is beyond --flat-days"
    :too_old_for_darks(exposure) =>
      "darks, {facts.exposure_text(exposure)}: tonight is beyond --dark-days"
  }
}

pub fn set_aside(files: [SetAside]) -> Text {
  section("SET ASIDE", files.sorted_by(file => file.path[..]).map(set_aside_lines).join(""))
}

fn set_aside_lines(file: SetAside) -> Text {
  path = safe(file.path)
  match file.problem {
    :contradiction(topic, a, b) =>
      "{path}: two readings of the {topic.name}\n{reading_line(a, file)}{reading_line(b, file)}"
    :ambiguous(topic, statement) =>
      "{path}: more than one {topic.name}\n{reading_line(statement, file)}"
    :impossible(text) => "{path}: {safe(text)} isn't a possible date or exposure\n"
    :unstated(:kind) => "{path}: nothing says whether it's a light, a dark or a flat\n"
    :unstated(topic) => "{path}: no {topic.name} in its name or its folders\n"
  }
}

fn reading_line(statement: Statement, file: SetAside) -> Text {
  label = "its {statement.source.name} says".pad_end(15)
  place = if statement.path == file.path { "" } else { " (as {statement.path})" }
  safe("  {label}  {reading_text(statement.reading)}{place}") + "\n"
}

fn reading_text(reading: Reading) -> Text {
  reading.filter(fact => fact is not :title(_)).map(fact => "{fact}").join(", ")
}

pub fn unreadable(messages: [Text]) -> Text {
  section("COULD NOT BE READ", messages.map(message => safe(message) + "\n").join(""))
}
