// Words the survey for a person to read.
import printf
import ./collection { Collection, SetAside }
import ./equipment { Change }
import ./facts { Reading }
import ./identify { Statement }

// A file's name may hold a line break or a terminal's escape.
fn safe(text: Str) -> Text { printf.replace_control_chars(text) }

fn section(title: Str, body: Str) -> Text {
  if body == "" { "" } else { "\n{title}\n{body}" }
}

pub fn summary(collection: Collection) -> Text {
  lights = collection.lights.size.with_noun("light", "lights")
  darks = collection.darks.size.with_noun("dark", "darks")
  flats = collection.flats.size.with_noun("flat", "flats")
  var text = "Found {lights}, {darks} and {flats}."
  if collection.set_aside.size > 0 {
    text.add(" Set aside {collection.set_aside.size.with_noun("file", "files")}.")
  }

  if collection.left_out > 0 {
    files = collection.left_out.with_noun("file", "files")
    text.add(" Left out {files} (bias, flat dark, processed or rejected).")
  }

  text + "\n"
}

pub fn equipment_summary(changes: [Change]) -> Text {
  latest = changes.last() else return "No change to the equipment is logged.\n"
  count = changes.size.with_noun("change", "changes")
  "The equipment has {count} logged, most recently on {change_text(latest)}.\n"
}

fn change_text(change: Change) -> Text {
  if change.note == "" { "{change.logged}" } else { "{change.logged} ({safe(change.note)})" }
}

pub fn set_aside(files: [SetAside]) -> Text {
  section("SET ASIDE", files.sorted_by(file => file.path[..]).map(set_aside_lines).join(""))
}

fn set_aside_lines(file: SetAside) -> Text {
  path = safe(file.path)
  match file.problem {
    :contradiction(topic, a, b) =>
      "{path}: two readings of the {topic.name}\n{reading_line(a, file)}{reading_line(b, file)}"
    :ambiguous(topic, statement) =>
      "{path}: more than one {topic.name}\n{reading_line(statement, file)}"
    :impossible(text) => "{path}: {safe(text)} isn't a possible date or exposure\n"
    :unstated(:kind) => "{path}: nothing says whether it's a light, a dark or a flat\n"
    :unstated(topic) => "{path}: no {topic.name} in its name or its folders\n"
  }
}

fn reading_line(statement: Statement, file: SetAside) -> Text {
  label = "its {statement.source.name} says".pad_end(15)
  place = if statement.path == file.path { "" } else { " (as {statement.path})" }
  safe("  {label}  {reading_text(statement.reading)}{place}") + "\n"
}

fn reading_text(reading: Reading) -> Text {
  reading.filter(fact => fact is not :title(_)).map(fact => "{fact}").join(", ")
}

pub fn unreadable(messages: [Text]) -> Text {
  section("COULD NOT BE READ", messages.map(message => safe(message) + "\n").join(""))
}
