// The log of changes to the equipment, which divides time into setups.
import time
import ./characters
import ./stamps { Span, Stamp }

pub data Change { logged: Stamp, note: Text }

// A stretch of time with no change in it, named by the last minute of the change that began it.
pub data Setup { since: Int? }

// The change may have been made between `a` and `b`, or during either of them.
pub spec fn may_separate(change: Change, a: Span, b: Span) -> Bool {
  span = change.logged.calendar_span()
  span.first <= max(a.last, b.last) and span.last >= min(a.first, b.first)
}

pub fn Change.overlaps(self, span: Span) -> Bool {
  made = @logged.calendar_span()
  made.first <= span.last and made.last >= span.first
}

// Returns none if a change may have been made during `span`. The log may be in any order.
pub fn setup_during(changes: [Change], span: Span) -> Setup? {
  claim (result is none) == changes.any(change => change.overlaps(span))
  claim if result is some(setup) { is_latest_change(setup.since, changes, span) }

  if changes.any(change => change.overlaps(span)) { return none }
  var since: Int? = none
  for change in changes {
    end = change.logged.calendar_span().last
    if end < span.first { since = max(since else end, end) }
  }

  Setup { since }
}

spec fn is_latest_change(since: Int?, changes: [Change], span: Span) -> Bool {
  match since {
    none => every change in changes { change.logged.calendar_span().last >= span.first }
    some(latest) => latest < span.first
      and changes.any(change => change.logged.calendar_span().last == latest)
      and every change in changes {
        not (latest < change.logged.calendar_span().last < span.first)
      }
  }
}

// Two frames have the same setup exactly when no change may separate them.
pub proof fn same_setup(changes: [Change], a: Span, b: Span) {
  claim (setup_during(changes, a) is not none
      and setup_during(changes, a) == setup_during(changes, b))
    == every change in changes { not may_separate(change, a, b) }
}

pub data BadLine { log: Text, number: Int }

pub BadLine is Shown {
  fn text(self) -> Text {
    "{@log}: line {@number} should begin like 2026-10-12 or 2026-10-12 21:30, on a 24-hour clock"
  }
}

// A line that can't be read fails the whole log, since flats might be matched across it.
pub fn parse_log(log: Str, text: Str) -> List<Change> {
  var changes = List<Change>()
  for index, line in text.trim_prefix("\u{feff}").replace("\r\n", "\n").split_in(line_ends).list() {
    if line.is_blank() or line.trim().starts_with("#") { continue }
    changes.push(parse_change(line) else fail BadLine { log, number: index + 1 })
  }

  changes
}

const line_ends = ascii_set("\r\n")

fn parse_change(line: Str) -> Change? {
  words = line.words().list()
  day = (try time.Date.parse(try words.first())).day_number()
  if not (words.get(1) is some(clock) and clock[0].is_digit() and clock.has(':')) {
    return Change { logged: Stamp { day }, note: words[1..].join(" ") }
  }

  moment = try time.TimeOfDay.parse(words[1])
  note = words[2..].join(" ")
  if begins_with_am_or_pm(note) { return none }
  Change { logged: Stamp { day, minute: moment.hour * 60 + moment.minute }, note }
}

fn begins_with_am_or_pm(note: Str) -> Bool {
  var spaced = ""
  for found in note.lower_ascii().chars {
    spaced.push_char(if characters.is_gap(found) { ' ' } else { found })
  }

  spaced.words().list() is ["am" | "pm", ..] | ["a" | "p", "m", ..]
}
