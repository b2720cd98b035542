// Pieces of text that several parts of the report use.
import printf
import ./equipment { Change }
import ./frames { Filter }
import ./pairing { Microseconds }

// A file's name may hold a line break or a terminal's escape.
pub fn safe(text: Str) -> Text { printf.replace_control_chars(text) }

pub fn section(title: Str, body: Str) -> Text {
  if body == "" { "" } else { "\n{title}\n{body}" }
}

pub fn hours(time: Microseconds) -> Text {
  hundredths = (time + 18_000_000) / 36_000_000
  "{hundredths / 100}.{(hundredths % 100).zero_pad(2)} h"
}

pub fn filter_text(filter: Filter) -> Text { filter else "no filter" }

pub fn change_text(change: Change) -> Text {
  if change.note == "" { "{change.logged}" } else { "{change.logged} ({safe(change.note)})" }
}

expect hours(0) == "0.00 h"
expect hours(300_000_000) == "0.08 h"
expect hours(3_599_000_000) == "1.00 h"
