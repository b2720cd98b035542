// Dates and times as names and logs give them: by the owner's own clock, with no time zone.
import time
import ./characters { digit, digits, is_letter_at, is_one_of, is_word_byte, is_word_end, skip_gap }

const minutes_per_day = 24 * 60
const noon = 12 * 60

pub type MinuteOfDay = Int where 0 <= it < minutes_per_day

pub data Stamp { day: time.DayNumber, minute: MinuteOfDay? = none }

// The minutes in which something may have happened, counted from 1970. It includes both ends.
pub data Span { first: Int, last: Int } where first <= last

// Both spans, and the time between them.
pub fn Span.joined(self, other: Span) -> Span {
  Span { first: min(@first, other.first), last: max(@last, other.last) }
}

// The minute at which that hour of the day begins.
spec fn hour_of(day: Int, hour: Int) -> Int { (day * 24 + hour) * 60 }

// The span is just the stamp's minute, or else that many hours from the midnight of its date.
spec fn Stamp.is_spanned_by(self, span: Span, hours: Int) -> Bool {
  match @minute {
    some(minute) => span.first == hour_of(@day, 0) + minute and span.last == span.first
    none => span.first == hour_of(@day, 0) and span.last + 1 == hour_of(@day, hours)
  }
}

// A night runs from noon to noon, and has the day number of its evening.
pub type Night = Int where -719_529 <= it <= 2_932_896

pub fn Stamp.night(self) -> Night {
  claim match @minute {
    some(minute) => hour_of(result, 12) <= hour_of(@day, 0) + minute < hour_of(result + 1, 12)
    none => result == @day
  }

  if @minute is some(minute) and minute < noon { @day - 1 } else { @day }
}

// The stamp's minute, or its whole day if it has no time.
pub fn Stamp.calendar_span(self) -> Span {
  claim @is_spanned_by(result, 24)

  midnight = @day * minutes_per_day
  minute = @minute else return Span { first: midnight, last: midnight + minutes_per_day - 1 }
  Span { first: midnight + minute, last: midnight + minute }
}

// When a frame with this stamp may have been shot. A date alone may mean the calendar day or the
// night that began on it, so it covers both.
pub fn Stamp.shooting_span(self) -> Span {
  claim @is_spanned_by(result, 36)

  span = @calendar_span()
  if @minute is none { Span { ..span, last: span.last + noon } } else { span }
}

// A date alone agrees with any time on that calendar day or in that night.
pub spec fn may_be_same_time(a: Stamp, b: Stamp) -> Bool {
  match (a.minute, b.minute) {
    (some(minute), none) => a.day == b.day or (a.day == b.day + 1 and minute < 12 * 60)
    (none, some(minute)) => b.day == a.day or (b.day == a.day + 1 and minute < 12 * 60)
    else => a == b
  }
}

pub fn Stamp.agrees_with(self, other: Stamp) -> Bool {
  claim result == may_be_same_time(self, other)

  if @minute is not none and other.minute is not none { return self == other }
  @day == other.day or @night() == other.night()
}

pub fn night_text(night: Night) -> Text { time.Date.from_day_number(night).text() }

pub Stamp is Shown {
  fn text(self) -> Text {
    date = time.Date.from_day_number(@day)
    minute = @minute else return "{date}"
    "{date} {(minute / 60).zero_pad(2)}:{(minute % 60).zero_pad(2)}"
  }
}

// What `scan` found, and the position after it. `stamp` is none for a date such as 2026-02-30.
pub data Scanned { stamp: Stamp?, end: Int }

// Reads a date at `at`, and the time that follows it if there is one.
pub fn scan(text: [u8], at: Int) -> Scanned? {
  year = try digits(text, at, 4)
  if not (1900 <= year <= 2199) { return none }

  gap = if is_one_of(text, at + 4, "-_.") { 1 } else { 0 }
  if gap == 1 and text.get(at + 7) != text.get(at + 4) { return none }
  month = try digits(text, at + 4 + gap, 2)
  day = try digits(text, at + 6 + 2 * gap, 2)
  end = at + 8 + 2 * gap
  if digits(text, end, 1) is not none { return none }

  // Eight digits that aren't a date are just a number.
  date = time.Date.of(year, month, day)
    else return if gap == 1 { Scanned { stamp: none, end } } else { none }
  if is_one_of(text, end, "-_ Tt") and scan_time(text, end + 1) is some((minute, after)) {
    return Scanned { stamp: Stamp { day: date.day_number(), minute }, end: after }
  }

  Scanned { stamp: Stamp { day: date.day_number() }, end }
}

// Reads 22:15, 22-15-30, 22h15m30s, 221530 or 10-15_pm. Four digits alone are more likely a frame's
// number.
fn scan_time(text: [u8], at: Int) -> (MinuteOfDay, Int)? {
  gap = if is_one_of(text, at + 2, "-_.:h") { 1 } else { 0 }
  hour = try digits(text, at, 2)
  minute = try digits(text, at + 2 + gap, 2)
  if hour > 23 or minute > 59 { return none }

  var end = at + 4 + gap
  is_lettered = is_one_of(text, at + 2, "h")
  if is_lettered and is_one_of(text, end, "m") {
    end += if digits(text, end + 1, 2) is not none and is_one_of(text, end + 3, "s") {
      4
    } else {
      1
    }
  } else if gap == 0 {
    if (try digits(text, end, 2)) > 60 { return none }
    end += 2
  } else if text.get(end) == text.get(at + 2) and digits(text, end + 1, 2) is not none {
    if is_word_end(text, end + 3) or scan_half_day(text, end + 3) is not none { end += 3 }
  }

  if hour <= 12 and scan_half_day(text, skip_seconds(text, end)) is some((start, after)) {
    return (try MinuteOfDay.of(start + hour % 12 * 60 + minute), after)
  }

  if not is_word_end(text, end) and scan_half_day(text, end) is none { return none }
  (try MinuteOfDay.of(hour * 60 + minute), end)
}

// Passes over any seconds that are left, and their fraction, as in -15.123 or after 09h30m, 15.1s.
fn skip_seconds(text: [u8], at: Int) -> Int {
  if is_one_of(text, at - 1, "m") and digits(text, at, 2) is not none {
    end = skip_field(text, at + 2)
    return if is_one_of(text, end, "s") { end + 1 } else { end }
  }

  skip_field(text, skip_field(text, at))
}

fn skip_field(text: [u8], at: Int) -> Int {
  is_field = is_one_of(text, at, "-_.,:") and digits(text, at + 1, 1) is not none
  if is_field { text.skip(at + 1, digit) } else { at }
}

// Reads am, _pm or (p. m.), in lower case, and returns the minute at which that half of the day
// begins.
fn scan_half_day(text: [u8], at: Int) -> (MinuteOfDay, Int)? {
  first = skip_gap(text, at)
  last = if is_one_of(text, first + 1, ".") { skip_gap(text, first + 1) } else { first + 1 }
  if not (is_one_of(text, first, "ap") and is_one_of(text, last, "m")) { return none }

  // A frame's number may run into a PM, but AM5 is a mount.
  is_numbered = digits(text, last + 1, 1) is not none
  if is_letter_at(text, last + 1) or (is_numbered and text[first..=last] != "pm") { return none }

  // A closing mark outside ASCII would be taken for a word, so it goes with the time.
  gap_end = skip_gap(text, last + 1)
  end = if text[last + 1..gap_end].any(is_word_byte) { gap_end } else { last + 1 }
  (if is_one_of(text, first, "p") { noon } else { 0 }, end)
}
