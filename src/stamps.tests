fn scanned(text: Str) -> Text {
  found = scan(text, 0) else return "no date"
  stamp = found.stamp else return "impossible"
  "{stamp}|{text[found.end..]}"
}

fn stamp(text: Str) -> Stamp { scan(text, 0)?.stamp else panic("that's a date") }

test "a date is read in each usual form" {
  expect scanned(each("2026-10-03", "2026_10_03", "2026.10.03", "20261003")) == "2026-10-03|"
}

test "a time may follow the date" {
  date = each("2026-10-03", "20261003")
  clock = each("_22-15-30", "T22:15:30", "-221530", " 22:15", "_22h15m30s", "_22h15")
  expect scanned("{date}{clock}_Ha") == "2026-10-03 22:15|_Ha"
}

test "a frame's number, an exposure or a temperature isn't a time" {
  rest = each("_0001", "_25-00-00", "_10-10C", "_12_30s", "_1234567", "_123499")
  expect scanned("2026-10-03{rest}") == "2026-10-03|{rest}"
}

test "other numbers aren't dates" {
  expect scanned(each("00000001", "20261399", "202610031", "2026-10_03", "2026", "")) == "no date"
  expect scanned("2026-02-30") == "impossible"
}

test "a night runs from noon to noon" {
  expect night_text(stamp("2026-12-31 12:00").night()) == "2026-12-31"
  expect night_text(stamp("2027-01-01 11:59").night()) == "2026-12-31"
  expect night_text(stamp("2027-01-01").night()) == "2027-01-01"
}

test "the small hours agree with their night and with their calendar day" {
  late = stamp("2026-10-04 02:15")
  expect late.agrees_with(stamp(each("2026-10-03", "2026-10-04", "2026-10-04 02:15")))
  expect not late.agrees_with(stamp(each("2026-10-02", "2026-10-05", "2026-10-04 02:16")))
  expect not stamp("2026-10-04").agrees_with(stamp("2026-10-03"))
}

test "a date covers just the times that agree with it" (minute: MinuteOfDay) {
  date = stamp("2026-10-03")
  moment = Stamp { day: date.day + each(-1, 0, 1, 2), minute }
  span = date.shooting_span()
  expect (span.first <= moment.shooting_span().first <= span.last) == moment.agrees_with(date)
}

test "every time reads back, on either clock" (minute: MinuteOfDay, is_twelve_hour: Bool) {
  hour = if is_twelve_hour { (minute / 60 + 11) % 12 + 1 } else { minute / 60 }
  (gap, seconds) = each(("-", "-30"), (":", ""), ("", "30"), ("h", "m30s"))
  var clock = "{hour.zero_pad(2)}{gap}{(minute % 60).zero_pad(2)}{seconds}"
  if is_twelve_hour {
    half = if minute < 12 * 60 { "a" } else { "p" }
    clock += each("{half}m", "_{half}m", " {half}.m")
  }

  expect scanned("2026-10-03_{clock}_am5") == "{Stamp { ..stamp("2026-10-03"), minute }}|_am5"
}
