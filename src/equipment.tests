import ./marks { Marks }

fn logged(text: Str) -> List<Text> {
  parse_log("log", text).map(change => "{change.logged}|{change.note}")
}

fn setup(log: Str, taken: Str) -> Setup? {
  stamp = stamps.scan(taken, 0)?.stamp else panic("that's a date")
  setup_during(parse_log("log", log), stamp.shooting_span())
}

test "a log has a date, an optional time and a note on each line" {
  end = each("\n", "\r\n", "\r")
  lines = ["\u{feff}# rig", "2026-10-12 21:30  turned the camera", "", "2026-09-01 10-12 mm spacer"]
  expect logged(lines.join(end))
    == ["2026-10-12 21:30|turned the camera", "2026-09-01|10-12 mm spacer"]
}

test "a line that might be misread fails the log" {
  line =
    each("cleaned it", "12/10/2026", "2026-02-30", "2026-10-12 25:00", "2026-10-12 09:30 PM, dust")
  expect logged("2026-01-01\r\n{line}") fails BadLine { number: 2, .. }
}

test "a time on a 12-hour clock is refused, however it's punctuated" {
  note = each("am", "P.M.", "(pm) dust", "pm-cleaned", "p. m. dust", "[a.m.]")
  expect logged("2026-10-12 09:30 {note}") fails BadLine { number: 1, .. }
  expect logged("2026-10-12 09:30 {each("AM5 mount", "amp glow", "a mirror")}").size == 1
}

test "a dash or a no-break space doesn't hide a PM" {
  expect logged("2026-10-12 09:30 {each("PM—cleaned", "PM\u{a0}cleaned")}") fails BadLine { .. }
}

test "no time is read if a PM follows it, whatever punctuation is around that" (
  before: Marks,
  after: Marks,
) {
  clock = each("09:30", "09:30 ", "09:30:15.123 ")
  line = "2026-10-12 {clock}{marks.spell(before)}PM{marks.spell(after)} cleaned"
  expect logged(line) fails BadLine { .. }
}

test "every change that's written is read back" (written: List<Stamp>) {
  changes = written.map(logged => Change { logged, note: "new #2 spacer" })
  text = changes.map(change => "{change.logged} {change.note}").join(each("\n", "\n\n # why\n\t"))
  expect parse_log("log", text) == changes
}

test "a change with a time splits a night" {
  log = "2026-10-12 23:00"
  expect setup(log, "2026-10-12 22:59") == setup(log, "2026-01-01")
  expect setup(log, "2026-10-12 23:01") == setup(log, "2026-10-13")
  expect setup(log, "2026-10-12 22:59") != setup(log, "2026-10-12 23:01")
  expect setup(log, each("2026-10-12 23:00", "2026-10-12")) is none
}

test "a change with no time leaves its whole day in doubt" {
  log = "2026-10-12"
  expect setup(log, each("2026-10-11", "2026-10-12 00:00", "2026-10-12 23:59")) is none
  expect setup(log, each("2026-10-11 23:59", "2026-10-13 00:00", "2026-10-13")) is not none
}

test "the log's order and its future don't matter" {
  expect setup("9999-12-31\n2026-10-01\n2026-09-01", "2026-10-05")
    == setup("2026-10-01", "2026-10-05")
}
