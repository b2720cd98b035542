// What the tests of the whole tool share: making a collection, and reading or wording its report.
import file_details
import io
import system
import server/scenarios { run_command, write_file }

pub fn numbered(count: Int, prefix: Str) -> List<Text> {
  List.filled_by(count, index => "{prefix}_{(index + 1).zero_pad(4)}.fits")
}

// Makes `count` numbered frames in `top`, whose paths from there begin with `prefix`.
pub fn shoot(count: Int, prefix: Str, top: Str = "astro") {
  for path in numbered(count, prefix) { write_file("{top}/{path}", "") }
}

// An hour on M31, with a pair of darks, and a pair of flats from 2026-10-03.
pub fn shoot_an_hour(top: Str = "astro", night: Str = "2026-10-03", darks: Str = "darks") {
  shoot(12, "M31/{night}/Light_Ha_300s_-10C", top)
  shoot(2, "M31/2026-10-03/flats/Ha", top)
  shoot(2, "{darks}/300s_-10C/", top)
}

// Two targets over three nights. Only M31's Ha has both darks and flats.
pub fn shoot_autumn() {
  shoot(24, "M31/2026-10-03/Light_Ha_300s_-10C")
  shoot(12, "M31/2026-10-03/Light_OIII_300s_-10C")
  shoot(10, "M31/2026-10-03/flats/Ha")
  shoot(6, "M31/2026-10-20/Light_Ha_300s_-10C")
  shoot(18, "M33/2026-10-21/Light_Ha_600s_-10C")
  shoot(10, "library/darks/2026-09-01/300s_-11C")
}

pub fn log_cleaning(folder: Str = "astro") {
  write_file("{folder}/equipment.log", "2026-10-12 15:00 cleaned\n")
}

// Makes the folders for a path, and spells it in full, so that a link to it works from anywhere.
pub fn place(path: Str) -> Path {
  io.make_folders(system.any_path(path.cut_last('/').0))
  system.any_path(io.real_path(".") + "/" + path)
}

pub fn symlink(at: Path, target: Path) { file_details.make_symlink(target, at) }

pub fn whole_report(arguments: Str) -> Text {
  result = run_command(arguments)
  expect result.exit_code == 0 and result.stderr == ""
  result.stdout
}

// The whole report of a survey that needs only two frames for a set.
pub fn report_with_pairs(arguments: Str) -> Text {
  whole_report("{arguments} --min-darks 2 --min-flats 2")
}

// The lines under one of the report's titles.
pub fn section(arguments: Str, title: Str) -> Text {
  (_, some(rest)) = whole_report(arguments).cut_text("\n{title}\n") else return ""
  rest.cut_text("\n\n").0.trim_end()
}

pub const no_change = "No change to the equipment is logged."

pub const one_cleaning =
  "The equipment has 1 change logged, most recently on 2026-10-12 15:00 (cleaned)."

// The first four lines of a report, where a set takes `fewest` frames.
pub fn heading(found: Str, logged: Str = no_change, fewest: Int = 2) -> Text {
  """
    Found {found}
    {logged}
    A set of darks is {fewest} or more, of the same exposure, within 2C, of any date.
    A set of flats is {fewest} or more, of the same filter and equipment, of any date.
    """
}

// The report of what `shoot_an_hour` makes.
pub fn report_of_an_hour(first_line_end: Str = "", top: Str = "astro") -> Text {
  """
    {heading("12 lights, 2 darks and 2 flats.{first_line_end}")}

    TARGETS
    target  usable    shot  usable by filter
    M31     1.00 h  1.00 h  Ha 1.00 h

    TO SHOOT
    Nothing.

    NIGHTS
    2026-10-03 M31, Ha, 12 x 300s at -10C: 1.00 h, usable
      darks: 2 x 300s at -10C with no date, in {top}/darks/300s_-10C
      flats: 2 from 2026-10-03, in {top}/M31/2026-10-03/flats

    """
}

// The report of an hour on M31 that has darks, but no flats from after the cleaning.
pub fn report_after_cleaning(found: Str, night: Str) -> Text {
  """
    {heading(found, one_cleaning)}

    TARGETS
    target  usable    shot  usable by filter
    M31     0.00 h  1.00 h  Ha 0.00 h

    TO SHOOT
        set        rescues  and with another set
    1.  flats, Ha   1.00 h

    NIGHTS
    {night} M31, Ha, 12 x 300s at -10C: 1.00 h, not usable
      darks: 2 x 300s at -10C with no date, in astro/darks/300s_-10C
      flats: missing

    """
}
