import file_details
import system { FakeDisk }
import ./fake_folders { Filing, Frame, folder_for, symlink, touch, verdicts, walked }

with Fs, Disk, FileInfo, FileControl = FakeDisk.new()

test "a frame outside the survey is read where it lives, but not above the survey" {
  touch("r/library/darks/300s/a.fits")
  symlink("r/astro/a.fits", "../library/darks/300s/a.fits")
  expect walked(["/here/r/astro"])
    == ["/here/r/astro/a.fits () = /here/r/library/darks/300s/a.fits (dark 300s)"]
}

test "a folder above any of the surveyed ones isn't taken for a filter" {
  touch("r/flats/a.fits")
  touch("other/notes")
  symlink("r/astro/a.fits", "../flats/a.fits")
  expect walked([each("/here/r/astro", "other"), "/here/r/astro"])
    == ["/here/r/astro/a.fits () = /here/r/flats/a.fits (flat)"]
}

test "a frame is read where its link leads, even if it has a hard link in the survey" {
  touch("OIII/a.fits")
  symlink("astro/a.fits", "../OIII/a.fits")
  file_details.make_hard_link("OIII/a.fits", "astro/b.fits")
  symlink("astro/c.fits", "b.fits")
  expect walked(["astro"])
    == ["astro/a.fits () = astro/b.fits () = astro/c.fits () = /here/OIII/a.fits (OIII)"]
}

test "a frame is read once at each real path that a link leads to" {
  touch("Ha/a.fits")
  file_details.make_hard_link("Ha/a.fits", folder_for("OIII/a.fits"))
  for number, home in ["Ha", "Ha", "OIII"] { symlink("astro/{number}.fits", "../{home}/a.fits") }
  expect walked(["astro"])[0]
    .ends_with("astro/2.fits () = /here/Ha/a.fits (Ha) = /here/OIII/a.fits (OIII)")
}

table Named  | folder: Str {
  everything | "r/astro"
  lender     | "r/astro/2026-10-03"
  rig        | "r/astro/2026-10-03/1"
  home       | "r/astro/2026-10-03/1/flats"
  below_home | "r/astro/2026-10-03/1/flats/old"
  beside     | "r/astro/2026-10-03/2"
  far        | "other"
}

test "a borrowed flat keeps its own date, whichever other folders are named" (others: List<Named>) {
  for named in Named.all { touch("{named.folder}/notes") }
  touch("r/astro/2026-10-03/1/flats/Flat_1.fits")
  (link, target) = each(("1.fits", "1/flats/Flat_1.fits"), ("flats", "1/flats"), ("old", ""))
  symlink("r/astro/2026-10-20/{link}", "../2026-10-03/{target}")
  (top, filter) = each(("/here/", "-"), ("", "R"))
  expect verdicts(others.map(named => "{top}{named.folder}") + ["{top}r/astro/2026-10-20"])
    == ["flat {filter} 2026-10-03"]
}

test "a frame that a symbolic link brings in from a skipped folder is read as before" (
  frame: Frame,
  home: Filing,
  borrower: Filing,
) {
  folder = "/here/astro/{home.outer.text}/cloudy/{home.inner.text}"
  touch("{folder}/{frame.stem}.fits")
  rest = each("", "/{frame.stem}.fits")
  symlink("astro/{borrower.folder()}/1{rest}", "{folder}{rest}")
  expect verdicts(["astro"], ["cloudy"]) == verdicts(["astro"])
}
