// Skipping a folder never moves a light or a flat across a change.
import file_details
import io
import server/scenarios
import ../main { with_tool }
import ./helpers {
  heading, log_cleaning, one_cleaning, place, report_after_cleaning, report_with_pairs, section,
  shoot, whole_report,
}

// Hard links each file in one of astro's folders into another.
fn hard_link_all(home: Str, folder: Str) {
  for name in io.list_names(place("astro/{home}")) {
    file_details.make_hard_link(place("astro/{home}/{name}"), place("astro/{folder}/{name}"))
  }
}

test "skipping a flat's first night doesn't leave it with its borrower's date" with scenarios {
  with_tool(() => {
    log_cleaning()
    shoot(2, "darks/300s_-10C/")
    shoot(12, "M31/2026-10-20/Light_Ha_300s_-10C")
    old_flats = each("old/2026-10-03/flats", "old/2026-10-03/Ha/flats")
    shoot(12, "{old_flats}/Ha")
    hard_link_all(old_flats, "M31/2026-10-20/flats")

    found = "12 lights, 2 darks and 0 flats. Set aside 12 files. Skipped 1 folder."
    set_aside = section("astro", "SET ASIDE")
    expect set_aside.count("two readings of the date") == 12
    expect report_with_pairs("astro --skip old")
      == "{report_after_cleaning(found, "2026-10-20")}\nSET ASIDE\n{set_aside}\n"
  })
}

test "skipping a light's first night doesn't leave it with its borrower's date" with scenarios {
  with_tool(() => {
    log_cleaning()
    shoot(12, "darks/300s_-10C/")
    shoot(12, "M31/2026-10-20/flats/Ha")
    shoot(12, "old/2026-10-03/Light_Ha_300s_-10C")
    hard_link_all("old/2026-10-03", "M31/2026-10-20")
    set_aside = section("astro", "SET ASIDE")
    expect set_aside.count("two readings of the date") == 12
    found = "0 lights, 12 darks and 12 flats. Set aside 12 files. Skipped 1 folder."
    expect whole_report("astro --skip old") == """
      {heading(found, one_cleaning, fewest: 10)}

      TO SHOOT
      Nothing.

      SET ASIDE
      {set_aside}

      """
  })
}

test "a hard linked light has the date of its skipped folder" with scenarios {
  with_tool(() => {
    log_cleaning()
    shoot(12, "darks/300s_-10C/")
    shoot(12, "M31/2026-10-20/flats/Ha")
    shoot(12, "old/2026-10-03/Light_Ha_300s_-10C")
    hard_link_all("old/2026-10-03", "M31/best")
    expect whole_report("astro --skip old") == """
      {heading("12 lights, 12 darks and 12 flats. Skipped 1 folder.", one_cleaning, fewest: 10)}

      TARGETS
      target  usable    shot  usable by filter
      M31     0.00 h  1.00 h  Ha 0.00 h

      TO SHOOT
      Nothing.

      BEYOND RESCUE
      1.00 h  flats, Ha: the equipment changed on 2026-10-12 15:00 (cleaned)

      NIGHTS
      2026-10-03 M31, Ha, 12 x 300s at -10C: 1.00 h, not usable
        darks: 12 x 300s at -10C with no date, in astro/darks/300s_-10C
        flats: missing

      """
  })
}

test "a skipped copy doesn't dispute a light's date" with scenarios {
  with_tool(() => {
    log_cleaning()
    shoot(12, "darks/300s_-10C/")
    shoot(12, "old/2026-10-03/Light_Ha_300s_-10C")
    shoot(12, "M31/2026-10-20/Light_Ha_300s_-10C")
    shoot(12, "M31/2026-10-20/flats/Ha")
    expect whole_report("astro --skip old") == """
      {heading("12 lights, 12 darks and 12 flats. Skipped 1 folder.", one_cleaning, fewest: 10)}

      TARGETS
      target  usable    shot  usable by filter
      M31     1.00 h  1.00 h  Ha 1.00 h

      TO SHOOT
      Nothing.

      NIGHTS
      2026-10-20 M31, Ha, 12 x 300s at -10C: 1.00 h, usable
        darks: 12 x 300s at -10C with no date, in astro/darks/300s_-10C
        flats: 12 from 2026-10-20, in astro/M31/2026-10-20/flats

      """
  })
}

test "a skipped copy doesn't give a light a date" with scenarios {
  with_tool(() => {
    log_cleaning()
    shoot(12, "darks/300s_-10C/")
    for folder in ["old/2026-10-03", "M31/best"] { shoot(2, "{folder}/Light_Ha_300s_-10C") }
    found = "0 lights, 12 darks and 0 flats. Set aside 2 files. Skipped 1 folder."
    expect whole_report("astro --skip old") == """
      {heading(found, one_cleaning, fewest: 10)}

      TO SHOOT
      Nothing.

      SET ASIDE
      astro/M31/best/Light_Ha_300s_-10C_0001.fits: no date in its name or its folders
      astro/M31/best/Light_Ha_300s_-10C_0002.fits: no date in its name or its folders

      """
  })
}
