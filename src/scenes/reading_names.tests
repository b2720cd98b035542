// What names and folders say, and which files are set aside for it.
import server/scenarios { run_command, write_file }
import ../main { with_tool }
import ./helpers {
  heading, log_cleaning, one_cleaning, report_after_cleaning, report_of_an_hour, report_with_pairs,
  section, shoot, shoot_an_hour,
}

test "a file that's set aside is shown with both readings, or with what it lacks" with scenarios {
  with_tool(() => {
    shoot(1, "M31/2026-10-03/Ha/Light_OIII_300s_-10C")
    shoot(1, "M31/2026-10-03/Ha/line\nbreak_300s")
    expect section("astro", "SET ASIDE") == """
      astro/M31/2026-10-03/Ha/Light_OIII_300s_-10C_0001.fits: two readings of the filter
        its name says    light, OIII, 300s, -10C
        its folder says  M31, 2026-10-03, Ha
      astro/M31/2026-10-03/Ha/line\u{fffd}break_300s_0001.fits: no temperature in its name or its folders
      """
  })
}

test "a file with no kind, no temperature or an impossible date is set aside" with scenarios {
  with_tool(() => {
    shoot_an_hour()
    write_file("astro/M33/Light_Ha_300s_-10C_2026-02-30.fits", "")
    write_file("astro/M42/2026-10-03/Light_Ha_300s_01.fits", "")
    write_file("astro/300s_-10C_01.fits", "")
    write_file("astro/bias/01.fits", "")
    found = "12 lights, 2 darks and 2 flats. Set aside 3 files. "
      + "Left out 1 file (bias, flat dark, processed or rejected)."
    expect report_with_pairs("astro") == """
      {heading(found)}

      TARGETS
      target  usable    shot  usable by filter
      M31     1.00 h  1.00 h  Ha 1.00 h

      TO SHOOT
      Nothing.

      NIGHTS
      2026-10-03 M31, Ha, 12 x 300s at -10C: 1.00 h, usable
        darks: 2 x 300s at -10C with no date, in astro/darks/300s_-10C
        flats: 2 from 2026-10-03, in astro/M31/2026-10-03/flats

      SET ASIDE
      astro/300s_-10C_01.fits: nothing says whether it's a light, a dark or a flat
      astro/M33/Light_Ha_300s_-10C_2026-02-30.fits: 2026-02-30 isn't a possible date or exposure
      astro/M42/2026-10-03/Light_Ha_300s_01.fits: no temperature in its name or its folders

      """
  })
}

test "naming deep folders doesn't hide their filters" with scenarios {
  with_tool(() => {
    shoot(6, "M31/Ha/2026-10-20/Light_300s_-10C")
    shoot(10, "M31/Ha/2026-10-20/darks/300s_-10C")
    shoot(10, "flats/OIII/2026-10-20/Flat")
    shoot(1, "M31/Ha/2026-10-21/Light_300s_-10C")
    folders = "astro/M31/Ha/2026-10-20 astro/flats/OIII/2026-10-20"
    expect section(folders, "NIGHTS") == """
      2026-10-20 M31, Ha, 6 x 300s at -10C: 0.50 h, not usable
        darks: 10 x 300s at -10C from 2026-10-20, in astro/M31/Ha/2026-10-20/darks
        flats: missing
      """
    expect section(folders, "TO SHOOT").lines()[1..] == ["1.  flats, Ha   0.50 h"]
  })
}

test "the owner can name a filter" with scenarios {
  with_tool(() => {
    shoot(1, "2026-10-03/Ha/Flat_NBZ")
    expect section("astro", "SET ASIDE") == ""
    expect section("astro --filter NBZ", "SET ASIDE").contains("flat, NBZ")
  })
}

test "two filters that the owner names are kept apart" with scenarios {
  with_tool(() => {
    shoot(2, "darks/300s_-10C/")
    shoot(2, "M31/2026-10-03/flats/Methane")
    shoot(12, "M31/2026-10-03/Light_Methane_300s_-10C")
    shoot(12, "M31/2026-10-03/Light_Sodium_300s_-10C")
    expect report_with_pairs("astro --filter Methane --filter Sodium") == """
      {heading("24 lights, 2 darks and 2 flats.")}

      TARGETS
      target  usable    shot  usable by filter
      M31     1.00 h  2.00 h  Methane 1.00 h, Sodium 0.00 h

      TO SHOOT
          set            rescues  and with another set
      1.  flats, Sodium   1.00 h

      NIGHTS
      2026-10-03 M31, Methane, 12 x 300s at -10C: 1.00 h, usable
        darks: 2 x 300s at -10C with no date, in astro/darks/300s_-10C
        flats: 2 from 2026-10-03, in astro/M31/2026-10-03/flats
      2026-10-03 M31, Sodium, 12 x 300s at -10C: 1.00 h, not usable
        darks: 2 x 300s at -10C with no date, in astro/darks/300s_-10C
        flats: missing

      """
  })
}

test "the owner can name targets" with scenarios {
  with_tool(() => {
    shoot(3, "Maffei 1/2026-10-20/Light_L_360s_-10C")
    shoot(2, "2026-10-20/Light_maffei_2_L_360s_-10C")
    shoot(1, "Sextans-B/2026-10-20/Light_L_360s_-10C")
    shoot(1, "Maffei 1/2026-10-20/Light_Maffei_2_L_360s_-10C")
    shoot(10, "darks/360s_-10C/")
    shoot(10, "2026-10-20/flats/L")
    arguments = "astro --target 'Maffei 1' --target 'Maffei 2' --target 'Sextans B'"
    expect section(arguments, "TARGETS") == """
      target     usable    shot  usable by filter
      Maffei 1   0.30 h  0.30 h  L 0.30 h
      Maffei 2   0.20 h  0.20 h  L 0.20 h
      Sextans B  0.10 h  0.10 h  L 0.10 h
      """
    expect section(arguments, "SET ASIDE") == """
      astro/Maffei 1/2026-10-20/Light_Maffei_2_L_360s_-10C_0001.fits: two readings of the target
        its name says    light, Maffei 2, L, 360s, -10C
        its folder says  Maffei 1, 2026-10-20
      """
    expect run_command("astro --target '' --target L --target M31") == run_command("astro")
  })
}

table Neighbor | text: Str {
  nothing      | "raw"
  filter       | "H"
  catalog      | "M"
  number       | "12"
  hour         | "20261020_22"
}

// Each of these has a word that means something else, alone or with one of those neighbors.
table OddTarget | text: Str {
  alpha         | "Alpha Centauri"
  tucanae       | "47 Tuc"
  quasar        | "3C 273"
  sextans       | "Sextans B"
  tower         | "Dark Tower"
  group         | "M81 Group"
  minor         | "Min 2-9"
}

test "a named target is read as a catalog number would be in its place" (
  target: OddTarget,
  before: Neighbor,
  after: Neighbor,
) with scenarios {
  with_tool(() => {
    spelled = target.text.upper_ascii().replace(" ", each(" ", "-", "_", "."))
    for number, name in [spelled[..], "NGC891"] {
      shoot(1, "{number}/{before.text}_{name}_{after.text}/20261020/1s_0C")
      shoot(1, "{number}/20261020/1s_0C_{before.text}_{name}_{after.text}")
    }

    expect section("astro/0 --target '{target.text}'", "NIGHTS")
      == section("astro/1", "NIGHTS").replace("NGC 891", target.text)
  })
}

test "pictures from a dark sky park aren't darks" with scenarios {
  with_tool(() => {
    shoot(6, "Dark Sky Park/M33/2026-10-03/M33_Ha_300s_-10C")
    shoot(12, "M31/2026-10-20/M31_Ha_300s_-10C")
    shoot(2, "M31/2026-10-20/flats/Ha")
    expect report_with_pairs("astro") == """
      {heading("18 lights, 0 darks and 2 flats.")}

      TARGETS
      target  usable    shot  usable by filter
      M31     0.00 h  1.00 h  Ha 0.00 h
      M33     0.00 h  0.50 h  Ha 0.00 h

      TO SHOOT
          set                  rescues  and with another set
      1.  darks, 300s at -10C   1.50 h

      NIGHTS
      2026-10-03 M33, Ha, 6 x 300s at -10C: 0.50 h, not usable
        darks: missing
        flats: 2 from 2026-10-20, in astro/M31/2026-10-20/flats
      2026-10-20 M31, Ha, 12 x 300s at -10C: 1.00 h, not usable
        darks: missing
        flats: 2 from 2026-10-20, in astro/M31/2026-10-20/flats

      """
  })
}

test "lights under Dark Skies don't contradict it" with scenarios {
  with_tool(() => {
    shoot(2, "darks/300s_-10C/")
    shoot(12, "Dark Skies/M31/2026-10-03/Light_Ha_300s_-10C")
    shoot(2, "Dark Skies/M31/2026-10-03/flats/Ha")
    expect report_with_pairs("astro")
      == report_of_an_hour().replace("astro/M31", "astro/Dark Skies/M31")
  })
}

test "a dark site may be in a light's name, and may hold darks" with scenarios {
  with_tool(() => {
    shoot(2, "flats/2026-10-03/Ha")
    shoot(2, "dark_site/darks/300s_-10C/")
    shoot(12, "M31/2026-10-03/DARK-SITE_Ha_300s_-10C")
    expect report_with_pairs("astro")
      == report_of_an_hour()
        .replace("astro/darks", "astro/dark_site/darks")
        .replace("M31/2026-10-03/flats", "flats/2026-10-03")
  })
}

test "a light named for 9:30 PM is from after that afternoon's change" with scenarios {
  with_tool(() => {
    shoot(1, "M31/Light_3600s_-10C_2026-10-03_09-30-00_PM")
    shoot(10, "flats/2026-10-01")
    write_file("astro/equipment.log", "2026-10-03 15:00")
    expect section("astro", "NIGHTS") == """
      2026-10-03 M31, no filter, 1 x 3600s at -10C: 1.00 h, not usable
        darks: missing
        flats: missing
      """
  })
}

test "PM counts after a fraction of a second" with scenarios {
  with_tool(() => {
    log_cleaning()
    shoot(2, "darks/300s_-10C/")
    shoot(2, "flats/2026-10-03/Ha")
    shoot(12, "M31/Light_Ha_300s_-10C_2026-10-12_09-30-15.123_PM")
    expect report_with_pairs("astro")
      == report_after_cleaning("12 lights, 2 darks and 2 flats.", "2026-10-12")
  })
}

test "PM counts in brackets, and AM after a fraction" with scenarios {
  with_tool(() => {
    log_cleaning()
    shoot(2, "darks/300s_-10C/")
    shoot(2, "flats/2026-10-03/Ha")
    shoot(2, "flats/Ha_2026-10-12_06-10 (PM)")
    shoot(6, "M31/Light_Ha_300s_-10C_2026-10-12_09-30 (PM)")
    shoot(6, "M31/Light_Ha_300s_-10C_2026-10-13_12-30-15.123_AM")
    expect report_with_pairs("astro") == """
      {heading("12 lights, 2 darks and 4 flats.", one_cleaning)}

      TARGETS
      target  usable    shot  usable by filter
      M31     1.00 h  1.00 h  Ha 1.00 h

      TO SHOOT
      Nothing.

      NIGHTS
      2026-10-12 M31, Ha, 12 x 300s at -10C: 1.00 h, usable
        darks: 2 x 300s at -10C with no date, in astro/darks/300s_-10C
        flats: 2 from 2026-10-12, in astro/flats

      """
  })
}
