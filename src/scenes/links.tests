// What a symbolic link says of a frame, and that it never dates a flat.
import io
import system
import server/scenarios { run_command, write_file }
import ../main { with_tool }
import ./helpers {
  log_cleaning, place, report_after_cleaning, report_with_pairs, section, shoot, symlink,
}

test "a reading that comes from another path says which" with scenarios {
  with_tool(() => {
    shoot(1, "Ha/Flat_20261003")
    symlink("astro/OIII", "Ha")
    expect section("astro", "SET ASIDE") == """
      astro/Ha/Flat_20261003_0001.fits: two readings of the filter
        its folder says  Ha
        its folder says  OIII (as astro/OIII/Flat_20261003_0001.fits)
      """
  })
}

test "a surveyed folder's name is read even if it's a link" with scenarios {
  with_tool(() => {
    write_file("raw/Flat_OIII_20261003.fits", "")
    symlink(place("astro/Ha"), "../raw")
    expect section(each("astro", "astro/Ha"), "SET ASIDE") == """
      astro/Ha/Flat_OIII_20261003.fits: two readings of the filter
        its name says    flat, OIII, 2026-10-03
        its folder says  Ha
      """
  })
}

test "a stacking folder's link to a night says nothing of its frames" with scenarios {
  with_tool(() => {
    shoot(1, "M31/2026-10-03/Flat")
    symlink(place("astro/process/lights"), "../M31/2026-10-03")
    expect run_command("astro").stdout.lines()[0] == "Found 0 lights, 0 darks and 1 flat."
  })
}

test "undated flats don't cross a change by being lent to a later night" with scenarios {
  with_tool(() => {
    shoot(12, "M31/2026-10-20/Light_Ha_300s_-10C")
    shoot(10, "darks/300s_-10C/")
    shoot(10, "library/flats/Ha")
    log_cleaning()
    for name in each(io.list_names("astro/library/flats").map(file => "/{file}"), [""]) {
      symlink(place("astro/M31/2026-10-20/flats{name}"), place("astro/library/flats{name}"))
    }

    expect run_command("astro").stdout.lines()[0]
      == "Found 12 lights, 10 darks and 0 flats. Set aside 10 files."
    expect section("astro", "SET ASIDE").count(": no date in its name or its folders") == 10
    expect section("astro", "TARGETS").lines()[1..] == ["M31     0.00 h  1.00 h  Ha 0.00 h"]
    expect section("astro", "TO SHOOT").lines()[1..] == ["1.  flats, Ha   1.00 h"]
  })
}

test "naming one more folder doesn't carry a borrowed flat across a change" with scenarios {
  with_tool(() => {
    shoot(10, "M31/2026-10-03/flats/Ha")
    shoot(1, "M31/2026-10-03/bias/1ms")
    shoot(1, "M31/2026-10-20/Light_Ha_3600s_-10C")
    symlink("astro/M31/2026-10-20/flats", "../2026-10-03/flats")
    write_file("diary", "2026-10-12")
    other = each("", "astro/M31/2026-10-03/flats", "astro/M31/2026-10-03/bias")
    expect section("--log diary astro/M31/2026-10-20 {other}", "NIGHTS").ends_with("flats: missing")
  })
}

test "lending undated darks neither splits their set nor makes them recent" with scenarios {
  with_tool(() => {
    shoot(1, "M31/2026-10-03/Light_60s_0C")
    shoot(10, "library/Dark_60s_0C")
    symlink("astro/M31/2026-10-03/dark.fits", "../../library/Dark_60s_0C_0001.fits")
    expect section("astro", "NIGHTS").contains("darks: 10 x 60s at 0C with no date")
    symlink("astro/M31/2026-10-03/darks", "../../library")
    expect section("astro --dark-days 1", "NIGHTS").contains("darks: missing")
  })
}

// Links each file in one folder into another, under a name that begins with `prefix`.
fn lend_renamed(home: Str, prefix: Str) {
  for number, name in io.list_names(system.any_path("astro/{home}")) {
    symlink(place("astro/{prefix}_{number}.fits"), place("astro/{home}/{name}"))
  }
}

test "a time in a link's name doesn't put a flat after the cleaning" with scenarios {
  with_tool(() => {
    log_cleaning()
    shoot(2, "darks/300s_-10C/")
    shoot(12, "M31/2026-10-12/Light_Ha_300s_-10C_2026-10-12_22-01")
    shoot(12, "library/2026-10-12/flats/Ha")
    expected = report_after_cleaning("12 lights, 2 darks and 12 flats.", "2026-10-12")
    expect report_with_pairs("astro") == expected
    lend_renamed("library/2026-10-12/flats", "M31/2026-10-12/flats/2026-10-12_22-00_Ha")
    expect report_with_pairs("astro") == expected
  })
}

test "a renamed link doesn't redate a flat that's in a dot folder" with scenarios {
  with_tool(() => {
    log_cleaning()
    shoot(2, "darks/300s_-10C/")
    shoot(12, "M31/2026-10-20/Light_Ha_300s_-10C")
    shoot(12, ".archive/2026-10-03/flats/Flat_Ha_2026-10-03")
    lend_renamed(".archive/2026-10-03/flats", "M31/2026-10-20/flats/Ha")
    expect report_with_pairs("astro")
      == report_after_cleaning("12 lights, 2 darks and 12 flats.", "2026-10-20")
  })
}
