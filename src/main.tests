// These tests run the real main on a simulated machine. Those in scenes/ do too, a file to a topic.
import server/scenarios { CommandResult, run_command, start_command, write_file }
import ./scenes/helpers { section, shoot, shoot_autumn, symlink }

pub fn with_tool(scene: fn()) { scenarios.run(main, autostart: false, scene) }

test "the frames are counted by kind" with scenarios {
  with_tool(() => {
    shoot(3, "M31/2026-10-03/Light_300s_-10C")
    shoot(2, "darks/300s_-10C")
    shoot(1, "flats/2026-10-03/Ha")
    shoot(1, "bias/1ms")
    expect run_command("astro").stdout.lines()[0]
      == "Found 3 lights, 2 darks and 1 flat. "
        + "Left out 1 file (bias, flat dark, processed or rejected)."
  })
}

test "there's no survey without a folder" with scenarios {
  with_tool(() => {
    expect run_command("x")
      == CommandResult { exit_code: 2, stderr: "darks: x: no such file or folder\n" }
    expect run_command("").exit_code == 2
    expect run_command("--help").stdout.contains("usage")
  })
}

test "a survey that missed a folder says so, and exits with 1" with scenarios {
  with_tool(() => {
    shoot(1, "flats/2026-10-03")
    symlink("astro/usb", "unplugged")
    result = run_command("astro")
    expect result.exit_code == 1
    expect result.stdout.lines()[1]
      == "This survey is incomplete: see COULD NOT BE READ, at the end."
    expect result.stdout.ends_with("\nCOULD NOT BE READ\nastro/usb: the link leads nowhere\n")
  })
}

test "a reader that goes away ends the tool with 141" with scenarios {
  with_tool(() => {
    shoot(1, "flats/2026-10-03")
    process = start_command("astro")
    process.close_output()
    expect process.wait_for_exit(1m) == 141
  })
}

test "usable hours are totaled for each target" with scenarios {
  with_tool(() => {
    shoot_autumn()
    expect section("astro", "TARGETS") == """
      target  usable    shot  usable by filter
      M31     2.50 h  3.50 h  Ha 2.50 h, OIII 0.00 h
      M33     0.00 h  3.00 h  Ha 0.00 h
      """
  })
}

test "the target with the most usable hours comes first" with scenarios {
  with_tool(() => {
    shoot_autumn()
    expect section("astro --exposure-percent 50", "TARGETS").lines()[1].starts_with("M33")
  })
}

test "each option sets its own tolerance" with scenarios {
  with_tool(() => {
    shoot(1, "flats/2026-10-03")
    darks = "--min-darks 1 --exposure-percent 2 --degrees 3 --dark-days 4"
    expect run_command("astro {darks} --min-flats 5 --flat-days 6").stdout.lines()[2..4] == [
      "A set of darks is 1 or more, within 2% of the exposure, within 3C, within 4 days.",
      "A set of flats is 5 or more, of the same filter and equipment, within 6 days.",
    ]
  })
}

test "each tolerance changes what's usable" with scenarios {
  (options, line) = each(
    ("--degrees 0.99", "M31     0.00 h"),
    ("--exposure-percent 50", "M33     3.00 h"),
    ("--dark-days 32", "M31     2.00 h"),
    ("--flat-days 16", "M31     2.00 h"),
    ("--min-darks 11", "M31     0.00 h"),
    ("--min-flats 11", "M31     0.00 h"),
  )

  with_tool(() => {
    shoot_autumn()
    expect section("astro {options}", "TARGETS").contains(line)
  })
}

test "a tolerance that makes no sense is refused" with scenarios {
  with_tool(() => {
    shoot_autumn()
    option = each("--degrees=-1", "--exposure-percent 101", "--flat-days=-1", "--min-darks 0")
    expect run_command("astro {option}").exit_code == 2
  })
}

test "each night shows the sets that were chosen, and where they are" with scenarios {
  with_tool(() => {
    shoot(5, "M31/2026-10-03/Light_Ha_300s_-10.1C_20261003-230000")
    shoot(7, "M31/2026-10-03/Light_Ha_300s_-9.8C_20261004-010000")
    shoot(6, "M31/2026-10-03/flats/Ha")
    shoot(6, "library/Flat_Ha_20261004-070000")
    shoot(10, "library/darks/300s_-10C")
    shoot(3, "M31/2026-09-20/Light_60s_0C")
    shoot(2, "M31/2026-09-20/Dark_60s_1C")
    shoot(1, "M31/2026-09-20/Flat")
    shoot(1, "M33/2026-10-12/Light_Ha_60s_-10C")
    write_file("astro/equipment.log", "2026-10-12")
    expect section("astro", "NIGHTS") == """
      2026-09-20 M31, no filter, 3 x 60s at 0C: 0.05 h, not usable
        darks: too few, only 2 x 60s at 1C from 2026-09-20, in astro/M31/2026-09-20
        flats: too few, only 1 from 2026-09-20, in astro/M31/2026-09-20
      2026-10-03 M31, Ha, 12 x 300s at -10.1C to -9.8C: 1.00 h, usable
        darks: 10 x 300s at -10C with no date, in astro/library/darks
        flats: 12 from 2026-10-03, in astro/library and astro/M31/2026-10-03/flats
      2026-10-12 M33, Ha, 1 x 60s at -10C: 0.02 h, not usable
        darks: missing
        flats: none, as the equipment changed around then
      """
  })
}

test "a night's lights share an entry only if they share a target and sets" with scenarios {
  with_tool(() => {
    for light in ["M31_60s_-10C", "M31_60s_0C", "M33_60s_0C"] { shoot(1, "2026-10-03/{light}") }
    shoot(1, "library/Dark_60s_-10C")
    symlink("astro/1.fits", "library/Dark_60s_-10C_0001.fits")
    expect section("astro --min-darks 1", "NIGHTS") == """
      2026-10-03 M31, no filter, 1 x 60s at -10C: 0.02 h, not usable
        darks: 1 x 60s at -10C with no date, in astro/library
        flats: missing
      2026-10-03 M31, no filter, 1 x 60s at 0C: 0.02 h, not usable
        darks: missing
        flats: missing
      2026-10-03 M33, no filter, 1 x 60s at 0C: 0.02 h, not usable
        darks: missing
        flats: missing
      """
  })
}

test "the missing sets are ranked by the hours that they'd rescue" with scenarios {
  with_tool(() => {
    shoot_autumn()
    shoot(3, "M33/2026-10-22/Light_SII_600s_-10C")
    expect section("astro", "TO SHOOT") == """
          set                  rescues  and with another set
      1.  darks, 600s at -10C   3.00 h  0.50 h more
      2.  flats, OIII           1.00 h
      3.  flats, SII            0.00 h  0.50 h more
      """
  })
}

test "with no darks or flats yet, the set that serves the most hours comes first" with scenarios {
  with_tool(() => {
    shoot(1, "M31/2026-10-03/Ha_3600s_-10C")
    shoot(2, "M31/2026-10-03/OIII_3600s_-10C")
    shoot(8, "M33/2026-10-03/OIII_1800s_-10C")
    expect section("astro", "TO SHOOT") == """
          set                   rescues  and with another set
      1.  flats, OIII            0.00 h  6.00 h more
      2.  darks, 1800s at -10C   0.00 h  4.00 h more
      3.  darks, 3600s at -10C   0.00 h  3.00 h more
      4.  flats, Ha              0.00 h  1.00 h more
      """
  })
}

test "one set of darks is asked for where one would do" with scenarios {
  with_tool(() => {
    shoot(10, "flats/2026-10-03")
    shoot(2, "M31/2026-10-03/3600s_-9.8C")
    shoot(1, "M31/2026-10-03/3600s_-11C")
    expect section("astro", "TO SHOOT").lines()[1..] == ["1.  darks, 3600s at -10C   3.00 h"]
    expect section("astro --degrees 0", "TO SHOOT").lines()[1..]
      == ["1.  darks, 3600s at -9.8C   2.00 h", "2.  darks, 3600s at -11C    1.00 h"]
  })
}

test "no set is asked for if it would rescue nothing" with scenarios {
  with_tool(() => {
    shoot(1, "M31/2026-10-03/3600s_-10C")
    expect section(each("astro --flat-days 30", "astro --dark-days 30"), "TO SHOOT") == "Nothing."
    write_file("astro/equipment.log", "2026-10-12")
    expect section("astro", "TO SHOOT") == "Nothing."
  })
}

// The simulated clock says 2027-03-01 09:00.
test "flats are asked for until the minute of a planned change" with scenarios {
  with_tool(() => {
    shoot(1, "M31/2026-10-03/3600s_-10C")
    write_file("astro/equipment.log", "2027-03-01 09:30")
    expect section("astro", "TO SHOOT").contains("flats, no filter")
    write_file("astro/equipment.log", "2027-03-01 08:30")
    expect section("astro", "TO SHOOT") == "Nothing."
  })
}

test "hours that no new set can rescue are shown with the reason" with scenarios {
  with_tool(() => {
    shoot(4, "M31/2026-10-03/Ha_3600s_-10C")
    shoot(3, "M31/2026-10-12/Ha_3600s_-10C")
    shoot(2, "M31/2026-10-20/OIII_3600s_-10C")
    shoot(1, "M31/2026-10-20/Ha_3600s_-10C")
    shoot(10, "M31/2026-10-20/flats/Ha")
    write_file("astro/equipment.log", "2026-10-12 21:30 turned the camera")
    expect section("astro --flat-days 30 --dark-days 30", "BEYOND RESCUE") == """
      4.00 h  flats, Ha: the equipment changed on 2026-10-12 21:30 (turned the camera)
      3.00 h  flats, Ha: the lights may be from either side of 2026-10-12 21:30 (turned the camera)
      2.00 h  flats, OIII: tonight is beyond --flat-days
      1.00 h  darks, 3600s: tonight is beyond --dark-days
      """
  })
}

test "the best darks may be those of a light that's itself beyond rescue" with scenarios {
  with_tool(() => {
    shoot(1, "M31/2026-10-03/3600s_-10C")
    for light in ["3600s_-8C", "3600s_-12C", "5400s_0C"] { shoot(1, "M31/2026-10-20/{light}") }
    shoot(10, "flats/2026-10-20")
    write_file("astro/equipment.log", "2026-10-12")
    expect section("astro", "TO SHOOT").lines()[1..]
      == ["1.  darks, 3600s at -10C   2.00 h", "2.  darks, 5400s at 0C     1.50 h"]
  })
}

test "an uncooled camera's hours are each promised by one set of darks" with scenarios {
  with_tool(() => {
    for (count, degrees) in [(1, 8), (3, 10), (3, 12), (3, 14), (2, 16)] {
      shoot(count, "M31/2026-10-20/Light_360s_{degrees}C")
    }

    expect section("astro", "TO SHOOT") == """
          set                 rescues  and with another set
      1.  flats, no filter     0.00 h  1.20 h more
      2.  darks, 360s at 12C   0.00 h  0.90 h more
      3.  darks, 360s at 16C   0.00 h  0.20 h more
      4.  darks, 360s at 8C    0.00 h  0.10 h more
      """

    shoot(10, "M31/2026-10-20/flats/")
    expect section("astro", "TO SHOOT") == """
          set                 rescues  and with another set
      1.  darks, 360s at 12C   0.90 h
      2.  darks, 360s at 16C   0.20 h
      3.  darks, 360s at 8C    0.10 h
      """
    expect section("astro", "NIGHTS") == """
      2026-10-20 M31, no filter, 12 x 360s at 8C to 16C: 1.20 h, not usable
        darks: missing
        flats: 10 from 2026-10-20, in astro/M31/2026-10-20/flats
      """
  })
}

test "darks shot across noon make one set, if each is recent enough" with scenarios {
  with_tool(() => {
    shoot(6, "M31/2026-10-03/Light_Ha_300s_-10C")
    shoot(10, "M31/2026-10-03/flats/Ha")
    for step in 0..12 {
      shoot(1, "darks/Dark_300s_-10C_20261001-{11 + step / 6}{step % 6}000")
    }

    expect section("astro", "TO SHOOT") == "Nothing."
    expect section(each("astro", "astro --dark-days 3"), "NIGHTS") == """
      2026-10-03 M31, Ha, 6 x 300s at -10C: 0.50 h, usable
        darks: 12 x 300s at -10C from 2026-10-01, in astro/darks
        flats: 10 from 2026-10-03, in astro/M31/2026-10-03/flats
      """

    expect section("astro --dark-days 2", "NIGHTS").lines()[1]
      == "  darks: too few, only 6 x 300s at -10C from 2026-10-01, in astro/darks"
    expect section("astro --dark-days 2", "BEYOND RESCUE")
      == "0.50 h  darks, 300s: tonight is beyond --dark-days"
  })
}

test "too few darks are only shown for the lights that they suit" with scenarios {
  with_tool(() => {
    shoot(6, "M31/2026-10-20/Light_Ha_300s_-10C")
    shoot(3, "M31/2026-10-20/Light_Ha_300s_0C")
    shoot(4, "darks/300s_-10C/")
    shoot(10, "M31/2026-10-20/flats/Ha")
    expect section("astro", "NIGHTS") == """
      2026-10-20 M31, Ha, 6 x 300s at -10C: 0.50 h, not usable
        darks: too few, only 4 x 300s at -10C with no date, in astro/darks/300s_-10C
        flats: 10 from 2026-10-20, in astro/M31/2026-10-20/flats
      2026-10-20 M31, Ha, 3 x 300s at 0C: 0.25 h, not usable
        darks: missing
        flats: 10 from 2026-10-20, in astro/M31/2026-10-20/flats
      """
  })
}

type Warmth = Int where 0 <= it <= 8
type Warmths = List<Warmth> where 1 <= it.size <= 5

// The line about darks that each light is shown with.
fn dark_lines(folders: Str) -> List<Text> {
  var lines = List<Text>()
  nights = section("{folders} --min-darks 3", "NIGHTS")
  for entry in nights.lines().chunks(3) {
    count = entry[0].words().filter_map(word => word.to_int())[0]
    lines.grow_by(count, entry[1])
  }

  lines
}

test "a light's line about darks doesn't depend on the other lights" (
  lights: Warmths,
  darks: Warmths,
) with scenarios {
  with_tool(() => {
    for number, degrees in lights { shoot(1, "{number}/M31_20261020_1s_{degrees}C") }
    for number, degrees in darks { shoot(1, "darks/1s_{degrees}C_{number}") }
    var alone = List<Text>()
    for number in 0..lights.size { alone += dark_lines("astro/darks astro/{number}") }
    expect dark_lines("astro").sorted() == alone.sorted()
    expect section("astro --min-darks 3", "NIGHTS").count("  darks:") == Set.of(alone).size
  })
}
