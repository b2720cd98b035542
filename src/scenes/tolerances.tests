// The options that say which sets suit.
import server/scenarios { run_command }
import ../main { with_tool }
import ./helpers { report_with_pairs, section, shoot, shoot_an_hour, shoot_autumn }

test "each option sets its own tolerance" with scenarios {
  with_tool(() => {
    shoot(1, "flats/2026-10-03")
    darks = "--min-darks 1 --exposure-percent 2 --degrees 3 --dark-days 4"
    expect run_command("astro {darks} --min-flats 5 --flat-days 6").stdout.lines()[2..4] == [
      "A set of darks is 1 or more, within 2% of the exposure, within 3C, within 4 days.",
      "A set of flats is 5 or more, of the same filter and equipment, within 6 days.",
    ]
  })
}

test "each tolerance changes what's usable" with scenarios {
  (options, line) = each(
    ("--degrees 0.99", "M31     0.00 h"),
    ("--exposure-percent 50", "M33     3.00 h"),
    ("--dark-days 32", "M31     2.00 h"),
    ("--flat-days 16", "M31     2.00 h"),
    ("--min-darks 11", "M31     0.00 h"),
    ("--min-flats 11", "M31     0.00 h"),
  )

  with_tool(() => {
    shoot_autumn()
    expect section("astro {options}", "TARGETS").contains(line)
  })
}

test "--degrees takes a fraction, and includes its limit" with scenarios {
  with_tool(() => {
    shoot(2, "darks/300s_-10C/")
    shoot(2, "M31/2026-10-03/flats/Ha")
    shoot(12, "M31/2026-10-03/Light_Ha_300s_-10.5C")
    shoot(12, "M31/2026-10-04/Light_Ha_300s_-9C")
    expect report_with_pairs("astro --degrees 0.5") == """
      Found 24 lights, 2 darks and 2 flats.
      No change to the equipment is logged.
      A set of darks is 2 or more, of the same exposure, within 0.5C, of any date.
      A set of flats is 2 or more, of the same filter and equipment, of any date.

      TARGETS
      target  usable    shot  usable by filter
      M31     1.00 h  2.00 h  Ha 1.00 h

      TO SHOOT
          set                 rescues  and with another set
      1.  darks, 300s at -9C   1.00 h

      NIGHTS
      2026-10-03 M31, Ha, 12 x 300s at -10.5C: 1.00 h, usable
        darks: 2 x 300s at -10C with no date, in astro/darks/300s_-10C
        flats: 2 from 2026-10-03, in astro/M31/2026-10-03/flats
      2026-10-04 M31, Ha, 12 x 300s at -9C: 1.00 h, not usable
        darks: missing
        flats: 2 from 2026-10-03, in astro/M31/2026-10-03/flats

      """
  })
}

test "--exposure-percent is of the light's exposure, and includes its limit" with scenarios {
  with_tool(() => {
    shoot(2, "darks/330s_-10C/")
    shoot(2, "darks/133s_-10C/")
    shoot(2, "M31/2026-10-03/flats/Ha")
    shoot(12, "M31/2026-10-03/Light_Ha_300s_-10C")
    shoot(15, "M31/2026-10-04/Light_Ha_120s_-10C")
    expect report_with_pairs("astro --exposure-percent 10") == """
      Found 27 lights, 4 darks and 2 flats.
      No change to the equipment is logged.
      A set of darks is 2 or more, within 10% of the exposure, within 2C, of any date.
      A set of flats is 2 or more, of the same filter and equipment, of any date.

      TARGETS
      target  usable    shot  usable by filter
      M31     1.00 h  1.50 h  Ha 1.00 h

      TO SHOOT
          set                  rescues  and with another set
      1.  darks, 120s at -10C   0.50 h

      NIGHTS
      2026-10-03 M31, Ha, 12 x 300s at -10C: 1.00 h, usable
        darks: 2 x 330s at -10C with no date, in astro/darks/330s_-10C
        flats: 2 from 2026-10-03, in astro/M31/2026-10-03/flats
      2026-10-04 M31, Ha, 15 x 120s at -10C: 0.50 h, not usable
        darks: missing
        flats: 2 from 2026-10-03, in astro/M31/2026-10-03/flats

      """
  })
}

test "--flat-days includes its limit, and old lights past it are beyond rescue" with scenarios {
  with_tool(() => {
    shoot_an_hour(night: "2026-10-05")
    shoot(12, "M31/2026-10-06/Light_Ha_300s_-10C")
    expect report_with_pairs("astro --flat-days 2") == """
      Found 24 lights, 2 darks and 2 flats.
      No change to the equipment is logged.
      A set of darks is 2 or more, of the same exposure, within 2C, of any date.
      A set of flats is 2 or more, of the same filter and equipment, within 2 days.

      TARGETS
      target  usable    shot  usable by filter
      M31     1.00 h  2.00 h  Ha 1.00 h

      TO SHOOT
      Nothing.

      BEYOND RESCUE
      1.00 h  flats, Ha: tonight is beyond --flat-days

      NIGHTS
      2026-10-05 M31, Ha, 12 x 300s at -10C: 1.00 h, usable
        darks: 2 x 300s at -10C with no date, in astro/darks/300s_-10C
        flats: 2 from 2026-10-03, in astro/M31/2026-10-03/flats
      2026-10-06 M31, Ha, 12 x 300s at -10C: 1.00 h, not usable
        darks: 2 x 300s at -10C with no date, in astro/darks/300s_-10C
        flats: missing

      """
  })
}

test "a tolerance that makes no sense is refused" with scenarios {
  with_tool(() => {
    shoot_autumn()
    option = each("--degrees=-1", "--exposure-percent 101", "--flat-days=-1", "--min-darks 0")
    expect run_command("astro {option}").exit_code == 2
  })
}

test "darks shot across noon make one set, if each is recent enough" with scenarios {
  with_tool(() => {
    shoot(6, "M31/2026-10-03/Light_Ha_300s_-10C")
    shoot(10, "M31/2026-10-03/flats/Ha")
    for step in 0..12 {
      shoot(1, "darks/Dark_300s_-10C_20261001-{11 + step / 6}{step % 6}000")
    }

    expect section("astro", "TO SHOOT") == "Nothing."
    expect section(each("astro", "astro --dark-days 3"), "NIGHTS") == """
      2026-10-03 M31, Ha, 6 x 300s at -10C: 0.50 h, usable
        darks: 12 x 300s at -10C from 2026-10-01, in astro/darks
        flats: 10 from 2026-10-03, in astro/M31/2026-10-03/flats
      """

    expect section("astro --dark-days 2", "NIGHTS").lines()[1]
      == "  darks: too few, only 6 x 300s at -10C from 2026-10-01, in astro/darks"
    expect section("astro --dark-days 2", "BEYOND RESCUE")
      == "0.50 h  darks, 300s: tonight is beyond --dark-days"
  })
}
