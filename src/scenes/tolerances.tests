// The options that say which sets suit.
import server/scenarios { run_command }
import ../main { with_tool }
import ./helpers { section, shoot, shoot_autumn }

test "each option sets its own tolerance" with scenarios {
  with_tool(() => {
    shoot(1, "flats/2026-10-03")
    darks = "--min-darks 1 --exposure-percent 2 --degrees 3 --dark-days 4"
    expect run_command("astro {darks} --min-flats 5 --flat-days 6").stdout.lines()[2..4] == [
      "A set of darks is 1 or more, within 2% of the exposure, within 3C, within 4 days.",
      "A set of flats is 5 or more, of the same filter and equipment, within 6 days.",
    ]
  })
}

test "each tolerance changes what's usable" with scenarios {
  (options, line) = each(
    ("--degrees 0.99", "M31     0.00 h"),
    ("--exposure-percent 50", "M33     3.00 h"),
    ("--dark-days 32", "M31     2.00 h"),
    ("--flat-days 16", "M31     2.00 h"),
    ("--min-darks 11", "M31     0.00 h"),
    ("--min-flats 11", "M31     0.00 h"),
  )

  with_tool(() => {
    shoot_autumn()
    expect section("astro {options}", "TARGETS").contains(line)
  })
}

test "a tolerance that makes no sense is refused" with scenarios {
  with_tool(() => {
    shoot_autumn()
    option = each("--degrees=-1", "--exposure-percent 101", "--flat-days=-1", "--min-darks 0")
    expect run_command("astro {option}").exit_code == 2
  })
}

test "darks shot across noon make one set, if each is recent enough" with scenarios {
  with_tool(() => {
    shoot(6, "M31/2026-10-03/Light_Ha_300s_-10C")
    shoot(10, "M31/2026-10-03/flats/Ha")
    for step in 0..12 {
      shoot(1, "darks/Dark_300s_-10C_20261001-{11 + step / 6}{step % 6}000")
    }

    expect section("astro", "TO SHOOT") == "Nothing."
    expect section(each("astro", "astro --dark-days 3"), "NIGHTS") == """
      2026-10-03 M31, Ha, 6 x 300s at -10C: 0.50 h, usable
        darks: 12 x 300s at -10C from 2026-10-01, in astro/darks
        flats: 10 from 2026-10-03, in astro/M31/2026-10-03/flats
      """

    expect section("astro --dark-days 2", "NIGHTS").lines()[1]
      == "  darks: too few, only 6 x 300s at -10C from 2026-10-01, in astro/darks"
    expect section("astro --dark-days 2", "BEYOND RESCUE")
      == "0.50 h  darks, 300s: tonight is beyond --dark-days"
  })
}
