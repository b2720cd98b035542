// What the report says under TO SHOOT and BEYOND RESCUE.
import server/scenarios { write_file }
import ../main { with_tool }
import ./helpers { section, shoot, shoot_autumn }

test "the missing sets are ranked by the hours that they'd rescue" with scenarios {
  with_tool(() => {
    shoot_autumn()
    shoot(3, "M33/2026-10-22/Light_SII_600s_-10C")
    expect section("astro", "TO SHOOT") == """
          set                  rescues  and with another set
      1.  darks, 600s at -10C   3.00 h  0.50 h more
      2.  flats, OIII           1.00 h
      3.  flats, SII            0.00 h  0.50 h more
      """
  })
}

test "with no darks or flats yet, the set that serves the most hours comes first" with scenarios {
  with_tool(() => {
    shoot(1, "M31/2026-10-03/Ha_3600s_-10C")
    shoot(2, "M31/2026-10-03/OIII_3600s_-10C")
    shoot(8, "M33/2026-10-03/OIII_1800s_-10C")
    expect section("astro", "TO SHOOT") == """
          set                   rescues  and with another set
      1.  flats, OIII            0.00 h  6.00 h more
      2.  darks, 1800s at -10C   0.00 h  4.00 h more
      3.  darks, 3600s at -10C   0.00 h  3.00 h more
      4.  flats, Ha              0.00 h  1.00 h more
      """
  })
}

test "one set of darks is asked for where one would do" with scenarios {
  with_tool(() => {
    shoot(10, "flats/2026-10-03")
    shoot(2, "M31/2026-10-03/3600s_-9.8C")
    shoot(1, "M31/2026-10-03/3600s_-11C")
    expect section("astro", "TO SHOOT").lines()[1..] == ["1.  darks, 3600s at -10C   3.00 h"]
    expect section("astro --degrees 0", "TO SHOOT").lines()[1..]
      == ["1.  darks, 3600s at -9.8C   2.00 h", "2.  darks, 3600s at -11C    1.00 h"]
  })
}

test "an uncooled camera's hours are each promised by one set of darks" with scenarios {
  with_tool(() => {
    for (count, degrees) in [(1, 8), (3, 10), (3, 12), (3, 14), (2, 16)] {
      shoot(count, "M31/2026-10-20/Light_360s_{degrees}C")
    }

    expect section("astro", "TO SHOOT") == """
          set                 rescues  and with another set
      1.  flats, no filter     0.00 h  1.20 h more
      2.  darks, 360s at 12C   0.00 h  0.90 h more
      3.  darks, 360s at 16C   0.00 h  0.20 h more
      4.  darks, 360s at 8C    0.00 h  0.10 h more
      """

    shoot(10, "M31/2026-10-20/flats/")
    expect section("astro", "TO SHOOT") == """
          set                 rescues  and with another set
      1.  darks, 360s at 12C   0.90 h
      2.  darks, 360s at 16C   0.20 h
      3.  darks, 360s at 8C    0.10 h
      """
    expect section("astro", "NIGHTS") == """
      2026-10-20 M31, no filter, 12 x 360s at 8C to 16C: 1.20 h, not usable
        darks: missing
        flats: 10 from 2026-10-20, in astro/M31/2026-10-20/flats
      """
  })
}

test "the best darks may be those of a light that's itself beyond rescue" with scenarios {
  with_tool(() => {
    shoot(1, "M31/2026-10-03/3600s_-10C")
    for light in ["3600s_-8C", "3600s_-12C", "5400s_0C"] { shoot(1, "M31/2026-10-20/{light}") }
    shoot(10, "flats/2026-10-20")
    write_file("astro/equipment.log", "2026-10-12")
    expect section("astro", "TO SHOOT").lines()[1..]
      == ["1.  darks, 3600s at -10C   2.00 h", "2.  darks, 5400s at 0C     1.50 h"]
  })
}

test "no set is asked for if it would rescue nothing" with scenarios {
  with_tool(() => {
    shoot(1, "M31/2026-10-03/3600s_-10C")
    expect section(each("astro --flat-days 30", "astro --dark-days 30"), "TO SHOOT") == "Nothing."
    write_file("astro/equipment.log", "2026-10-12")
    expect section("astro", "TO SHOOT") == "Nothing."
  })
}

// The simulated clock says 2027-03-01 09:00.
test "flats are asked for until the minute of a planned change" with scenarios {
  with_tool(() => {
    shoot(1, "M31/2026-10-03/3600s_-10C")
    write_file("astro/equipment.log", "2027-03-01 09:30")
    expect section("astro", "TO SHOOT").contains("flats, no filter")
    write_file("astro/equipment.log", "2027-03-01 08:30")
    expect section("astro", "TO SHOOT") == "Nothing."
  })
}

test "hours that no new set can rescue are shown with the reason" with scenarios {
  with_tool(() => {
    shoot(4, "M31/2026-10-03/Ha_3600s_-10C")
    shoot(3, "M31/2026-10-12/Ha_3600s_-10C")
    shoot(2, "M31/2026-10-20/OIII_3600s_-10C")
    shoot(1, "M31/2026-10-20/Ha_3600s_-10C")
    shoot(10, "M31/2026-10-20/flats/Ha")
    write_file("astro/equipment.log", "2026-10-12 21:30 turned the camera")
    expect section("astro --flat-days 30 --dark-days 30", "BEYOND RESCUE") == """
      4.00 h  flats, Ha: the equipment changed on 2026-10-12 21:30 (turned the camera)
      3.00 h  flats, Ha: the lights may be from either side of 2026-10-12 21:30 (turned the camera)
      2.00 h  flats, OIII: tonight is beyond --flat-days
      1.00 h  darks, 3600s: tonight is beyond --dark-days
      """
  })
}
