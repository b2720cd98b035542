// What the report says under TARGETS and NIGHTS.
import server/scenarios { write_file }
import ../main { with_tool }
import ./helpers { section, shoot, shoot_autumn, symlink }

test "usable hours are totaled for each target" with scenarios {
  with_tool(() => {
    shoot_autumn()
    expect section("astro", "TARGETS") == """
      target  usable    shot  usable by filter
      M31     2.50 h  3.50 h  Ha 2.50 h, OIII 0.00 h
      M33     0.00 h  3.00 h  Ha 0.00 h
      """
  })
}

test "the target with the most usable hours comes first" with scenarios {
  with_tool(() => {
    shoot_autumn()
    expect section("astro --exposure-percent 50", "TARGETS").lines()[1].starts_with("M33")
  })
}

test "each night shows the sets that were chosen, and where they are" with scenarios {
  with_tool(() => {
    shoot(5, "M31/2026-10-03/Light_Ha_300s_-10.1C_20261003-230000")
    shoot(7, "M31/2026-10-03/Light_Ha_300s_-9.8C_20261004-010000")
    shoot(6, "M31/2026-10-03/flats/Ha")
    shoot(6, "library/Flat_Ha_20261004-070000")
    shoot(10, "library/darks/300s_-10C")
    shoot(3, "M31/2026-09-20/Light_60s_0C")
    shoot(2, "M31/2026-09-20/Dark_60s_1C")
    shoot(1, "M31/2026-09-20/Flat")
    shoot(1, "M33/2026-10-12/Light_Ha_60s_-10C")
    write_file("astro/equipment.log", "2026-10-12")
    expect section("astro", "NIGHTS") == """
      2026-09-20 M31, no filter, 3 x 60s at 0C: 0.05 h, not usable
        darks: too few, only 2 x 60s at 1C from 2026-09-20, in astro/M31/2026-09-20
        flats: too few, only 1 from 2026-09-20, in astro/M31/2026-09-20
      2026-10-03 M31, Ha, 12 x 300s at -10.1C to -9.8C: 1.00 h, usable
        darks: 10 x 300s at -10C with no date, in astro/library/darks
        flats: 12 from 2026-10-03, in astro/library and astro/M31/2026-10-03/flats
      2026-10-12 M33, Ha, 1 x 60s at -10C: 0.02 h, not usable
        darks: missing
        flats: none, as the equipment changed around then
      """
  })
}

test "a night's lights share an entry only if they share a target and sets" with scenarios {
  with_tool(() => {
    for light in ["M31_60s_-10C", "M31_60s_0C", "M33_60s_0C"] { shoot(1, "2026-10-03/{light}") }
    shoot(1, "library/Dark_60s_-10C")
    symlink("astro/1.fits", "library/Dark_60s_-10C_0001.fits")
    expect section("astro --min-darks 1", "NIGHTS") == """
      2026-10-03 M31, no filter, 1 x 60s at -10C: 0.02 h, not usable
        darks: 1 x 60s at -10C with no date, in astro/library
        flats: missing
      2026-10-03 M31, no filter, 1 x 60s at 0C: 0.02 h, not usable
        darks: missing
        flats: missing
      2026-10-03 M33, no filter, 1 x 60s at 0C: 0.02 h, not usable
        darks: missing
        flats: missing
      """
  })
}

test "too few darks are only shown for the lights that they suit" with scenarios {
  with_tool(() => {
    shoot(6, "M31/2026-10-20/Light_Ha_300s_-10C")
    shoot(3, "M31/2026-10-20/Light_Ha_300s_0C")
    shoot(4, "darks/300s_-10C/")
    shoot(10, "M31/2026-10-20/flats/Ha")
    expect section("astro", "NIGHTS") == """
      2026-10-20 M31, Ha, 6 x 300s at -10C: 0.50 h, not usable
        darks: too few, only 4 x 300s at -10C with no date, in astro/darks/300s_-10C
        flats: 10 from 2026-10-20, in astro/M31/2026-10-20/flats
      2026-10-20 M31, Ha, 3 x 300s at 0C: 0.25 h, not usable
        darks: missing
        flats: 10 from 2026-10-20, in astro/M31/2026-10-20/flats
      """
  })
}

type Warmth = Int where 0 <= it <= 8
type Warmths = List<Warmth> where 1 <= it.size <= 5

// The line about darks that each light is shown with.
fn dark_lines(folders: Str) -> List<Text> {
  var lines = List<Text>()
  nights = section("{folders} --min-darks 3", "NIGHTS")
  for entry in nights.lines().chunks(3) {
    count = entry[0].words().filter_map(word => word.to_int())[0]
    lines.grow_by(count, entry[1])
  }

  lines
}

test "a light's line about darks doesn't depend on the other lights" (
  lights: Warmths,
  darks: Warmths,
) with scenarios {
  with_tool(() => {
    for number, degrees in lights { shoot(1, "{number}/M31_20261020_1s_{degrees}C") }
    for number, degrees in darks { shoot(1, "darks/1s_{degrees}C_{number}") }
    var alone = List<Text>()
    for number in 0..lights.size { alone += dark_lines("astro/darks astro/{number}") }
    expect dark_lines("astro").sorted() == alone.sorted()
    expect section("astro --min-darks 3", "NIGHTS").count("  darks:") == Set.of(alone).size
  })
}
