// An annexed frame is read as an ordinary file would be in its link's place.
import system
import server/scenarios { run_command, write_file }
import ../main { with_tool }
import ./helpers {
  heading, log_cleaning, numbered, one_cleaning, place, section, shoot, symlink, whole_report,
}

test "frames that git-annex keeps are filed where their links are" with scenarios {
  with_tool(() => {
    for key, path in ["M33/M31_60s_0C_20261003", "rejected/Dark_60s_0C", "2026-10-03/flats/1"] {
      write_file("astro/.git/annex/{key}.fits", "")
      symlink(place("astro/{path}.fits"), place("astro/.git/annex/{key}.fits"))
    }

    symlink(place("astro/2026-10-20/flats"), "../2026-10-03/flats")
    expect run_command("astro").stdout.lines()[0]
      == "Found 0 lights, 0 darks and 1 flat. Set aside 1 file. "
        + "Left out 1 file (bias, flat dark, processed or rejected)."
    expect section("astro", "SET ASIDE").contains("two readings of the target")
  })
}

// Makes a frame at each path. They're annexed under the folder `hash`, if there is one.
fn fill_repository(top: Str, paths: [Text], hash: Str?) {
  for number, path in paths {
    key = "SHA256E-s5000--6287aad{number}.fits"
    object = ".git/annex/objects/{hash else "Xk"}/9P/{key}/{key}"
    write_file("{top}/{object}", "")
    if hash is none {
      write_file("{top}/{path}", "")
    } else {
      symlink(place("{top}/{path}"), system.any_path("../".repeat(path.count("/")) + object))
    }
  }
}

test "a repository that's named for its first night doesn't redate its flats" with scenarios {
  with_tool(() => {
    log_cleaning()
    shoot(12, "darks/300s_-10C/")
    hash: Str? = each(none, "Xk", "pP", "M3")
    flats = each("2026-10-20/flats/Ha", "2026-10-20/flats/Ha_2026-10-20")
    prefixes = ["2026-10-03/Light_Ha_300s_-10C", "2026-10-20/Light_Ha_300s_-10C", flats]
    fill_repository("astro/M31_2026-10-03", prefixes.flat_map(prefix => numbered(12, prefix)), hash)
    expect whole_report("astro").replace("/here/", "") == """
      {heading("24 lights, 12 darks and 12 flats.", one_cleaning, fewest: 10)}

      TARGETS
      target  usable    shot  usable by filter
      M31     1.00 h  2.00 h  Ha 1.00 h

      TO SHOOT
      Nothing.

      BEYOND RESCUE
      1.00 h  flats, Ha: the equipment changed on 2026-10-12 15:00 (cleaned)

      NIGHTS
      2026-10-03 M31, Ha, 12 x 300s at -10C: 1.00 h, not usable
        darks: 12 x 300s at -10C with no date, in astro/darks/300s_-10C
        flats: missing
      2026-10-20 M31, Ha, 12 x 300s at -10C: 1.00 h, usable
        darks: 12 x 300s at -10C with no date, in astro/darks/300s_-10C
        flats: 12 from 2026-10-20, in astro/M31_2026-10-03/2026-10-20/flats

      """
  })
}

test "the flats in a repository of one night keep their times" with scenarios {
  with_tool(() => {
    log_cleaning()
    shoot(12, "darks/300s_-10C/")
    hash: Str? = each(none, "Xk", "pP", "M3")
    prefixes = ["Light_Ha_300s_-10C_2026-10-12_22-", "flats/Ha_2026-10-12_18-"]
    minutes = List.filled_by(12, index => (index + 1).zero_pad(2))
    paths = prefixes.flat_map(prefix => minutes.map(minute => "{prefix}{minute}.fits"))
    fill_repository("astro/M31/2026-10-12", paths, hash)
    expect whole_report("astro").replace("/here/", "") == """
      {heading("12 lights, 12 darks and 12 flats.", one_cleaning, fewest: 10)}

      TARGETS
      target  usable    shot  usable by filter
      M31     1.00 h  1.00 h  Ha 1.00 h

      TO SHOOT
      Nothing.

      NIGHTS
      2026-10-12 M31, Ha, 12 x 300s at -10C: 1.00 h, usable
        darks: 12 x 300s at -10C with no date, in astro/darks/300s_-10C
        flats: 12 from 2026-10-12, in astro/M31/2026-10-12/flats

      """
  })
}
