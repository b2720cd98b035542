// What --skip passes over, and how that's counted.
import file_details
import system
import server/scenarios { run_command, write_file }
import ../main { with_tool }
import ./helpers { heading, report_of_an_hour, report_with_pairs, shoot, shoot_an_hour, symlink }

test "a skipped backup adds no hours" with scenarios {
  with_tool(() => {
    shoot_an_hour()
    shoot_an_hour("astro/backup")
    expect report_with_pairs("astro --skip backup") == report_of_an_hour(" Skipped 1 folder.")
  })
}

test "each folder with the whole name is skipped, in any case" with scenarios {
  with_tool(() => {
    shoot_an_hour()
    shoot(3, "M31/2026-10-03/cloudy/Light_Ha_300s_-10C")
    shoot(3, "M31/2026-10-04/Light_Ha_300s_-10C")
    shoot(1, "M31/2026-10-04/Light_Ha_300s_-10C_cloudy")
    shoot(2, "M31/2026-10-04/less cloudy/Light_Ha_300s_-10C")
    shoot(3, "M31/2026-10-04/CLOUDY/Light_Ha_300s_-10C")
    expect report_with_pairs("astro --skip cloudy") == """
      {heading("18 lights, 2 darks and 2 flats. Skipped 2 folders.")}

      TARGETS
      target  usable    shot  usable by filter
      M31     1.50 h  1.50 h  Ha 1.50 h

      TO SHOOT
      Nothing.

      NIGHTS
      2026-10-03 M31, Ha, 12 x 300s at -10C: 1.00 h, usable
        darks: 2 x 300s at -10C with no date, in astro/darks/300s_-10C
        flats: 2 from 2026-10-03, in astro/M31/2026-10-03/flats
      2026-10-04 M31, Ha, 6 x 300s at -10C: 0.50 h, usable
        darks: 2 x 300s at -10C with no date, in astro/darks/300s_-10C
        flats: 2 from 2026-10-03, in astro/M31/2026-10-03/flats

      """
  })
}

test "skipped darks make no set" with scenarios {
  with_tool(() => {
    shoot_an_hour(darks: "darks/leaky cap")
    expect report_with_pairs("astro --skip 'Leaky Cap'") == """
      {heading("12 lights, 0 darks and 2 flats. Skipped 1 folder.")}

      TARGETS
      target  usable    shot  usable by filter
      M31     0.00 h  1.00 h  Ha 0.00 h

      TO SHOOT
          set                  rescues  and with another set
      1.  darks, 300s at -10C   1.00 h

      NIGHTS
      2026-10-03 M31, Ha, 12 x 300s at -10C: 1.00 h, not usable
        darks: missing
        flats: 2 from 2026-10-03, in astro/M31/2026-10-03/flats

      """
  })
}

test "nothing inside a skipped folder is set aside, left out or counted" with scenarios {
  with_tool(() => {
    shoot_an_hour()
    shoot(2, "backup/M31/2026-10-03/cloudy/Light_Ha_300s_-10C")
    write_file("astro/bias/01.fits", "")
    write_file("astro/backup/bias/01.fits", "")
    write_file("astro/M31/2026-10-03/focus/Light_Ha_3s_01.fits", "")
    skips = "--skip backup --skip cloudy --skip focus --skip BACKUP"
    counts = " Left out 1 file (bias, flat dark, processed or rejected). Skipped 2 folders."
    expect report_with_pairs("astro {skips}") == report_of_an_hour(counts)
  })
}

test "a given folder is surveyed, though one of its name below it is skipped" with scenarios {
  with_tool(() => {
    shoot_an_hour("backup")
    shoot(3, "M31/backup/2026-10-03/Light_Ha_300s_-10C", top: "backup")
    expect report_with_pairs("backup --skip backup")
      == report_of_an_hour(" Skipped 1 folder.", top: "backup")
  })
}

test "a name to skip that matches no folder changes nothing" with scenarios {
  with_tool(() => {
    shoot_an_hour()
    expect report_with_pairs("astro --skip dark --skip 'M3*' --skip Ha_0001.fits")
      == report_of_an_hour()
  })
}

test "there's no survey if a name to skip is empty or has a slash" with scenarios {
  with_tool(() => {
    shoot(1, "backup/M31/2026-10-03/Light_Ha_300s_-10C")
    for name in ["astro/backup", "''", "backup/", "backup --skip /"] {
      result = run_command("astro --skip {name}")
      expect result.exit_code == 2 and result.stdout == "" and result.stderr.contains("--skip")
    }

    expect run_command("--help").stdout.contains("--skip NAME")
  })
}

test "an incomplete survey still counts skipped folders on its first line" with scenarios {
  with_tool(() => {
    shoot(1, "backup/Light_Ha_300s_-10C")
    symlink("astro/usb", "unplugged")
    result = run_command("astro --skip backup")
    expect result.exit_code == 1
    expect result.stdout.lines()[0] == "Found 0 lights, 0 darks and 0 flats. Skipped 1 folder."
  })
}

test "a skipped folder that can't be read makes the survey incomplete" with scenarios {
  with_tool(() => {
    shoot(1, "old/2026/Flat")
    locked = "astro/old{each("", "/2026")}"
    file_details.chmod(system.any_path(locked), 0)
    result = run_command("astro --skip old")
    expect result.exit_code == 1
    expect result.stdout.ends_with("\nCOULD NOT BE READ\n{locked}: access is denied\n")
  })
}
