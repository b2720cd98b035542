// Which equipment logs are read, and that flats are never matched across their changes.
import file_details
import system
import server/scenarios { CommandResult, run_command, write_file }
import ../main { with_tool }
import ./helpers {
  heading, log_cleaning, place, report_after_cleaning, report_with_pairs, section, shoot,
  shoot_an_hour, shoot_autumn, symlink,
}

test "a logged change keeps flats from the later nights" with scenarios {
  with_tool(() => {
    shoot_autumn()
    write_file("astro/equipment.log", "2026-10-12 cleaned the sensor\n")
    expect section("astro", "TARGETS").contains("M31     2.00 h  3.50 h")
  })
}

test "a change with no time puts the night before it in doubt" with scenarios {
  with_tool(() => {
    shoot_an_hour(night: "2026-10-10")
    shoot(12, "M31/2026-10-11/Light_Ha_300s_-10C")
    write_file("astro/equipment.log", "2026-10-12 cleaned\n")
    logged = "The equipment has 1 change logged, most recently on 2026-10-12 (cleaned)."
    expect report_with_pairs("astro") == """
      {heading("24 lights, 2 darks and 2 flats.", logged)}

      TARGETS
      target  usable    shot  usable by filter
      M31     1.00 h  2.00 h  Ha 1.00 h

      TO SHOOT
      Nothing.

      BEYOND RESCUE
      1.00 h  flats, Ha: the lights may be from either side of 2026-10-12 (cleaned)

      NIGHTS
      2026-10-10 M31, Ha, 12 x 300s at -10C: 1.00 h, usable
        darks: 2 x 300s at -10C with no date, in astro/darks/300s_-10C
        flats: 2 from 2026-10-03, in astro/M31/2026-10-03/flats
      2026-10-11 M31, Ha, 12 x 300s at -10C: 1.00 h, not usable
        darks: 2 x 300s at -10C with no date, in astro/darks/300s_-10C
        flats: none, as the equipment changed around then

      """
  })
}

test "every equipment log is read" with scenarios {
  with_tool(() => {
    shoot(1, "flats/2026-10-03")
    expect run_command("astro").stdout.contains("No change to the equipment is logged.")
    write_file("astro/rig/Equipment.txt", "2026-10-12 dust\n2026-09-01\n")
    write_file("more", "2026-09-01\n2026-09-02")
    expect run_command("astro --log more").stdout
      .contains("The equipment has 3 changes logged, most recently on 2026-10-12 (dust).")

    write_file("astro/equipment.log", "2026-09-03")
    write_file("astro/flats/equipment.log", "2026-09-04")
    write_file("last", "2026-09-05")
    expect run_command("astro --log more --log last").stdout.contains("has 6 changes logged")
  })
}

test "a log that's given by --log counts along with the collection's" with scenarios {
  with_tool(() => {
    shoot_an_hour()
    shoot(12, "M31/2026-10-20/Light_Ha_300s_-10C")
    write_file("astro/equipment.log", "2026-09-01 10:00 new camera\n")
    write_file("notes/changes.txt", "# the refractor\n2026-10-12 15:00 cleaned\n")
    logged = "The equipment has 2 changes logged, most recently on 2026-10-12 15:00 (cleaned)."
    expect report_with_pairs("astro --log notes/changes.txt") == """
      {heading("24 lights, 2 darks and 2 flats.", logged)}

      TARGETS
      target  usable    shot  usable by filter
      M31     1.00 h  2.00 h  Ha 1.00 h

      TO SHOOT
          set        rescues  and with another set
      1.  flats, Ha   1.00 h

      NIGHTS
      2026-10-03 M31, Ha, 12 x 300s at -10C: 1.00 h, usable
        darks: 2 x 300s at -10C with no date, in astro/darks/300s_-10C
        flats: 2 from 2026-10-03, in astro/M31/2026-10-03/flats
      2026-10-20 M31, Ha, 12 x 300s at -10C: 1.00 h, not usable
        darks: 2 x 300s at -10C with no date, in astro/darks/300s_-10C
        flats: missing

      """
  })
}

test "a log that's reached by a link keeps flats from the later nights" with scenarios {
  with_tool(() => {
    shoot_autumn()
    write_file("rig/equipment.log", "2026-10-12 cleaned the sensor\n")
    write_file("diary", "2026-10-12 cleaned the sensor\n")
    match each(0..4) {
      0 => symlink("astro/equipment.log", "../rig/equipment.log")
      1 => symlink("astro/M33/Equipment.txt", "../../diary")
      2 => symlink("astro/M33/rig", "../../rig")
      else => file_details.make_hard_link("diary", "astro/equipment.log")
    }

    expect section("astro", "TARGETS").contains("M31     2.00 h  3.50 h")
  })
}

test "a survey of one target heeds the collection's log" with scenarios {
  with_tool(() => {
    shoot_autumn()
    write_file("astro/equipment.log", "2026-10-12 cleaned the sensor\n")
    expect section("astro/M31 astro/library", "TARGETS").contains("M31     2.00 h  3.50 h")
  })
}

fn expect_cleaning_heeded(arguments: Str) {
  // Where the darks are said to be depends on the way to them.
  expected = report_after_cleaning("12 lights, 2 darks and 2 flats.", "2026-10-20")
  expect report_with_pairs(arguments).cut_text("NIGHTS").0 == expected.cut_text("NIGHTS").0
}

test "the log above a linked folder is read through a second link" with scenarios {
  with_tool(() => {
    shoot_an_hour("disk", night: "2026-10-20", darks: "M31/darks")
    log_cleaning()
    symlink("astro/M31", "../disk/M31")
    symlink("current", "astro/M31")
    symlink(place("projects/M31"), "../astro/M31")
    expect_cleaning_heeded(each("astro/M31", "current", "projects"))
  })
}

// The simulated tool always runs in /here.
test "the log above a linked folder is read from inside that folder" with scenarios {
  with_tool(() => {
    shoot_an_hour(".", night: "2026-10-20", darks: "M31/darks")
    log_cleaning("/tmp/astro")
    symlink("/tmp/astro/M31", "/here")
    expect_cleaning_heeded("PWD=/tmp/astro/M31 {each(".", "M31", "./M31/")}")
  })
}

test "PWD counts only if it leads here, for a relative path with no .. in it" with scenarios {
  with_tool(() => {
    shoot_an_hour(".", night: "2026-10-20", darks: "M31/darks")
    log_cleaning("/tmp/astro")
    symlink("/tmp/astro/M31", "/here")
    symlink("/tmp/astro/M33", "/here/M31")
    symlink("/tmp/astro/loop", "loop")
    stale =
      each("", "/tmp/astro", "/tmp/astro/M33", "/tmp/astro/loop", "/tmp/astro/equipment.log/x")
    expect run_command("PWD={stale} M31") == run_command("M31")
    for folder in ["/here/M31", "../here/M31", "M31/darks/.."] {
      expect run_command("PWD=/tmp/astro/M31 {folder}") == run_command(folder)
    }
  })
}

test "the names in PWD label no frame" with scenarios {
  with_tool(() => {
    shoot_an_hour(".", night: "2026-10-20", darks: "M31/darks")
    symlink("/tmp/OIII_2026-01-01_rejected", "/here")
    expect run_command("PWD=/tmp/OIII_2026-01-01_rejected .") == run_command(".")
  })
}

test "a log in a skipped folder still keeps flats from crossing the cleaning" with scenarios {
  with_tool(() => {
    log_cleaning("astro/old")
    shoot(2, "darks/300s_-10C/")
    shoot(12, "M31/2026-10-20/Light_Ha_300s_-10C")
    shoot(2, "flats/2026-10-03/Ha")
    expect report_with_pairs("astro --skip old")
      == report_after_cleaning("12 lights, 2 darks and 2 flats. Skipped 1 folder.", "2026-10-20")
  })
}

test "a log counts at any depth in a skipped folder, though its frames don't" with scenarios {
  with_tool(() => {
    shoot(2, "darks/300s_-10C/")
    shoot(12, "M31/2026-10-20/Light_Ha_300s_-10C")
    shoot(2, "flats/2026-10-03/Ha")
    shoot(2, "old/2026-10-20/flats/Ha")
    shoot(2, "old/M31/2026-10-21/Light_Ha_300s_-10C")
    reducer = "2026-09-01 12:00 new reducer\n"
    write_file("astro/equipment.log", reducer)
    write_file("astro/old/2026/old/equipment.txt", "{reducer}2026-10-12 15:00 cleaned\n")
    expect report_with_pairs("astro --skip old")
      == report_after_cleaning("12 lights, 2 darks and 2 flats. Skipped 1 folder.", "2026-10-20")
        .replace("1 change", "2 changes")
  })
}

test "there's no survey with a log that can't be read" with scenarios {
  with_tool(() => {
    write_file("astro/equipment.log", "2026-10-12\nyesterday")
    expect run_command("astro") == CommandResult {
      exit_code: 2,
      stderr: "darks: astro/equipment.log: line 2 should begin like 2026-10-12 or "
        + "2026-10-12 21:30, on a 24-hour clock\n",
    }

    write_file("astro/equipment.log", "")
    expect run_command("astro --log x")
      == CommandResult { exit_code: 2, stderr: "darks: x: no such file or folder\n" }
  })
}

test "there's no survey if a log that's given by --log is missing" with scenarios {
  with_tool(() => {
    shoot_an_hour()
    expect run_command("astro --log notes/gone.txt")
      == CommandResult { exit_code: 2, stderr: "darks: notes/gone.txt: no such file or folder\n" }
  })
}

test "there's no survey if a link to a log can't be followed" with scenarios {
  with_tool(() => {
    shoot_autumn()
    write_file("locked/diary", "2026-10-12")
    file_details.chmod("locked", 0)
    (target, reason) = each(
      ("nowhere", "no such file or folder"),
      ("equipment.log", "the path or the operation is invalid"),
      ("../locked/diary", "access is denied"),
    )

    symlink("astro/equipment.log", system.any_path(target))
    expect run_command("astro")
      == CommandResult { exit_code: 2, stderr: "darks: astro/equipment.log: {reason}\n" }
  })
}

test "there's no survey with a bad log in a skipped folder" with scenarios {
  with_tool(() => {
    shoot(2, "flats/2026-10-03/Ha")
    write_file("astro/old/equipment.log", "cleaned last Monday\n")
    result = run_command("astro --skip old")
    expect result.exit_code == 2 and result == run_command("astro")
  })
}
