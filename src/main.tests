// These tests run the real main on a simulated machine. Those in scenes/ do too, a file to a topic.
import server/scenarios { CommandResult, run_command, start_command }
import ./scenes/helpers { shoot, symlink }

pub fn with_tool(scene: fn()) { scenarios.run(main, autostart: false, scene) }

test "the frames are counted by kind" with scenarios {
  with_tool(() => {
    shoot(3, "M31/2026-10-03/Light_300s_-10C")
    shoot(2, "darks/300s_-10C")
    shoot(1, "flats/2026-10-03/Ha")
    shoot(1, "bias/1ms")
    expect run_command("astro").stdout.lines()[0]
      == "Found 3 lights, 2 darks and 1 flat. "
        + "Left out 1 file (bias, flat dark, processed or rejected)."
  })
}

test "there's no survey without a folder" with scenarios {
  with_tool(() => {
    expect run_command("x")
      == CommandResult { exit_code: 2, stderr: "darks: x: no such file or folder\n" }
    expect run_command("").exit_code == 2
    expect run_command("--help").stdout.contains("usage")
  })
}

test "a survey that missed a folder says so, and exits with 1" with scenarios {
  with_tool(() => {
    shoot(1, "flats/2026-10-03")
    symlink("astro/usb", "unplugged")
    result = run_command("astro")
    expect result.exit_code == 1
    expect result.stdout.lines()[1]
      == "This survey is incomplete: see COULD NOT BE READ, at the end."
    expect result.stdout.ends_with("\nCOULD NOT BE READ\nastro/usb: the link leads nowhere\n")
  })
}

test "a reader that goes away ends the tool with 141" with scenarios {
  with_tool(() => {
    shoot(1, "flats/2026-10-03")
    process = start_command("astro")
    process.close_output()
    expect process.wait_for_exit(1m) == 141
  })
}
