// These tests run the real main on a simulated machine.
import server/scenarios { CommandResult, run_command }

const two_sightings = """
  zone UTC
  period 3d to 12d
  seen 2020-01-01 22:00 +- 30m
  seen 2020-01-11 22:00 +- 30m

  """

fn with_tool(scene: fn()) {
  scenarios.run(main, autostart: false, files: [("star.txt", two_sightings)], scene)
}

test "lists the candidates" with scenarios {
  with_tool(() => {
    expected = """
      3 candidates fit 2 sightings and 0 quiet stretches.

      #  Period in days           Exactly           Cycle of each sighting
      1  3.3194444 to 3.3472223   239/72 to 241/72  0 3
      2  4.9791666 to 5.0208334   239/48 to 241/48  0 2
      3  9.9583333 to 10.0416667  239/24 to 241/24  0 1

      """
    expect run_command("star.txt") == CommandResult { stdout: expected }
    expect run_command("-", input: two_sightings) == CommandResult { stdout: expected }
  })
}

test "says so if nothing fits" with scenarios {
  with_tool(() => {
    expected = """
      No period in the range fits 2 sightings and 1 quiet stretch.
      Look for a mistyped time, or widen the range or the uncertainties.

      """
    expect run_command("-", input: two_sightings + "quiet 2020-01-01 20:00 to 2020-01-02 04:00")
      == CommandResult { exit_code: 1, stdout: expected }
  })
}

fn refusal(message: Str) -> CommandResult {
  CommandResult { exit_code: 2, stderr: "eclipses: {message}\n" }
}

test "refuses a log that it can't read" with scenarios {
  with_tool(() => {
    expect run_command("x") == refusal(`"x": no such file or folder`)
    expect run_command("-", input: "zone UTC")
      == refusal("the log needs a line such as `period 12h to 10d`")
    expect run_command("-", input: two_sightings + "seen 9000-01-01 22:00 +- 1m")
      == refusal("line 5: that hasn't happened yet")
  })
}
