// These tests run the real main on a simulated machine. Those in command/ do too, with a file for
// each subject, and share the helpers below.
import server/scenarios { CommandResult, run_command, write_file }

pub const two_sightings = """
  zone UTC
  period 3d to 12d
  seen 2020-01-01 22:00 +- 30m
  seen 2020-01-11 22:00 +- 30m

  """

pub const now = "--now 2020-01-12T12:00:00Z"
pub const in_2027 = "--now 2027-01-07T12:00:00Z"

pub fn with_tool(scene: fn()) {
  scenarios.run(main, autostart: false, files: [("star.txt", two_sightings)], scene)
}

// A whole run

test "lists the candidates, and picks a window" with scenarios {
  with_tool(() => {
    expected = """
      3 candidates fit 2 sightings and 0 quiet stretches.

      #  Period in days           Exactly           Cycle of each sighting
      1  3.3194444 to 3.3472223   239/72 to 241/72  0 3
      2  4.9791666 to 5.0208334   239/48 to 241/48  0 2
      3  9.9583333 to 10.0416667  239/24 to 241/24  0 1

      Best of 30 upcoming windows: 2020-01-16 20:00 to 2020-01-17 04:00 UTC
      Whether you see no dimming or time one to +- 30m, at most 2 of these 3 will be left.

      #2  dims  2020-01-16 21:00 to 23:00 UTC
      No dimming for #1, #3.

      """
    expect run_command("star.txt {now}") == CommandResult { stdout: expected }
    expect run_command("- {now}", input: two_sightings) == CommandResult { stdout: expected }
  })
}

test "reads a file with Windows line ends, and offers the rest of a window that has begun"
    with scenarios {
  with_tool(() => {
    log = """
      # Algol
      zone UTC
      period 2d to 7d
      seen 2026-12-20 23:00 ± 10m
      seen 2026-12-26 23:00 +/- 10m
      window 2027-01-05 20:00 to 2027-01-06 04:00
      window 2027-01-10 20:00 to 2027-01-11 04:00

      """
    expected = """
      3 candidates fit 2 sightings and 0 quiet stretches.

      #  Period in days          Exactly             Cycle of each sighting
      1  2.0000000 to 2.0046297  2 to 433/216        0 3
      2  2.9930555 to 3.0069445  431/144 to 433/144  0 2
      3  5.9861111 to 6.0138889  431/72 to 433/72    0 1

      Best of 1 upcoming window: 2027-01-10 21:15:30 to 2027-01-11 04:00 UTC
      Whether you see no dimming or time one to +- 10m, at most 2 of these 3 will be left.

      #2  dims  2027-01-10 22:00 to 2027-01-11 00:00 UTC
      No dimming for #1, #3.

      """
    write_file("logs/star.txt", log.replace("\n", "\r\n"))
    expect run_command("logs/star.txt --now 2027-01-10T21:15:30Z")
      == CommandResult { stdout: expected }
  })
}

test "a vague sighting gets an answer and no warning, if little fits" with scenarios {
  with_tool(() => {
    ran = run_command("- {now}", input: two_sightings + "seen 2020-01-05 00:00 +- 36h")
    expect ran.exit_code == 0 and ran.stdout.starts_with("1 candidate fits 3 sightings")
    expect ran.stderr == ""
  })
}

test "without --now, it plans from the clock" with scenarios {
  with_tool(() => {
    // A test's clock starts just after 09:00 on 2027-03-01.
    log = "zone UTC\nperiod 1d to 1d\nseen 2020-01-01 22:00 +- 30m"
    expect run_command("-", input: log).stdout
      .ends_with("#1  dims  2027-03-01 21:30 to 22:30 UTC\n")
    expect run_command("-", input: "{log}\nnightly 08:00 to 23:00").stdout
      .contains("windows: 2027-03-01 09:00 to 23:00 UTC\n")
  })
}

// The limits

test "gives up if there are too many possibilities, and prints no list" with scenarios {
  with_tool(() => {
    log = "zone UTC\nperiod 1s to 10d\nseen 2025-01-12 22:44:00 +- 0s\n"
      + each("seen 2026-10-22 22:59:10 +- 0s", "quiet 2026-10-22 22:59:10 to 2026-10-22 22:59:11")
    message = """
      eclipses: there are too many possibilities.
      You should check your years, raise the shortest period or tighten the uncertainties.

      """
    expect run_command("-", input: log) == CommandResult { exit_code: 3, stderr: message }
  })
}

test "prints the list alone if there's too much to compare" with scenarios {
  with_tool(() => {
    expected = """
      1 candidate fits 1 sighting and 0 quiet stretches.

      #  Period in days           Exactly           Cycle of each sighting
      1  0.0000000 to 10.0000000  1/86400000 to 10  0


      """
    too_much = "There's too much to compare to pick a window. "
      + "Raise the shortest period, or offer fewer windows.\n"
    expect run_command("-", input: "zone UTC\nperiod 1ms to 10d\nseen 2025-01-12 22:44 +- 0s")
      == CommandResult { stdout: expected + too_much }

    shorter = """
      1 candidate fits 1 sighting and 0 quiet stretches.

      #  Period in days          Exactly          Cycle of each sighting
      1  0.0000000 to 5.0000000  1/86400000 to 5  0


      """
    expect run_command(
      "- {in_2027}",
      input: "zone UTC\nperiod 1ms to 5d\nseen 2025-03-02 21:10 +- 0s",
    ) == CommandResult { stdout: shorter + too_much }
  })
}

test "with too much to check, the advice is for the candidates alone" with scenarios {
  with_tool(() => {
    log = """
      zone UTC
      period 10m to 700d
      seen 2025-01-01 00:00 +- 0s
      seen 2025-01-01 00:10 +- 0s
      seen 2026-11-27 00:00 +- 0s
      window 2027-01-08 20:11 to 2027-01-08 20:19
      """
    expected = """
      1 candidate fits 3 sightings and 0 quiet stretches.

      #  Period in days          Exactly         Cycle of each sighting
      1  0.0069444 to 0.0069445  1/144 to 1/144  0 1 100080

      There's too much to check for near misses.

      Of 1 upcoming window, none has a dimming. Add a `window` or `nightly` line.

      """
    expect run_command("- {in_2027} --doubt", input: log) == CommandResult { stdout: expected }
  })
}

test "with too much to check and no candidate, nothing follows" with scenarios {
  with_tool(() => {
    log = """
      zone UTC
      period 1s to 10d
      seen 2025-01-12 22:44:00 +- 0s
      seen 2026-10-22 22:59:10 +- 0s
      quiet 2026-01-01 00:00 to 2026-02-01 00:00
      """
    expected = """
      No period in the range fits 2 sightings and 1 quiet stretch.
      Look for a mistyped time, or widen the range or the uncertainties.

      There's too much to check for near misses.

      """
    expect run_command("-", input: log) == CommandResult { exit_code: 1, stdout: expected }
  })
}

// A Duration holds a little over 36,000 years, and a longer length is refused as it is read.
test "the ends of the calendar, and extreme lengths, don't overflow" with scenarios {
  with_tool(() => {
    log = each(
      "period 1000y to 36000y\nseen 0000-01-01 00:00 +- 0s\nseen 9999-12-30 00:00 +- 1ms",
      "period 36000y to 36000y\nseen 0000-01-01 00:00 +- 36000y",
      "period 1y to 36000y\nseen 0000-01-11 00:00 +- 0s",
      "period 1ms to 1ms\nseen 0000-01-01 00:00 +- 0s\nseen 9999-12-30 00:00 +- 0s\n"
        + "window 9999-12-30 12:00:00 to 9999-12-30 12:00:01",
    )
    ran = run_command("- --now 9999-12-30T00:00:00Z", input: "zone Pacific/Kiritimati\n{log}")
    expect ran.exit_code == 0 and ran.stdout.contains("upcoming window")
  })
}
