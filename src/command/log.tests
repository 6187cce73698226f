// Which logs the command accepts, and how it refuses the others.
import server/scenarios { CommandResult, run_command }
import ../main { in_2027, two_sightings, with_tool }
import ../problem { Problem }

const two_in_december = """
  period 2d to 3d
  seen 2026-12-19 03:00 +- 10m
  seen 2026-12-24 03:00 +- 10m

  """

fn refusal(message: Str) -> CommandResult {
  CommandResult { exit_code: 2, stderr: "eclipses: {message}\n" }
}

// Lines that can't be read

test "refuses a log that it can't read" with scenarios {
  with_tool(() => {
    expect run_command("x") == refusal(`"x": no such file or folder`)
    expect run_command("-", input: "zone UTC")
      == refusal("the log needs a line such as `period 12h to 10d`")
    expect run_command("-", input: two_sightings + "seen 9000-01-01 22:00 +- 1m")
      == refusal("line 5: that hasn't happened yet")
  })
}

test "refuses a range that ends at her own zone's offset" with scenarios {
  with_tool(() => {
    log = """
      zone America/New_York
      period 2d to 4d
      seen 2026-12-01 04:45 +- 5m
      seen 2026-12-04 04:30-05:00 +- 5m
      """
    expect run_command("-", input: log) == refusal("line 4: {Problem.like_a_range.message}")
  })
}

test "refuses a time that her clock never showed" with scenarios {
  with_tool(() => {
    log = "zone Europe/Berlin\nperiod 2d to 7d\nseen 2026-12-20 23:00 +- 10m\n"
    expect run_command("- {in_2027}", input: log + "seen 2026-03-29 02:30 +- 10m")
      == refusal("line 4: the clocks skipped that time")

    nights = "quiet 2026-07-04 22:00 to 02:00 CEST\nquiet 2026-12-28 20:00 to 23:00 CEST"
    expect run_command("- {in_2027}", input: log + nights)
      == refusal("line 5: a time may only be followed by your clock's short name at that time")
  })
}

test "an uncertainty can't be as fine as a printed period" with scenarios {
  with_tool(() => {
    log = "zone UTC\nperiod 2.8672658d to 2.8673581d\nseen 2027-01-01 22:00 +- 0.0069444d"
    expect run_command("-", input: log)
      == refusal("line 3: times and lengths have to be whole milliseconds")
  })
}

// Stretches

test "an end without a date may be in the next day or year" with scenarios {
  with_tool(() => {
    log = """
      zone UTC
      period 1d to 7d
      seen 2026-12-22 01:00 +- 10m
      seen 2026-12-28 01:00 +- 10m
      quiet 2026-12-30 22:00 to 02:00
      quiet 2026-12-31 22:00 to 02:00
      window 2027-01-10 22:00 to 03:00
      window 2027-01-13 18:00 to 00:30
      """
    expected = """
      2 candidates fit 2 sightings and 2 quiet stretches.

      #  Period in days          Exactly             Cycle of each sighting
      1  1.1972222 to 1.2027778  431/360 to 433/360  0 5
      2  5.9861111 to 6.0138889  431/72 to 433/72    0 1

      Best of 2 upcoming windows: 2027-01-13 18:00 to 2027-01-14 00:30 UTC
      Whether you see no dimming or time one to +- 10m, at most 1 of these 2 will be left.

      #1  dims  2027-01-13 19:06 to 21:18 UTC
      No dimming for #2.

      """
    expect run_command("- {in_2027}", input: log) == CommandResult { stdout: expected }
  })
}

test "a stretch may have offsets if it's all on one clock, or has both dates" with scenarios {
  with_tool(() => {
    stretches = """
      quiet 2026-12-28T20:00Z to 20:30Z
      quiet 2026-12-27 22:00+01:00 to 01:00
      quiet 2026-10-25 02:45+02:00 to 02:15+01:00
      quiet 2026-12-22T20:00Z to 2026-12-22 23:30
      window 2027-01-07T23:00Z to 05:00Z
      """
    expected = """
      2 candidates fit 2 sightings and 4 quiet stretches.

      #  Period in days          Exactly                Cycle of each sighting
      1  2.4930555 to 2.5015915  359/144 to 17291/6912  0 2
      2  2.5020517 to 2.5069445  15853/6336 to 361/144  0 2

      Best of 1 upcoming window: 2027-01-08 00:00 to 06:00 CET
      No window is sure to rule out a candidate, but this one has the best chance.

      #1  dims  2027-01-08 01:50 to 03:24 CET
      #2  dims  2027-01-08 03:13 to 04:10 CET

      """
    expect run_command("- {in_2027}", input: "zone Europe/Berlin\n{two_in_december}{stretches}")
      == CommandResult { stdout: expected }
  })
}

test "a repeated start may take the name of an end at 24:00" with scenarios {
  with_tool(() => {
    log = """
      zone Europe/Berlin
      period 2d to 7d
      seen 2026-10-10 23:00 +- 10m
      seen 2026-10-16 23:00 +- 10m
      window 2026-10-25 02:45 to 24:00 CET
      """
    expected = """
      3 candidates fit 2 sightings and 0 quiet stretches.

      #  Period in days          Exactly             Cycle of each sighting
      1  2.0000000 to 2.0046297  2 to 433/216        0 3
      2  2.9930555 to 3.0069445  431/144 to 433/144  0 2
      3  5.9861111 to 6.0138889  431/72 to 433/72    0 1

      Best of 1 upcoming window: 2026-10-25 02:45 to 2026-10-26 00:00 CET
      Whether you see no dimming or time one to +- 10m, at most 2 of these 3 will be left.

      #2  dims  2026-10-25 21:20 to 22:40 CET
      No dimming for #1, #3.

      """
    expect run_command("- --now 2026-10-24T12:00:00Z", input: log)
      == CommandResult { stdout: expected }
  })
}

test "refuses an end that's the same as the start" with scenarios {
  with_tool(() => {
    log = """
      zone UTC
      period 1d to 7d
      seen 2026-12-20 23:00 +- 10m
      seen 2026-12-26 23:00 +- 10m
      quiet 2026-12-28 20:00 to 20:00
      """
    expect run_command("- {in_2027}", input: log)
      == refusal("line 5: a stretch has to end after it starts")
  })
}

test "refuses a start without a date" with scenarios {
  with_tool(() => {
    log = """
      zone UTC
      period 1d to 7d
      seen 2026-12-20 23:00 +- 10m
      seen 2026-12-26 23:00 +- 10m
      window 2027-01-10 20:00 to 23:00
      quiet 20:00 to 23:00
      """
    expect run_command("- {in_2027}", input: log) == refusal("line 6: {Problem.bad_time.message}")
  })
}

test "refuses an end without a date that could add a day to the stretch" with scenarios {
  with_tool(() => {
    (name, fine, unclear, line) = each(
      ("Europe/Berlin", "", "2026-12-28T20:00Z to 20:30", 5),
      ("Asia/Tokyo", "quiet 2026-12-27 02:00 to 04:00+09:00\n", "2026-12-28 02:00 to 19:00Z", 6),
      (
        "Europe/Berlin",
        "quiet 2026-10-25 02:15 to 02:45 CET\n",
        "2026-10-25 02:45 to 02:15 CET",
        6,
      ),
    )
    log = "zone {name}\n{two_in_december}{fine}{each("quiet", "window")} {unclear}\n"
    ran = run_command("- {in_2027}", input: log)
    expect ran.exit_code == 2 and ran.stdout == ""
    expect ran.stderr.starts_with("eclipses: line {line}: ") and ran.stderr.contains(", so add ")
  })
}

// Pasting what was printed

test "a window can be pasted with its clock's name" with scenarios {
  with_tool(() => {
    log = """
      zone Europe/Berlin
      period 1d to 7d
      seen 2026-12-20 23:00 +- 10m
      seen 2026-12-26 23:00 +- 10m
      quiet 2026-12-29 20:00 to 2026-12-30 02:00 CET
      window 2027-01-09 20:00 to 2027-01-10 02:00 CET
      """
    expected = """
      3 candidates fit 2 sightings and 1 quiet stretch.

      #  Period in days          Exactly             Cycle of each sighting
      1  1.1972222 to 1.2027778  431/360 to 433/360  0 5
      2  1.9953703 to 2.0046297  431/216 to 433/216  0 3
      3  5.9861111 to 6.0138889  431/72 to 433/72    0 1

      Best of 1 upcoming window: 2027-01-09 20:00 to 2027-01-10 02:00 CET
      Whether you see no dimming or time one to +- 10m, at most 2 of these 3 will be left.

      #2  dims  2027-01-09 22:03 to 23:57 CET
      No dimming for #1, #3.

      """
    expect run_command("- {in_2027}", input: log) == CommandResult { stdout: expected }
  })
}

test "a clock's name may be a number behind UTC" with scenarios {
  with_tool(() => {
    log = """
      zone America/Sao_Paulo
      period 1d to 7d
      seen 2026-12-20 23:00 +- 10m
      seen 2026-12-26 23:00 +- 10m
      quiet 2026-12-29 20:00 to 02:00 -03
      window 2027-01-09 20:00 to 2027-01-10 02:00 -03
      """
    expected = """
      3 candidates fit 2 sightings and 1 quiet stretch.

      #  Period in days          Exactly             Cycle of each sighting
      1  1.1972222 to 1.2027778  431/360 to 433/360  0 5
      2  1.9953703 to 2.0046297  431/216 to 433/216  0 3
      3  5.9861111 to 6.0138889  431/72 to 433/72    0 1

      Best of 1 upcoming window: 2027-01-09 20:00 to 2027-01-10 02:00 -03
      Whether you see no dimming or time one to +- 10m, at most 2 of these 3 will be left.

      #2  dims  2027-01-09 22:03 to 23:57 -03
      No dimming for #1, #3.

      """
    expect run_command("- {in_2027}", input: log) == CommandResult { stdout: expected }
  })
}

test "a pasted window may have no date at its end, or seconds" with scenarios {
  with_tool(() => {
    log = """
      zone UTC
      period 1d to 7d
      seen 2026-12-20 23:00 +- 10m
      seen 2026-12-26 23:00 +- 10m
      quiet 2026-12-28 20:00 to 23:45 UTC  # pasted
      window 2027-01-07 21:00 to 23:59:30
      window 2027-01-10 21:00 to 01:30:30
      """
    expected = """
      4 candidates fit 2 sightings and 1 quiet stretch.

      #  Period in days          Exactly             Cycle of each sighting
      1  1.1972222 to 1.2027778  431/360 to 433/360  0 5
      2  1.4965277 to 1.5034723  431/288 to 433/288  0 4
      3  2.9930555 to 3.0069445  431/144 to 433/144  0 2
      4  5.9861111 to 6.0138889  431/72 to 433/72    0 1

      Best of 2 upcoming windows: 2027-01-10 21:00 to 2027-01-11 01:30:30 UTC
      Whether you see no dimming or time one to +- 10m, at most 2 of these 4 will be left.

      #2  dims  2027-01-10 22:00 to 2027-01-11 00:00 UTC
      #3  dims  2027-01-10 22:00 to 2027-01-11 00:00 UTC
      No dimming for #1, #4.

      """
    expect run_command("- {in_2027}", input: log) == CommandResult { stdout: expected }
  })
}

test "her night can be pasted back, even if the clocks go back in it" with scenarios {
  with_tool(() => {
    (name, hours, printed) = each(
      ("Europe/Berlin", "20:00 to 02:30", "2026-10-24 20:00 to 2026-10-25 02:30 CEST"),
      ("Europe/Berlin", "20:00 to 04:00", "2026-10-24 20:00 CEST to 2026-10-25 04:00 CET"),
      ("Europe/Berlin", "02:30 to 06:00", "2026-10-25 02:30 to 06:00 CET"),
      ("America/Nuuk", "20:00 to 04:00", "2026-10-24 20:00 -01 to 2026-10-25 04:00 -02"),
    )
    log = "zone {name}\nperiod 1h to 1h\nseen 2026-10-01 22:10 +- 1m\n"
    options = "--now 2026-10-24T12:00:00Z --nights 1"
    sent = run_command("- {options}", input: log + "nightly {hours}")
    expect sent.stdout.contains("window: {printed}\n")
    expect run_command("- {options}", input: log + "window {printed}") == sent
  })
}

test "refuses a pasted night that isn't over" with scenarios {
  with_tool(() => {
    log = """
      zone UTC
      period 1d to 7d
      seen 2026-12-20 23:00 +- 10m
      seen 2026-12-26 23:00 +- 10m
      quiet 2026-12-28 20:00 to 23:00
      quiet 2027-01-07 04:00 to 13:00 UTC
      """
    expect run_command("- {in_2027}", input: log) == refusal("line 6: that hasn't happened yet")
  })
}

test "a printed period can be pasted back" with scenarios {
  with_tool(() => {
    log = """
      zone Europe/Berlin
      period 2.8672658d to 2.8673001d
      seen 2025-01-12 22:44 +- 10m
      seen 2025-10-20 23:31 +- 15m
      seen 2026-02-06 21:40 +- 10m
      seen 2026-10-23 00:02 +- 5m
      quiet 2025-01-13 19:30 to 2025-01-14 02:00
      quiet 2025-10-24 21:00 to 2025-10-25 03:00
      nightly 20:00 to 02:00
      """
    expected = """
      1 candidate fits 4 sightings and 2 quiet stretches.

      #  Period in days          Exactly                             Cycle of each sighting
      1  2.8672658 to 2.8673001  311041/108480 to 28673001/10000000  0 98 136 226

      Best of 30 upcoming windows: 2027-01-16 20:00 to 2027-01-17 02:00 CET
      There's only one candidate, and another timing may narrow it.

      #1  dims  2027-01-16 23:22 to 23:35 CET

      """
    expect run_command("- {in_2027}", input: log) == CommandResult { stdout: expected }
  })
}
