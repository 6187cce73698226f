// These tests run the real main on a simulated machine.
import server/scenarios { CommandResult, run_command }
import ./forecast { Forecast }
import ./helpers { periods }

const two_sightings = """
  zone UTC
  period 3d to 12d
  seen 2020-01-01 22:00 +- 30m
  seen 2020-01-11 22:00 +- 30m

  """

const now = "--now 2020-01-12T12:00:00Z"
const in_2027 = "--now 2027-01-07T12:00:00Z"

fn with_tool(scene: fn()) {
  scenarios.run(main, autostart: false, files: [("star.txt", two_sightings)], scene)
}

test "lists the candidates, and picks a window" with scenarios {
  with_tool(() => {
    expected = """
      3 candidates fit 2 sightings and 0 quiet stretches.

      #  Period in days           Exactly           Cycle of each sighting
      1  3.3194444 to 3.3472223   239/72 to 241/72  0 3
      2  4.9791666 to 5.0208334   239/48 to 241/48  0 2
      3  9.9583333 to 10.0416667  239/24 to 241/24  0 1

      Best of 30 upcoming windows: 2020-01-16 20:00 to 2020-01-17 04:00 UTC
      Whether you see no dimming or time one to +- 30m, at most 2 of these 3 will be left.

      #2  dims  2020-01-16 21:00 to 23:00 UTC
      No dimming for #1, #3.

      """
    expect run_command("star.txt {now}") == CommandResult { stdout: expected }
    expect run_command("- {now}", input: two_sightings) == CommandResult { stdout: expected }
  })
}

// Returns what follows the list of candidates.
fn advice_for(log: Str, options: Str = "") -> Text {
  ran = run_command("- {now} {options}", input: log)
  expect ran.exit_code == 0
  ran.stdout.split_text("\n\n").list()[2..].join("\n\n")
}

test "a window can settle it" with scenarios {
  with_tool(() => {
    expect advice_for(two_sightings + "window 2020-01-15 00:00 to 2020-01-17 04:00") == """
      Best of 1 upcoming window: 2020-01-15 00:00 to 2020-01-17 04:00 UTC
      Whether you see no dimming or time one to +- 30m, at most 1 of these 3 will be left.

      #1  dims  2020-01-15 05:10 to 06:50 UTC
      #2  dims  2020-01-16 21:00 to 23:00 UTC
      No dimming for #3.

      """
  })
}

test "a window is printed with its seconds" with scenarios {
  with_tool(() => {
    // #2 dims at 22:00:30, so "No dimming" would be false of a window that began at 22:00.
    log = two_sightings.replace("22:00 +- 30m", "22:00:30 +- 1s")
    lines = advice_for(log + "window 2020-01-16 22:00:50 to 2020-01-18 22:00").lines()
    expect lines[0] == "Best of 1 upcoming window: 2020-01-16 22:00:50 to 2020-01-18 22:00 UTC"
    expect lines[4] == "No dimming for #2, #3."
  })
}

test "says when a window isn't sure to help" with scenarios {
  with_tool(() => {
    expect advice_for(two_sightings + "nightly 20:00 to 22:00", "--nights 5") == """
      Best of 5 upcoming windows: 2020-01-16 20:00 to 22:00 UTC
      No window is sure to rule out a candidate, but this one has the best chance.

      #2  may dim  2020-01-16 21:00 to 22:00 UTC
      No dimming for #1, #3.

      """
  })
}

test "a window is worth watching if seeing nothing would rule out a candidate" with scenarios {
  with_tool(() => {
    // #1 has to dim in the first window, and #2 may dim up to 50 minutes before it. The other
    // window holds just one minute of the 90 in which #1 may dim.
    log = two_sightings.replace("3d to", "5d to")
      + "window 2020-01-21 21:20 to 2020-01-21 23:40\n"
      + each("", "window 2020-01-16 20:00 to 2020-01-16 21:31")
    expect advice_for(log).lines()[0].ends_with(": 2020-01-21 21:20 to 23:40 UTC")
  })
}

test "the best chance isn't a night when both dim at nearly the same time" with scenarios {
  with_tool(() => {
    log = """
      zone UTC
      period 48h to 50h
      seen 2026-06-26 23:01 +- 60m
      seen 2026-10-04 00:08 +- 60m
      """
    expected = """
      2 candidates fit 2 sightings and 0 quiet stretches.

      #  Period in days          Exactly                       Cycle of each sighting
      1  2.0196570 to 2.0230584  142507/70560 to 142747/70560  0 49
      2  2.0617332 to 2.0652055  142507/69120 to 142747/69120  0 48

      Best of 30 upcoming windows: 2027-01-20 20:00 to 2027-01-21 04:00 UTC
      No window is sure to rule out a candidate, but this one has the best chance.

      #1  may dim  2027-01-21 00:36 to 04:00 UTC
      No dimming for #2.

      """
    expect run_command("- {in_2027}", input: log) == CommandResult { stdout: expected }
  })
}

test "the best chance is found among wide predictions that overlap" with scenarios {
  with_tool(() => {
    log = """
      zone UTC
      period 12h to 14h
      seen 2026-07-25 00:48 +- 30m
      seen 2026-08-22 02:53 +- 30m
      """
    expected = """
      8 candidates fit 2 sightings and 0 quiet stretches.

      #  Period in days          Exactly                   Cycle of each sighting
      1  0.5008060 to 0.5022942  8077/16128 to 8101/16128  0 56
      2  0.5099116 to 0.5114268  8077/15840 to 8101/15840  0 55
      3  0.5193544 to 0.5208977  8077/15552 to 8101/15552  0 54
      4  0.5291535 to 0.5307259  8077/15264 to 8101/15264  0 53
      5  0.5393295 to 0.5409322  8077/14976 to 8101/14976  0 52
      6  0.5499046 to 0.5515387  8077/14688 to 8101/14688  0 51
      7  0.5609027 to 0.5625695  8077/14400 to 8101/14400  0 50
      8  0.5723497 to 0.5740505  8077/14112 to 8101/14112  0 49

      Best of 7 upcoming windows: 2027-01-11 20:00 to 2027-01-12 04:00 UTC
      No window is sure to rule out a candidate, but this one has the best chance.

      #1  may dim  2027-01-11 20:00 to 2027-01-12 04:00 UTC
      #3  may dim  2027-01-11 20:00 to 20:49 UTC
      #4  may dim  2027-01-11 20:00 to 21:45 UTC
      #5  may dim  2027-01-11 20:00 to 22:44 UTC
      #6  may dim  2027-01-11 20:00 to 23:45 UTC
      #7  may dim  2027-01-11 20:00 to 2027-01-12 00:49 UTC
      #8  may dim  2027-01-11 20:00 to 2027-01-12 01:55 UTC
      #2  may dim  2027-01-11 20:59 to 2027-01-12 04:00 UTC
      #3  may dim  2027-01-11 22:07 to 2027-01-12 04:00 UTC
      #4  may dim  2027-01-11 23:17 to 2027-01-12 04:00 UTC
      #5  may dim  2027-01-12 00:31 to 04:00 UTC
      #6  may dim  2027-01-12 01:47 to 04:00 UTC
      and 1 more

      """
    expect run_command("- {in_2027} --nights 7", input: log) == CommandResult { stdout: expected }
  })
}

test "says when no window is worth watching" with scenarios {
  with_tool(() => {
    expect advice_for(two_sightings, "--nights 2")
      == "Of 2 upcoming windows, none is likely to tell the candidates apart. "
        + "Add a `window` line, or raise --nights.\n"
    expect advice_for(two_sightings + "window 2020-01-02 00:00 to 2020-01-03 00:00")
      == "There's no upcoming window. Add a `window` or `nightly` line.\n"
  })
}

const none_tells = "none is likely to tell the candidates apart."

test "offers a window in which a timing would narrow wide candidates" with scenarios {
  with_tool(() => {
    log = """
      zone UTC
      period 1d to 10d
      seen 2027-01-01 22:00 +- 10m
      quiet 2027-01-03 20:00 to 2027-01-04 04:00
      """
    expected = """
      2 candidates fit 1 sighting and 1 quiet stretch.

      #  Period in days           Exactly             Cycle of each sighting
      1  1.1215277 to 1.9236112   323/288 to 277/144  0
      2  2.2430555 to 10.0000000  323/144 to 10       0

      Of 30 upcoming windows, {none_tells} Add a `window` line, or raise --nights.
      Another timing may still narrow them: 2027-01-04 20:00 to 2027-01-05 04:00 UTC

      #1  may dim  2027-01-04 20:00 to 2027-01-05 04:00 UTC
      #2  may dim  2027-01-04 20:00 to 2027-01-05 04:00 UTC

      """
    expect run_command("- --now 2027-01-04T12:00:00Z", input: log)
      == CommandResult { stdout: expected }
  })
}

test "offers the soonest and longest window in which the candidates all dim" with scenarios {
  with_tool(() => {
    log = """
      zone UTC
      period 36h to 5d
      seen 2027-01-01 22:00 +- 10m
      seen 2027-01-05T17:00-05:00 +- 10m
      window 2027-01-13 20:00 to 2027-01-14 04:00
      window 2027-01-09 20:00 to 2027-01-09 23:00
      window 2027-01-09 20:00 to 2027-01-10 04:00
      window 2027-01-08 20:00 to 2027-01-09 04:00
      """
    expected = """
      2 candidates fit 2 sightings and 0 quiet stretches.

      #  Period in days          Exactly             Cycle of each sighting
      1  1.9930555 to 2.0069445  287/144 to 289/144  0 2
      2  3.9861111 to 4.0138889  287/72 to 289/72    0 1

      Of 4 upcoming windows, {none_tells} Add a `window` or `nightly` line.
      Another timing may still narrow them: 2027-01-09 20:00 to 2027-01-10 04:00 UTC

      #1  dims  2027-01-09 21:30 to 22:30 UTC
      #2  dims  2027-01-09 21:30 to 22:30 UTC

      """
    expect run_command("- {in_2027}", input: log) == CommandResult { stdout: expected }
  })
}

test "doesn't suggest --nights if she only listed windows" with scenarios {
  with_tool(() => {
    expect advice_for(two_sightings + "window 2020-01-13 00:00 to 2020-01-13 01:00")
      == "Of 1 upcoming window, none is likely to tell the candidates apart. "
        + "Add a `window` or `nightly` line.\n"
  })
}

test "what's suggested in place of a window gets her one, whatever her schedule" with scenarios {
  with_tool(() => {
    nightly = "nightly 20:00 to 04:00\n"
    log = two_sightings.replace("3d to", each("3d to", "8d to"))
      + each("", nightly)
      + each(
        "",
        "window 2020-01-02 00:00 to 2020-01-02 01:00\n",
        "window 2020-01-13 00:00 to 2020-01-13 01:00\n",
      )
    hint = advice_for(log, "--nights {each(0, 2)}")
    if hint.contains("raise --nights") {
      expect advice_for(log, "--nights 30").starts_with("Best of")
    } else {
      expect hint.contains("`nightly` line")
      expect advice_for(log + nightly).starts_with("Best of")
    }
  })
}

test "a lone candidate gets its next dimming" with scenarios {
  with_tool(() => {
    log = two_sightings.replace("3d to", "8d to")
    expect advice_for(log) == """
      Best of 30 upcoming windows: 2020-01-21 20:00 to 2020-01-22 04:00 UTC
      There's only one candidate, and another timing may narrow it.

      #1  dims  2020-01-21 20:30 to 23:30 UTC

      """
    expect advice_for(log, "--nights 3").starts_with("Of 3 upcoming windows, none has a dimming.")
  })
}

test "a sure dimming says so, though another may come just after the window" with scenarios {
  with_tool(() => {
    log = "zone UTC\nperiod 6h to 6h\nseen 2027-01-06 22:10 +- 8m\n"
    expected = """
      1 candidate fits 1 sighting and 0 quiet stretches.

      #  Period in days          Exactly     Cycle of each sighting
      1  0.2500000 to 0.2500000  1/4 to 1/4  0

      Best of 30 upcoming windows: 2027-01-07 20:00 to 2027-01-08 04:00 UTC
      There's only one candidate, and another timing may narrow it.

      #1  dims  2027-01-07 22:02 to 22:18 UTC

      """
    expect run_command("- {in_2027}", input: log) == CommandResult { stdout: expected }
  })
}

test "each of a candidate's predictions is judged by itself" with scenarios {
  with_tool(() => {
    log = "zone UTC\nperiod 4h to 4h\nseen 2027-01-06 20:00 +- 8m\n"
    expected = """
      1 candidate fits 1 sighting and 0 quiet stretches.

      #  Period in days          Exactly     Cycle of each sighting
      1  0.1666666 to 0.1666667  1/6 to 1/6  0

      Best of 30 upcoming windows: 2027-01-07 20:00 to 2027-01-08 04:00 UTC
      There's only one candidate, and another timing may narrow it.

      #1  may dim  2027-01-07 20:00 to 20:08 UTC
      #1  dims     2027-01-07 23:52 to 2027-01-08 00:08 UTC
      #1  may dim  2027-01-08 03:52 to 04:00 UTC

      """
    expect run_command("- {in_2027}", input: log) == CommandResult { stdout: expected }
  })
}

test "a long forecast is cut short, and says so" with scenarios {
  with_tool(() => {
    log = two_sightings.replace("3d to", "2h to") + "window 2020-01-12 20:00 to 2020-01-12 22:00"
    lines = advice_for(log).lines()
    expect lines.size == 17
    expect lines[15].starts_with("and ") and lines[15].ends_with(" more")
    expect lines[16].starts_with("No dimming for ") and lines[16].ends_with(" candidates.")
  })
}

test "says so if nothing fits" with scenarios {
  with_tool(() => {
    expected = """
      No period in the range fits 2 sightings and 1 quiet stretch.
      Look for a mistyped time, or widen the range or the uncertainties.

      Leaving out one line gives 7 near misses.

      #  Line  Off by       Period in days            Exactly           Cycle of each sighting
      1  3     6h00m early  3.0000000 to 3.2569445    3 to 469/144      - 0
      2  3     2h00m late   3.3541666 to 4.8854167    161/48 to 469/96  - 0
      3  3     2h00m late   5.0312500 to 9.7708334    161/32 to 469/48  - 0
      4  3     2h00m late   10.0625000 to 12.0000000  161/16 to 12      - 0
      5  5     -            3.3194444 to 3.3472223    239/72 to 241/72  0 3
      6  5     -            4.9791666 to 5.0208334    239/48 to 241/48  0 2
      7  5     -            9.9583333 to 10.0416667   239/24 to 241/24  0 1

      There's no upcoming window. Add a `window` line, or raise --nights.

      """
    log = two_sightings + "quiet 2020-01-01 20:00 to 2020-01-02 04:00"
    expect run_command("- --nights 0", input: log)
      == CommandResult { exit_code: 1, stdout: expected }
  })
}

test "a vague sighting gets an answer and no warning, if little fits" with scenarios {
  with_tool(() => {
    ran = run_command("- {now}", input: two_sightings + "seen 2020-01-05 00:00 +- 36h")
    expect ran.exit_code == 0 and ran.stdout.starts_with("1 candidate fits 3 sightings")
    expect ran.stderr == ""
  })
}

test "gives up if there are too many possibilities, and prints no list" with scenarios {
  with_tool(() => {
    log = "zone UTC\nperiod 1s to 10d\nseen 2025-01-12 22:44:00 +- 0s\n"
      + each("seen 2026-10-22 22:59:10 +- 0s", "quiet 2026-10-22 22:59:10 to 2026-10-22 22:59:11")
    expect run_command("-", input: log) == CommandResult { exit_code: 3, stderr: "{too_many}\n" }
  })
}

test "prints the list alone if there's too much to compare" with scenarios {
  with_tool(() => {
    expected = """
      1 candidate fits 1 sighting and 0 quiet stretches.

      #  Period in days           Exactly           Cycle of each sighting
      1  0.0000000 to 10.0000000  1/86400000 to 10  0


      """
    too_much = "There's too much to compare to pick a window. "
      + "Raise the shortest period, or offer fewer windows.\n"
    expect run_command("-", input: "zone UTC\nperiod 1ms to 10d\nseen 2025-01-12 22:44 +- 0s")
      == CommandResult { stdout: expected + too_much }
  })
}

test "names the sighting that was read from a fast clock" with scenarios {
  with_tool(() => {
    log = """
      # The third time was read from a clock that was an hour fast.
      zone UTC
      period 1d to 10d

      seen 2025-01-12 22:44 +- 10m
      seen 2025-02-24 22:58 +- 10m
      seen 2025-05-01 22:43 +- 10m
      seen 2025-10-20 22:38 +- 10m
      seen 2026-02-06 21:37 +- 10m
      seen 2026-10-22 22:59 +- 5m

      window 2027-01-09 18:00 to 2027-01-10 02:00
      window 2027-01-19 18:00 to 2027-01-20 02:00
      """
    expected = """
      No period in the range fits 6 sightings and 0 quiet stretches.
      Look for a mistyped time, or widen the range or the uncertainties.

      Leaving out one line gives 2 near misses.

      #  Line  Off by      Period in days          Exactly                 Cycle of each sighting
      1  7     0h51m late  1.4336283 to 1.4336745  162/113 to 31105/21696  0 30 - 196 272 452
      2  7     0h51m late  2.8672566 to 2.8673489  324/113 to 31105/10848  0 15 - 98 136 226

      Best of 2 upcoming windows: 2027-01-09 18:00 to 2027-01-10 02:00 UTC
      Whether you see no dimming or time one to +- 10m, at most 1 of these 2 will be left.

      #1  dims  2027-01-09 19:17 to 19:32 UTC
      No dimming for #2.

      """
    expect run_command("- {in_2027}", input: log)
      == CommandResult { exit_code: 1, stdout: expected }
  })
}

test "a quiet line and a sighting may each be the wrong one" with scenarios {
  with_tool(() => {
    log = """
      zone UTC
      period 3d to 7d
      seen 2026-12-01 22:00 +- 10m
      quiet 2026-12-13 18:00 to 2026-12-13 21:00
      quiet 2026-12-13 21:00 to 2026-12-14 02:00
      seen 2026-12-13 22:00 +- 10m
      seen 2026-12-25 22:00 +- 10m
      window 2027-01-10 20:00 to 2027-01-11 04:00
      """
    expected = """
      No period in the range fits 3 sightings and 1 quiet stretch.
      Look for a mistyped time, or widen the range or the uncertainties.

      Leaving out one line gives 5 near misses.

      #  Line  Off by       Period in days          Exactly               Cycle of each sighting
      1  5     -            3.0000000 to 3.0017362  3 to 1729/576         0 4 8
      2  5     -            3.9976851 to 4.0023149  1727/432 to 1729/432  0 3 6
      3  5     -            5.9965277 to 6.0034723  1727/288 to 1729/288  0 2 4
      4  6     40h58m late  3.4265873 to 3.4305556  1727/504 to 247/72    0 - 7
      5  6     57h26m late  4.7972222 to 4.8027778  1727/360 to 1729/360  0 - 5

      Best of 1 upcoming window: 2027-01-10 20:00 to 2027-01-11 04:00 UTC
      Whether you see no dimming or time one to +- 10m, at most 4 of these 5 will be left.

      #2  dims  2027-01-10 21:36 to 22:24 UTC
      No dimming for #1, #3, #4, #5.

      """
    expect run_command("- {in_2027}", input: log)
      == CommandResult { exit_code: 1, stdout: expected }
  })
}

test "a deleted sighting keeps its place in order of time" with scenarios {
  with_tool(() => {
    log = """
      zone UTC
      period 2.5d to 5d
      seen 2026-12-10 22:00 +- 10m
      seen 2026-11-30 22:00 +- 10m
      seen 2026-12-16 22:00 +- 10m
      seen 2026-12-28 22:00 +- 10m
      seen 2026-12-13 22:00 +- 10m
      window 2027-01-09 20:00 to 2027-01-10 04:00
      """
    expected = """
      No period in the range fits 5 sightings and 0 quiet stretches.
      Look for a mistyped time, or widen the range or the uncertainties.

      Leaving out one line gives 1 near miss.

      #  Line  Off by        Period in days          Exactly               Cycle of each sighting
      1  4     23h40m early  2.9976851 to 3.0023149  1295/432 to 1297/432  - 0 1 2 6

      Best of 1 upcoming window: 2027-01-09 20:00 to 2027-01-10 04:00 UTC
      There's only one possibility, and another timing may narrow it.

      #1  dims  2027-01-09 21:36 to 22:24 UTC

      """
    expect run_command("- {in_2027}", input: log)
      == CommandResult { exit_code: 1, stdout: expected }
  })
}

test "--doubt lists near misses after the candidates" with scenarios {
  with_tool(() => {
    log = """
      zone UTC
      period 2d to 5d
      seen 2026-12-01 22:00 +- 10m
      seen 2026-12-09 22:00 +- 10m
      seen 2026-12-13 22:00 +- 10m
      window 2027-01-08 20:00 to 2027-01-09 04:00
      window 2027-01-10 20:00 to 2027-01-11 04:00
      """
    expected = """
      2 candidates fit 3 sightings and 0 quiet stretches.

      #  Period in days          Exactly             Cycle of each sighting
      1  2.0000000 to 2.0023149  2 to 865/432        0 4 6
      2  3.9953703 to 4.0046297  863/216 to 865/216  0 2 3

      Leaving out one line gives 7 near misses.

      #  Line  Off by        Period in days          Exactly             Cycle of each sighting
      3  3     0h00m         2.0000000 to 2.0069445  2 to 289/144        - 0 2
      4  3     0h00m         3.9861111 to 4.0138889  287/72 to 289/72    - 0 1
      5  4     19h02m late   2.3972222 to 2.4027778  863/360 to 173/72   0 - 5
      6  4     23h50m early  2.9965277 to 3.0034723  863/288 to 865/288  0 - 4
      7  5     0h00m         2.0000000 to 2.0034723  2 to 577/288        0 4 -
      8  5     31h36m early  2.6620370 to 2.6712963  575/216 to 577/216  0 3 -
      9  5     0h00m         3.9930555 to 4.0069445  575/144 to 577/144  0 2 -

      Best of 2 upcoming windows: 2027-01-08 20:00 to 2027-01-09 04:00 UTC
      Whether you see no dimming or time one to +- 10m, at most 6 of these 9 will be left.

      #1  dims  2027-01-08 21:50 to 22:54 UTC
      #3  dims  2027-01-08 21:50 to 2027-01-09 00:20 UTC
      #7  dims  2027-01-08 21:50 to 23:25 UTC
      No dimming for #2, #4, #5, #6, #8, #9.

      """
    expect run_command("- {in_2027} --doubt", input: log) == CommandResult { stdout: expected }
  })
}

test "says so if no one line is to blame" with scenarios {
  with_tool(() => {
    log = """
      zone UTC
      period 71h to 73h
      seen 2026-12-01 22:00 +- 5m
      seen 2026-12-04 22:00 +- 5m
      seen 2026-12-08 22:00 +- 5m
      seen 2026-12-11 22:00 +- 5m
      window 2027-01-09 20:00 to 2027-01-10 04:00
      """
    expected = """
      No period in the range fits 4 sightings and 0 quiet stretches.
      Look for a mistyped time, or widen the range or the uncertainties.

      Leaving out one line gives 0 near misses.

      """
    expect run_command("- {in_2027}", input: log)
      == CommandResult { exit_code: 1, stdout: expected }
  })
}

test "her only sighting is never left out" with scenarios {
  with_tool(() => {
    log = """
      zone UTC
      period 1d to 10d
      seen 2027-01-01 22:00 +- 10m
      quiet 2027-01-03 20:00 to 2027-01-04 04:00
      window 2027-01-05 20:00 to 2027-01-06 04:00
      """
    expected = """
      2 candidates fit 1 sighting and 1 quiet stretch.

      #  Period in days           Exactly             Cycle of each sighting
      1  1.1215277 to 1.9236112   323/288 to 277/144  0
      2  2.2430555 to 10.0000000  323/144 to 10       0

      Leaving out one line gives 1 near miss.

      #  Line  Off by  Period in days           Exactly  Cycle of each sighting
      3  4     -       1.0000000 to 10.0000000  1 to 10  0

      There's no upcoming window. Add a `window` or `nightly` line.

      """
    expect run_command("- {in_2027} --doubt", input: log) == CommandResult { stdout: expected }
  })
}

test "with no near miss, the advice is about candidates" with scenarios {
  with_tool(() => {
    log = """
      zone UTC
      period 3d to 5d
      seen 2026-12-01 22:00 +- 10m
      seen 2026-12-01 22:00 +- 10m
      seen 2026-12-09 22:00 +- 10m
      seen 2026-12-09 22:00 +- 10m
      quiet 2026-12-02 20:00 to 2026-12-03 04:00
      window 2027-01-10 20:00 to 2027-01-11 04:00
      """
    expected = """
      1 candidate fits 4 sightings and 1 quiet stretch.

      #  Period in days          Exactly             Cycle of each sighting
      1  3.9930555 to 4.0069445  575/144 to 577/144  0 0 2 2

      Leaving out one line gives 0 near misses.

      Best of 1 upcoming window: 2027-01-10 20:00 to 2027-01-11 04:00 UTC
      There's only one candidate, and another timing may narrow it.

      #1  dims  2027-01-10 20:30 to 23:30 UTC

      """
    expect run_command("- {in_2027} --doubt", input: log) == CommandResult { stdout: expected }
  })
}

test "with too much to check, the advice is for the candidates alone" with scenarios {
  with_tool(() => {
    log = """
      zone UTC
      period 10m to 700d
      seen 2025-01-01 00:00 +- 0s
      seen 2025-01-01 00:10 +- 0s
      seen 2026-11-27 00:00 +- 0s
      window 2027-01-08 20:11 to 2027-01-08 20:19
      """
    expected = """
      1 candidate fits 3 sightings and 0 quiet stretches.

      #  Period in days          Exactly         Cycle of each sighting
      1  0.0069444 to 0.0069445  1/144 to 1/144  0 1 100080

      There's too much to check for near misses.

      Of 1 upcoming window, none has a dimming. Add a `window` or `nightly` line.

      """
    expect run_command("- {in_2027} --doubt", input: log) == CommandResult { stdout: expected }
  })
}

test "with too much to check and no candidate, nothing follows" with scenarios {
  with_tool(() => {
    log = """
      zone UTC
      period 1s to 10d
      seen 2025-01-12 22:44:00 +- 0s
      seen 2026-10-22 22:59:10 +- 0s
      quiet 2026-01-01 00:00 to 2026-02-01 00:00
      """
    expected = """
      No period in the range fits 2 sightings and 1 quiet stretch.
      Look for a mistyped time, or widen the range or the uncertainties.

      There's too much to check for near misses.

      """
    expect run_command("-", input: log) == CommandResult { exit_code: 1, stdout: expected }
  })
}

test "any advice about near misses calls them possibilities" with scenarios {
  with_tool(() => {
    log = two_sightings.replace("3d to", "8d to")
    expect run_command("- {now} --doubt --nights 1", input: log).stdout
      .contains("\nNo window is sure to rule out a possibility, but this one has the best chance.")

    // None of them can dim then, whichever sighting is left out.
    soon = "window 2020-01-14 00:00 to 2020-01-14 01:00"
    expect run_command("- {now} --doubt", input: log + soon).stdout
      .contains("\nOf 1 upcoming window, none is likely to tell the possibilities apart.")
  })
}

test "a new timing's uncertainty comes from the whole log" with scenarios {
  with_tool(() => {
    // Without the wrong sighting, the median would be 20m.
    log = """
      zone UTC
      period 1d to 3d
      seen 2019-12-02 22:00 +- 1m
      seen 2019-12-14 22:00 +- 20m
      seen 2019-12-14 23:00 +- 2m
      """
    expect run_command("- {now}", input: log).stdout.contains("time one to +- 2m,")
  })
}

fn refusal(message: Str) -> CommandResult {
  CommandResult { exit_code: 2, stderr: "eclipses: {message}\n" }
}

test "refuses a log that it can't read" with scenarios {
  with_tool(() => {
    expect run_command("x") == refusal(`"x": no such file or folder`)
    expect run_command("-", input: "zone UTC")
      == refusal("the log needs a line such as `period 12h to 10d`")
    expect run_command("-", input: two_sightings + "seen 9000-01-01 22:00 +- 1m")
      == refusal("line 5: that hasn't happened yet")
  })
}

test "refuses a range that ends at her own zone's offset" with scenarios {
  with_tool(() => {
    log = """
      zone America/New_York
      period 2d to 4d
      seen 2026-12-01 04:45 +- 5m
      seen 2026-12-04 04:30-05:00 +- 5m
      """
    expect run_command("-", input: log) == refusal("line 4: {logbook.Problem.like_a_range.message}")
  })
}

test "an end without a date may be in the next day or year" with scenarios {
  with_tool(() => {
    log = """
      zone UTC
      period 1d to 7d
      seen 2026-12-22 01:00 +- 10m
      seen 2026-12-28 01:00 +- 10m
      quiet 2026-12-30 22:00 to 02:00
      quiet 2026-12-31 22:00 to 02:00
      window 2027-01-10 22:00 to 03:00
      window 2027-01-13 18:00 to 00:30
      """
    expected = """
      2 candidates fit 2 sightings and 2 quiet stretches.

      #  Period in days          Exactly             Cycle of each sighting
      1  1.1972222 to 1.2027778  431/360 to 433/360  0 5
      2  5.9861111 to 6.0138889  431/72 to 433/72    0 1

      Best of 2 upcoming windows: 2027-01-13 18:00 to 2027-01-14 00:30 UTC
      Whether you see no dimming or time one to +- 10m, at most 1 of these 2 will be left.

      #1  dims  2027-01-13 19:06 to 21:18 UTC
      No dimming for #2.

      """
    expect run_command("- {in_2027}", input: log) == CommandResult { stdout: expected }
  })
}

test "refuses an end that's the same as the start" with scenarios {
  with_tool(() => {
    log = """
      zone UTC
      period 1d to 7d
      seen 2026-12-20 23:00 +- 10m
      seen 2026-12-26 23:00 +- 10m
      quiet 2026-12-28 20:00 to 20:00
      """
    expect run_command("- {in_2027}", input: log)
      == refusal("line 5: a stretch has to end after it starts")
  })
}

test "refuses a start without a date" with scenarios {
  with_tool(() => {
    log = """
      zone UTC
      period 1d to 7d
      seen 2026-12-20 23:00 +- 10m
      seen 2026-12-26 23:00 +- 10m
      window 2027-01-10 20:00 to 23:00
      quiet 20:00 to 23:00
      """
    expect run_command("- {in_2027}", input: log)
      == refusal("line 6: {logbook.Problem.bad_time.message}")
  })
}

test "a window can be pasted with its clock's name" with scenarios {
  with_tool(() => {
    log = """
      zone Europe/Berlin
      period 1d to 7d
      seen 2026-12-20 23:00 +- 10m
      seen 2026-12-26 23:00 +- 10m
      quiet 2026-12-29 20:00 to 2026-12-30 02:00 CET
      window 2027-01-09 20:00 to 2027-01-10 02:00 CET
      """
    expected = """
      3 candidates fit 2 sightings and 1 quiet stretch.

      #  Period in days          Exactly             Cycle of each sighting
      1  1.1972222 to 1.2027778  431/360 to 433/360  0 5
      2  1.9953703 to 2.0046297  431/216 to 433/216  0 3
      3  5.9861111 to 6.0138889  431/72 to 433/72    0 1

      Best of 1 upcoming window: 2027-01-09 20:00 to 2027-01-10 02:00 CET
      Whether you see no dimming or time one to +- 10m, at most 2 of these 3 will be left.

      #2  dims  2027-01-09 22:03 to 23:57 CET
      No dimming for #1, #3.

      """
    expect run_command("- {in_2027}", input: log) == CommandResult { stdout: expected }
  })
}

test "a pasted window may have no date at its end, or seconds" with scenarios {
  with_tool(() => {
    log = """
      zone UTC
      period 1d to 7d
      seen 2026-12-20 23:00 +- 10m
      seen 2026-12-26 23:00 +- 10m
      quiet 2026-12-28 20:00 to 23:45 UTC  # pasted
      window 2027-01-07 21:00 to 23:59:30
      window 2027-01-10 21:00 to 01:30:30
      """
    expected = """
      4 candidates fit 2 sightings and 1 quiet stretch.

      #  Period in days          Exactly             Cycle of each sighting
      1  1.1972222 to 1.2027778  431/360 to 433/360  0 5
      2  1.4965277 to 1.5034723  431/288 to 433/288  0 4
      3  2.9930555 to 3.0069445  431/144 to 433/144  0 2
      4  5.9861111 to 6.0138889  431/72 to 433/72    0 1

      Best of 2 upcoming windows: 2027-01-10 21:00 to 2027-01-11 01:30:30 UTC
      Whether you see no dimming or time one to +- 10m, at most 2 of these 4 will be left.

      #2  dims  2027-01-10 22:00 to 2027-01-11 00:00 UTC
      #3  dims  2027-01-10 22:00 to 2027-01-11 00:00 UTC
      No dimming for #1, #4.

      """
    expect run_command("- {in_2027}", input: log) == CommandResult { stdout: expected }
  })
}

test "short stretches join, and are left out one at a time" with scenarios {
  with_tool(() => {
    log = """
      zone Europe/Berlin
      period 2d to 4d
      seen 2026-12-20 23:00 +- 10m
      seen 2026-12-26 23:00 +- 10m
      quiet 2026-12-22 21:00 to 00:00 CET
      quiet 2026-12-23 22:00 to 23:00
      quiet 2026-12-23 23:00 to 01:00
      window 2027-01-10 19:00 to 00:30 CET
      """
    expected = """
      No period in the range fits 2 sightings and 2 quiet stretches.
      Look for a mistyped time, or widen the range or the uncertainties.

      Leaving out one line gives 7 near misses.

      #  Line  Off by       Period in days          Exactly             Cycle of each sighting
      1  3     2h55m late   2.0381944 to 2.9236112  587/288 to 421/144  - 0
      2  3     1h50m late   3.0347222 to 3.9652778  437/144 to 571/144  - 0
      3  4     1h50m late   2.0347222 to 2.9652778  293/144 to 427/144  0 -
      4  4     3h50m early  3.0763888 to 4.0000000  443/144 to 4        0 -
      5  5     -            2.0000000 to 2.0046297  2 to 433/216        0 3
      6  6     -            2.9930555 to 3.0069445  431/144 to 433/144  0 2
      7  7     -            2.9930555 to 3.0069445  431/144 to 433/144  0 2

      Best of 1 upcoming window: 2027-01-10 19:00 to 2027-01-11 00:30 CET
      Whether you see no dimming or time one to +- 10m, at most 6 of these 7 will be left.

      #1  may dim  2027-01-10 19:00 to 2027-01-11 00:30 CET
      #2  may dim  2027-01-10 19:00 to 2027-01-11 00:30 CET
      #3  may dim  2027-01-10 19:00 to 2027-01-11 00:30 CET
      #4  may dim  2027-01-10 19:00 to 2027-01-11 00:30 CET
      #6  dims     2027-01-10 22:00 to 2027-01-11 00:00 CET
      #7  dims     2027-01-10 22:00 to 2027-01-11 00:00 CET
      No dimming for #5.

      """
    expect run_command("- {in_2027}", input: log)
      == CommandResult { exit_code: 1, stdout: expected }
  })
}

test "a pasted night may be the wrong line" with scenarios {
  with_tool(() => {
    log = """
      zone UTC
      period 2.5d to 4d
      seen 2026-12-20 23:00 +- 10m
      seen 2026-12-26 23:00 +- 10m
      seen 2027-01-01 23:00 +- 10m
      quiet 2026-12-23 22:00 to 01:00 UTC
      window 2027-01-10 22:00 to 01:00 UTC
      """
    expected = """
      No period in the range fits 3 sightings and 1 quiet stretch.
      Look for a mistyped time, or widen the range or the uncertainties.

      Leaving out one line gives 2 near misses.

      #  Line  Off by       Period in days          Exactly             Cycle of each sighting
      1  4     47h50m late  3.9953703 to 4.0000000  863/216 to 4        0 - 3
      2  6     -            2.9965277 to 3.0034723  863/288 to 865/288  0 2 4

      Best of 1 upcoming window: 2027-01-10 22:00 to 2027-01-11 01:00 UTC
      Whether you see no dimming or time one to +- 10m, at most 1 of these 2 will be left.

      #2  dims  2027-01-10 22:35 to 23:25 UTC
      No dimming for #1.

      """
    expect run_command("- {in_2027}", input: log)
      == CommandResult { exit_code: 1, stdout: expected }
  })
}

test "refuses a pasted night that isn't over" with scenarios {
  with_tool(() => {
    log = """
      zone UTC
      period 1d to 7d
      seen 2026-12-20 23:00 +- 10m
      seen 2026-12-26 23:00 +- 10m
      quiet 2026-12-28 20:00 to 23:00
      quiet 2027-01-07 04:00 to 13:00 UTC
      """
    expect run_command("- {in_2027}", input: log) == refusal("line 6: that hasn't happened yet")
  })
}

test "her night can be pasted back, even if the clocks go back in it" with scenarios {
  with_tool(() => {
    (name, hours, printed) = each(
      ("Europe/Berlin", "20:00 to 02:30", "2026-10-24 20:00 to 2026-10-25 02:30 CEST"),
      ("Europe/Berlin", "20:00 to 04:00", "2026-10-24 20:00 CEST to 2026-10-25 04:00 CET"),
      ("Europe/Berlin", "02:30 to 06:00", "2026-10-25 02:30 to 06:00 CET"),
      ("America/Nuuk", "20:00 to 04:00", "2026-10-24 20:00 -01 to 2026-10-25 04:00 -02"),
    )
    log = "zone {name}\nperiod 1h to 1h\nseen 2026-10-01 22:10 +- 1m\n"
    options = "--now 2026-10-24T12:00:00Z --nights 1"
    sent = run_command("- {options}", input: log + "nightly {hours}")
    expect sent.stdout.contains("window: {printed}\n")
    expect run_command("- {options}", input: log + "window {printed}") == sent
  })
}

const two_in_december = """
  period 2d to 3d
  seen 2026-12-19 03:00 +- 10m
  seen 2026-12-24 03:00 +- 10m

  """

test "refuses an end without a date that could add a day to the stretch" with scenarios {
  with_tool(() => {
    (name, fine, unclear, line) = each(
      ("Europe/Berlin", "", "2026-12-28T20:00Z to 20:30", 5),
      ("Asia/Tokyo", "quiet 2026-12-27 02:00 to 04:00+09:00\n", "2026-12-28 02:00 to 19:00Z", 6),
      (
        "Europe/Berlin",
        "quiet 2026-10-25 02:15 to 02:45 CET\n",
        "2026-10-25 02:45 to 02:15 CET",
        6,
      ),
    )
    log = "zone {name}\n{two_in_december}{fine}{each("quiet", "window")} {unclear}\n"
    ran = run_command("- {in_2027}", input: log)
    expect ran.exit_code == 2 and ran.stdout == ""
    expect ran.stderr.starts_with("eclipses: line {line}: ") and ran.stderr.contains(", so add ")
  })
}

test "a stretch may have offsets if it's all on one clock, or has both dates" with scenarios {
  with_tool(() => {
    stretches = """
      quiet 2026-12-28T20:00Z to 20:30Z
      quiet 2026-12-27 22:00+01:00 to 01:00
      quiet 2026-10-25 02:45+02:00 to 02:15+01:00
      quiet 2026-12-22T20:00Z to 2026-12-22 23:30
      window 2027-01-07T23:00Z to 05:00Z
      """
    expected = """
      2 candidates fit 2 sightings and 4 quiet stretches.

      #  Period in days          Exactly                Cycle of each sighting
      1  2.4930555 to 2.5015915  359/144 to 17291/6912  0 2
      2  2.5020517 to 2.5069445  15853/6336 to 361/144  0 2

      Best of 1 upcoming window: 2027-01-08 00:00 to 06:00 CET
      No window is sure to rule out a candidate, but this one has the best chance.

      #1  dims  2027-01-08 01:50 to 03:24 CET
      #2  dims  2027-01-08 03:13 to 04:10 CET

      """
    expect run_command("- {in_2027}", input: "zone Europe/Berlin\n{two_in_december}{stretches}")
      == CommandResult { stdout: expected }
  })
}

test "a printed period can be pasted back" with scenarios {
  with_tool(() => {
    log = """
      zone Europe/Berlin
      period 2.8672658d to 2.8673001d
      seen 2025-01-12 22:44 +- 10m
      seen 2025-10-20 23:31 +- 15m
      seen 2026-02-06 21:40 +- 10m
      seen 2026-10-23 00:02 +- 5m
      quiet 2025-01-13 19:30 to 2025-01-14 02:00
      quiet 2025-10-24 21:00 to 2025-10-25 03:00
      nightly 20:00 to 02:00
      """
    expected = """
      1 candidate fits 4 sightings and 2 quiet stretches.

      #  Period in days          Exactly                             Cycle of each sighting
      1  2.8672658 to 2.8673001  311041/108480 to 28673001/10000000  0 98 136 226

      Best of 30 upcoming windows: 2027-01-16 20:00 to 2027-01-17 02:00 CET
      There's only one candidate, and another timing may narrow it.

      #1  dims  2027-01-16 23:22 to 23:35 CET

      """
    expect run_command("- {in_2027}", input: log) == CommandResult { stdout: expected }
  })
}

test "an uncertainty can't be as fine as a printed period" with scenarios {
  with_tool(() => {
    log = "zone UTC\nperiod 2.8672658d to 2.8673581d\nseen 2027-01-01 22:00 +- 0.0069444d"
    expect run_command("-", input: log)
      == refusal("line 3: times and lengths have to be whole milliseconds")
  })
}

type Seconds = Int where 20_000 <= it <= 800_000
type Gap = Int where 1 <= it <= 80
type Error = Int where -600 <= it <= 600
type Timings = List<(Gap, Error)> where 1 <= it.size <= 4

fn at_second(second: Int) -> Text { time.format(Moment.from_seconds(second)) }

test "a simulated star is among the candidates, and its forecast comes true" (
  period: Seconds,
  timings: Timings,
  hours_to_wait: u8,
) {
  epoch = 1_700_000_000
  var text = "zone Europe/Berlin\nperiod 4h to 10d\nseen {at_second(epoch)} +- 1m\n"
  var cycles: List<Int> = [0], cycle = 0
  for (gap, error) in timings {
    // She watched right up to one dimming, and then timed a later one.
    next = epoch + (cycle + 1) * period
    text.add("quiet {at_second(next - 3600)} to {at_second(next)}\n")
    cycle += gap
    text.add("seen {at_second(epoch + cycle * period + error)} +- 10m\n")
    cycles.push(cycle)
  }

  last = (epoch + cycle * period) * 1000
  today = last + (Int(hours_to_wait) + 1) * 3_600_000
  log = logbook.parse(text, today)
  truth = periods(period * 1000, period * 1000)
  matching = solver.solve(log.evidence).filter(candidate => {
    candidate.cycles == cycles and candidate.periods.joined(truth) is not none
  })

  expect matching.size == 1

  for window in log.schedule.upcoming(log.zone, today, 5) {
    forecast = Forecast(matching[0], window, 0)
    dimming = last + (window.start - last).ceil_div(period * 1000) * period * 1000
    if dimming <= window.end {
      expect forecast.dimmings_in(window).any(times => times.start <= dimming <= times.end)
    } else {
      expect forecast.may_stay_quiet
    }
  }
}

// Reads the words of "2020-01-16 21:00 to 23:00 UTC", whose end may have a date too, as seconds.
fn printed_stretch(words: [Str]) -> (Int, Int) {
  end_date = if words.size == 6 { words[3] } else { words[0] }
  (second_of(words[0], words[1]), second_of(end_date, words[words.size - 2]))
}

fn second_of(date: Str, clock: Str) -> Int {
  seconds = if clock.size == 5 { ":00" } else { "" }
  (time.parse("{date}T{clock}{seconds}Z") else panic("a printed time is valid")).seconds()
}

// Compares a printed fraction of a day with some seconds. The sign of the result says which is
// more.
fn excess(days: Str, seconds: Int) -> i128 {
  (over, under) = days.cut('/')
  i128.parse(over) * 86_400 - i128.parse(under else "1") * seconds
}

type FewTimings = List<(Gap, Error)> where it.size <= 3
type Hour = Int where 0 <= it <= 23

test "what's printed of a simulated star comes true" (
  period: Seconds,
  timings: FewTimings,
  hours_to_wait: u8,
  dusk: Hour,
) with scenarios {
  // A damaged log would be about some other star.
  run_as_written()

  epoch = 1_700_000_000
  var text = "zone UTC\nperiod {period * 9 / 10}s to {period * 11 / 10}s\n"
  text.add("nightly {dusk.zero_pad(2)}:00 to {((dusk + 6) % 24).zero_pad(2)}:00\n")
  text.add("seen {at_second(epoch)} +- 1m\n")
  var cycles = "0", cycle = 0
  for (gap, error) in timings {
    cycle += gap
    text.add("seen {at_second(epoch + cycle * period + error)} +- 10m\n")
    cycles.add(" {cycle}")
  }

  today = epoch + cycle * period + (Int(hours_to_wait) + 1) * 3600
  with_tool(() => {
    ran = run_command("- --now {at_second(today)}", input: text)
    expect ran.exit_code == 0
    parts = ran.stdout.split_text("\n\n").list()
    rows = parts[1].lines()[1..]
      .map(line => line.words().list())
      .filter(row => row[7..].join(" ") == cycles)
    expect rows.size == 1 and excess(rows[0][4], period) <= 0 <= excess(rows[0][6], period)
    offer = parts[2].cut_text(": ").1 else {
      expect parts[2].starts_with("Of 30 upcoming windows, none")
      return
    }

    (start, end) = printed_stretch(offer.lines()[0].words().list())
    expect end > today and end % 86_400 == (dusk + 6) % 24 * 3600
    expect start == max(end - 6 * 3600, today)

    var dimmings = List<Int>()
    for each in (max(start, today) - epoch).ceil_div(period)..=(end - epoch) / period {
      dimmings.push(epoch + each * period)
    }

    expect_predicted(parts[3].lines(), "#{rows[0][0]}", dimmings)
  })
}

fn expect_predicted(advice: [Str], number: Str, dimmings: [Int]) {
  var predicted = List<(Int, Int)>()
  for line in advice {
    words = line.words().map(word => word.trim_suffix(",").trim_suffix("."))
    if not words.has(number) { continue }
    if words[0] == "No" {
      expect dimmings.is_empty()
    } else if words[1] == "dims" {
      expect not dimmings.is_empty()
      predicted.push(printed_stretch(words[2..]))
    } else {
      predicted.push(printed_stretch(words[3..]))
    }
  }

  is_cut_short = advice.any(line => line.ends_with(" more"))
  expect is_cut_short or dimmings.all(at => predicted.any(((from, to)) => from <= at <= to))
}

type Minutes = Int where 0 <= it <= 12

// The period is fixed and the log is in whole minutes, so a star for each half minute is all that
// can differ. A quiet stretch may cut them into two groups.
test "a prediction says `dims` just if every star that fits dims then, inside the window" (
  minutes: Minutes,
  margin: Minutes,
  quiet_at: Minutes?,
  wait: Minutes,
  length: Minutes,
) with scenarios {
  run_as_written()

  epoch = 1_700_000_040
  period = 60 * (3 + minutes)
  start = epoch + 60 * (100 + wait)
  end = start + 60 * (1 + 3 * length)
  var text = "zone UTC\nperiod {period}s to {period}s\nseen {at_second(epoch)} +- {margin / 2}m\n"
  text.add("window {at_second(start)} to {at_second(end)}\n")
  var stars = List.filled_by(margin / 2 * 4 + 1, half => epoch - margin / 2 * 60 + 30 * half)
  if quiet_at is some(minute) {
    from = epoch + 60 * (30 + minute)
    text.add("quiet {at_second(from)} to {at_second(from + 60)}\n")
    stars.retain(star => not dims_between(star, period, from + 1, from + 59))
  }

  with_tool(() => {
    ran = run_command("- --now {at_second(start)}", input: text)
    expect ran.exit_code == if stars.is_empty() { 1 } else { 0 }
    if stars.is_empty() { return }

    for line in ran.stdout.lines().filter(line => line.starts_with("#1 ")) {
      words = line.words().list()
      says_dims = words[1] == "dims"
      (from, to) = printed_stretch(words[if says_dims { 2 } else { 3 }..])
      expect says_dims
        == stars.all(star => dims_between(star, period, max(from, start + 1), min(to, end - 1)))
    }
  })
}

// Both ends are included.
fn dims_between(epoch: Int, period: Int, from: Int, to: Int) -> Bool {
  from + (epoch - from).floor_mod(period) <= to
}

test "without --now, it plans from the clock" with scenarios {
  with_tool(() => {
    // A test's clock starts just after 09:00 on 2027-03-01.
    log = "zone UTC\nperiod 1d to 1d\nseen 2020-01-01 22:00 +- 30m"
    expect run_command("-", input: log).stdout
      .ends_with("#1  dims  2027-03-01 21:30 to 22:30 UTC\n")
    expect run_command("-", input: "{log}\nnightly 08:00 to 23:00").stdout
      .contains("windows: 2027-03-01 09:00 to 23:00 UTC\n")
  })
}

// A Duration holds a little over 36,000 years, and a longer length is refused as it is read.
test "the ends of the calendar, and extreme lengths, don't overflow" with scenarios {
  with_tool(() => {
    log = each(
      "period 1000y to 36000y\nseen 0000-01-01 00:00 +- 0s\nseen 9999-12-30 00:00 +- 1ms",
      "period 36000y to 36000y\nseen 0000-01-01 00:00 +- 36000y",
      "period 1y to 36000y\nseen 0000-01-11 00:00 +- 0s",
      "period 1ms to 1ms\nseen 0000-01-01 00:00 +- 0s\nseen 9999-12-30 00:00 +- 0s\n"
        + "window 9999-12-30 12:00:00 to 9999-12-30 12:00:01",
    )
    ran = run_command("- --now 9999-12-30T00:00:00Z", input: "zone Pacific/Kiritimati\n{log}")
    expect ran.exit_code == 0 and ran.stdout.contains("upcoming window")
  })
}
