// What the command says when a line of the log may be wrong.
import server/scenarios { CommandResult, run_command }
import ../main { in_2027, now, two_sightings, with_tool }

// When nothing fits

test "says so if nothing fits" with scenarios {
  with_tool(() => {
    expected = """
      No period in the range fits 2 sightings and 1 quiet stretch.
      Look for a mistyped time, or widen the range or the uncertainties.

      Leaving out one line gives 7 near misses.

      #  Line  Off by       Period in days            Exactly           Cycle of each sighting
      1  3     6h00m early  3.0000000 to 3.2569445    3 to 469/144      - 0
      2  3     2h00m late   3.3541666 to 4.8854167    161/48 to 469/96  - 0
      3  3     2h00m late   5.0312500 to 9.7708334    161/32 to 469/48  - 0
      4  3     2h00m late   10.0625000 to 12.0000000  161/16 to 12      - 0
      5  5     -            3.3194444 to 3.3472223    239/72 to 241/72  0 3
      6  5     -            4.9791666 to 5.0208334    239/48 to 241/48  0 2
      7  5     -            9.9583333 to 10.0416667   239/24 to 241/24  0 1

      There's no upcoming window. Add a `window` line, or raise --nights.

      """
    log = two_sightings + "quiet 2020-01-01 20:00 to 2020-01-02 04:00"
    expect run_command("- --nights 0", input: log)
      == CommandResult { exit_code: 1, stdout: expected }
  })
}

test "names the sighting that was read from a fast clock" with scenarios {
  with_tool(() => {
    log = """
      # The third time was read from a clock that was an hour fast.
      zone UTC
      period 1d to 10d

      seen 2025-01-12 22:44 +- 10m
      seen 2025-02-24 22:58 +- 10m
      seen 2025-05-01 22:43 +- 10m
      seen 2025-10-20 22:38 +- 10m
      seen 2026-02-06 21:37 +- 10m
      seen 2026-10-22 22:59 +- 5m

      window 2027-01-09 18:00 to 2027-01-10 02:00
      window 2027-01-19 18:00 to 2027-01-20 02:00
      """
    expected = """
      No period in the range fits 6 sightings and 0 quiet stretches.
      Look for a mistyped time, or widen the range or the uncertainties.

      Leaving out one line gives 2 near misses.

      #  Line  Off by      Period in days          Exactly                 Cycle of each sighting
      1  7     0h51m late  1.4336283 to 1.4336745  162/113 to 31105/21696  0 30 - 196 272 452
      2  7     0h51m late  2.8672566 to 2.8673489  324/113 to 31105/10848  0 15 - 98 136 226

      Best of 2 upcoming windows: 2027-01-09 18:00 to 2027-01-10 02:00 UTC
      Whether you see no dimming or time one to +- 10m, at most 1 of these 2 will be left.

      #1  dims  2027-01-09 19:17 to 19:32 UTC
      No dimming for #2.

      """
    expect run_command("- {in_2027}", input: log)
      == CommandResult { exit_code: 1, stdout: expected }
  })
}

test "a quiet line and a sighting may each be the wrong one" with scenarios {
  with_tool(() => {
    log = """
      zone UTC
      period 3d to 7d
      seen 2026-12-01 22:00 +- 10m
      quiet 2026-12-13 18:00 to 2026-12-13 21:00
      quiet 2026-12-13 21:00 to 2026-12-14 02:00
      seen 2026-12-13 22:00 +- 10m
      seen 2026-12-25 22:00 +- 10m
      window 2027-01-10 20:00 to 2027-01-11 04:00
      """
    expected = """
      No period in the range fits 3 sightings and 1 quiet stretch.
      Look for a mistyped time, or widen the range or the uncertainties.

      Leaving out one line gives 5 near misses.

      #  Line  Off by       Period in days          Exactly               Cycle of each sighting
      1  5     -            3.0000000 to 3.0017362  3 to 1729/576         0 4 8
      2  5     -            3.9976851 to 4.0023149  1727/432 to 1729/432  0 3 6
      3  5     -            5.9965277 to 6.0034723  1727/288 to 1729/288  0 2 4
      4  6     40h58m late  3.4265873 to 3.4305556  1727/504 to 247/72    0 - 7
      5  6     57h26m late  4.7972222 to 4.8027778  1727/360 to 1729/360  0 - 5

      Best of 1 upcoming window: 2027-01-10 20:00 to 2027-01-11 04:00 UTC
      Whether you see no dimming or time one to +- 10m, at most 4 of these 5 will be left.

      #2  dims  2027-01-10 21:36 to 22:24 UTC
      No dimming for #1, #3, #4, #5.

      """
    expect run_command("- {in_2027}", input: log)
      == CommandResult { exit_code: 1, stdout: expected }
  })
}

test "a deleted sighting keeps its place in order of time" with scenarios {
  with_tool(() => {
    log = """
      zone UTC
      period 2.5d to 5d
      seen 2026-12-10 22:00 +- 10m
      seen 2026-11-30 22:00 +- 10m
      seen 2026-12-16 22:00 +- 10m
      seen 2026-12-28 22:00 +- 10m
      seen 2026-12-13 22:00 +- 10m
      window 2027-01-09 20:00 to 2027-01-10 04:00
      """
    expected = """
      No period in the range fits 5 sightings and 0 quiet stretches.
      Look for a mistyped time, or widen the range or the uncertainties.

      Leaving out one line gives 1 near miss.

      #  Line  Off by        Period in days          Exactly               Cycle of each sighting
      1  4     23h40m early  2.9976851 to 3.0023149  1295/432 to 1297/432  - 0 1 2 6

      Best of 1 upcoming window: 2027-01-09 20:00 to 2027-01-10 04:00 UTC
      There's only one possibility, and another timing may narrow it.

      #1  dims  2027-01-09 21:36 to 22:24 UTC

      """
    expect run_command("- {in_2027}", input: log)
      == CommandResult { exit_code: 1, stdout: expected }
  })
}

test "says so if no one line is to blame" with scenarios {
  with_tool(() => {
    log = """
      zone UTC
      period 71h to 73h
      seen 2026-12-01 22:00 +- 5m
      seen 2026-12-04 22:00 +- 5m
      seen 2026-12-08 22:00 +- 5m
      seen 2026-12-11 22:00 +- 5m
      window 2027-01-09 20:00 to 2027-01-10 04:00
      """
    expected = """
      No period in the range fits 4 sightings and 0 quiet stretches.
      Look for a mistyped time, or widen the range or the uncertainties.

      Leaving out one line gives 0 near misses.

      """
    expect run_command("- {in_2027}", input: log)
      == CommandResult { exit_code: 1, stdout: expected }
  })
}

test "a wrong line that's written twice is two wrong lines" with scenarios {
  with_tool(() => {
    log = """
      zone UTC
      period 2.5d to 3.5d
      seen 2026-12-20 22:00 +- 10m
      seen 2026-12-26 22:00 +- 10m
      seen 2027-01-01 22:00 +- 10m

      """
    wrong = "quiet 2026-12-23 20:00 to 02:00 UTC\n"
    expect run_command("- {in_2027}", input: log + wrong).stdout.contains("gives 1 near miss.")
    expect run_command("- {in_2027}", input: log + wrong + wrong).stdout
      .ends_with("gives 0 near misses.\n")
  })
}

test "short stretches join, and are left out one at a time" with scenarios {
  with_tool(() => {
    log = """
      zone Europe/Berlin
      period 2d to 4d
      seen 2026-12-20 23:00 +- 10m
      seen 2026-12-26 23:00 +- 10m
      quiet 2026-12-22 21:00 to 00:00 CET
      quiet 2026-12-23 22:00 to 23:00
      quiet 2026-12-23 23:00 to 01:00
      window 2027-01-10 19:00 to 00:30 CET
      """
    expected = """
      No period in the range fits 2 sightings and 2 quiet stretches.
      Look for a mistyped time, or widen the range or the uncertainties.

      Leaving out one line gives 7 near misses.

      #  Line  Off by       Period in days          Exactly             Cycle of each sighting
      1  3     2h55m late   2.0381944 to 2.9236112  587/288 to 421/144  - 0
      2  3     1h50m late   3.0347222 to 3.9652778  437/144 to 571/144  - 0
      3  4     1h50m late   2.0347222 to 2.9652778  293/144 to 427/144  0 -
      4  4     3h50m early  3.0763888 to 4.0000000  443/144 to 4        0 -
      5  5     -            2.0000000 to 2.0046297  2 to 433/216        0 3
      6  6     -            2.9930555 to 3.0069445  431/144 to 433/144  0 2
      7  7     -            2.9930555 to 3.0069445  431/144 to 433/144  0 2

      Best of 1 upcoming window: 2027-01-10 19:00 to 2027-01-11 00:30 CET
      Whether you see no dimming or time one to +- 10m, at most 6 of these 7 will be left.

      #1  may dim  2027-01-10 19:00 to 2027-01-11 00:30 CET
      #2  may dim  2027-01-10 19:00 to 2027-01-11 00:30 CET
      #3  may dim  2027-01-10 19:00 to 2027-01-11 00:30 CET
      #4  may dim  2027-01-10 19:00 to 2027-01-11 00:30 CET
      #6  dims     2027-01-10 22:00 to 2027-01-11 00:00 CET
      #7  dims     2027-01-10 22:00 to 2027-01-11 00:00 CET
      No dimming for #5.

      """
    expect run_command("- {in_2027}", input: log)
      == CommandResult { exit_code: 1, stdout: expected }
  })
}

test "a pasted night may be the wrong line" with scenarios {
  with_tool(() => {
    log = """
      zone UTC
      period 2.5d to 4d
      seen 2026-12-20 23:00 +- 10m
      seen 2026-12-26 23:00 +- 10m
      seen 2027-01-01 23:00 +- 10m
      quiet 2026-12-23 22:00 to 01:00 UTC
      window 2027-01-10 22:00 to 01:00 UTC
      """
    expected = """
      No period in the range fits 3 sightings and 1 quiet stretch.
      Look for a mistyped time, or widen the range or the uncertainties.

      Leaving out one line gives 2 near misses.

      #  Line  Off by       Period in days          Exactly             Cycle of each sighting
      1  4     47h50m late  3.9953703 to 4.0000000  863/216 to 4        0 - 3
      2  6     -            2.9965277 to 3.0034723  863/288 to 865/288  0 2 4

      Best of 1 upcoming window: 2027-01-10 22:00 to 2027-01-11 01:00 UTC
      Whether you see no dimming or time one to +- 10m, at most 1 of these 2 will be left.

      #2  dims  2027-01-10 22:35 to 23:25 UTC
      No dimming for #1.

      """
    expect run_command("- {in_2027}", input: log)
      == CommandResult { exit_code: 1, stdout: expected }
  })
}

// With --doubt

test "--doubt lists near misses after the candidates" with scenarios {
  with_tool(() => {
    log = """
      zone UTC
      period 2d to 5d
      seen 2026-12-01 22:00 +- 10m
      seen 2026-12-09 22:00 +- 10m
      seen 2026-12-13 22:00 +- 10m
      window 2027-01-08 20:00 to 2027-01-09 04:00
      window 2027-01-10 20:00 to 2027-01-11 04:00
      """
    expected = """
      2 candidates fit 3 sightings and 0 quiet stretches.

      #  Period in days          Exactly             Cycle of each sighting
      1  2.0000000 to 2.0023149  2 to 865/432        0 4 6
      2  3.9953703 to 4.0046297  863/216 to 865/216  0 2 3

      Leaving out one line gives 7 near misses.

      #  Line  Off by        Period in days          Exactly             Cycle of each sighting
      3  3     0h00m         2.0000000 to 2.0069445  2 to 289/144        - 0 2
      4  3     0h00m         3.9861111 to 4.0138889  287/72 to 289/72    - 0 1
      5  4     19h02m late   2.3972222 to 2.4027778  863/360 to 173/72   0 - 5
      6  4     23h50m early  2.9965277 to 3.0034723  863/288 to 865/288  0 - 4
      7  5     0h00m         2.0000000 to 2.0034723  2 to 577/288        0 4 -
      8  5     31h36m early  2.6620370 to 2.6712963  575/216 to 577/216  0 3 -
      9  5     0h00m         3.9930555 to 4.0069445  575/144 to 577/144  0 2 -

      Best of 2 upcoming windows: 2027-01-08 20:00 to 2027-01-09 04:00 UTC
      Whether you see no dimming or time one to +- 10m, at most 6 of these 9 will be left.

      #1  dims  2027-01-08 21:50 to 22:54 UTC
      #3  dims  2027-01-08 21:50 to 2027-01-09 00:20 UTC
      #7  dims  2027-01-08 21:50 to 23:25 UTC
      No dimming for #2, #4, #5, #6, #8, #9.

      """
    expect run_command("- {in_2027} --doubt", input: log) == CommandResult { stdout: expected }
  })
}

test "her only sighting is never left out" with scenarios {
  with_tool(() => {
    log = """
      zone UTC
      period 1d to 10d
      seen 2027-01-01 22:00 +- 10m
      quiet 2027-01-03 20:00 to 2027-01-04 04:00
      window 2027-01-05 20:00 to 2027-01-06 04:00
      """
    expected = """
      2 candidates fit 1 sighting and 1 quiet stretch.

      #  Period in days           Exactly             Cycle of each sighting
      1  1.1215277 to 1.9236112   323/288 to 277/144  0
      2  2.2430555 to 10.0000000  323/144 to 10       0

      Leaving out one line gives 1 near miss.

      #  Line  Off by  Period in days           Exactly  Cycle of each sighting
      3  4     -       1.0000000 to 10.0000000  1 to 10  0

      There's no upcoming window. Add a `window` or `nightly` line.

      """
    expect run_command("- {in_2027} --doubt", input: log) == CommandResult { stdout: expected }
  })
}

test "with no near miss, the advice is about candidates" with scenarios {
  with_tool(() => {
    log = """
      zone UTC
      period 3d to 5d
      seen 2026-12-01 22:00 +- 10m
      seen 2026-12-01 22:00 +- 10m
      seen 2026-12-09 22:00 +- 10m
      seen 2026-12-09 22:00 +- 10m
      quiet 2026-12-02 20:00 to 2026-12-03 04:00
      window 2027-01-10 20:00 to 2027-01-11 04:00
      """
    expected = """
      1 candidate fits 4 sightings and 1 quiet stretch.

      #  Period in days          Exactly             Cycle of each sighting
      1  3.9930555 to 4.0069445  575/144 to 577/144  0 0 2 2

      Leaving out one line gives 0 near misses.

      Best of 1 upcoming window: 2027-01-10 20:00 to 2027-01-11 04:00 UTC
      There's only one candidate, and another timing may narrow it.

      #1  dims  2027-01-10 20:30 to 23:30 UTC

      """
    expect run_command("- {in_2027} --doubt", input: log) == CommandResult { stdout: expected }
  })
}

// The advice about near misses

test "any advice about near misses calls them possibilities" with scenarios {
  with_tool(() => {
    log = two_sightings.replace("3d to", "8d to")
    expect run_command("- {now} --doubt --nights 1", input: log).stdout
      .contains("\nNo window is sure to rule out a possibility, but this one has the best chance.")

    // None of them can dim then, whichever sighting is left out.
    soon = "window 2020-01-14 00:00 to 2020-01-14 01:00"
    expect run_command("- {now} --doubt", input: log + soon).stdout
      .contains("\nOf 1 upcoming window, none is likely to tell the possibilities apart.")
  })
}

test "a new timing's uncertainty comes from the whole log" with scenarios {
  with_tool(() => {
    // Without the wrong sighting, the median would be 20m.
    log = """
      zone UTC
      period 1d to 3d
      seen 2019-12-02 22:00 +- 1m
      seen 2019-12-14 22:00 +- 20m
      seen 2019-12-14 23:00 +- 2m
      """
    expect run_command("- {now}", input: log).stdout.contains("time one to +- 2m,")
  })
}
