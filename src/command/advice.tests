// Which window the command sends her to, and what it tells her to expect there.
import server/scenarios { CommandResult, run_command }
import ../main { in_2027, now, two_sightings, with_tool }

const none_tells = "none is likely to tell the candidates apart."

// Returns what follows the list of candidates.
fn advice_for(log: Str, options: Str = "") -> Text {
  ran = run_command("- {now} {options}", input: log)
  expect ran.exit_code == 0
  ran.stdout.split_text("\n\n").list()[2..].join("\n\n")
}

// The best window

test "a window can settle it" with scenarios {
  with_tool(() => {
    expect advice_for(two_sightings + "window 2020-01-15 00:00 to 2020-01-17 04:00") == """
      Best of 1 upcoming window: 2020-01-15 00:00 to 2020-01-17 04:00 UTC
      Whether you see no dimming or time one to +- 30m, at most 1 of these 3 will be left.

      #1  dims  2020-01-15 05:10 to 06:50 UTC
      #2  dims  2020-01-16 21:00 to 23:00 UTC
      No dimming for #3.

      """
  })
}

test "a window is printed with its seconds" with scenarios {
  with_tool(() => {
    // #2 dims at 22:00:30, so "No dimming" would be false of a window that began at 22:00.
    log = two_sightings.replace("22:00 +- 30m", "22:00:30 +- 1s")
    lines = advice_for(log + "window 2020-01-16 22:00:50 to 2020-01-18 22:00").lines()
    expect lines[0] == "Best of 1 upcoming window: 2020-01-16 22:00:50 to 2020-01-18 22:00 UTC"
    expect lines[4] == "No dimming for #2, #3."
  })
}

test "windows that touch or overlap aren't joined" with scenarios {
  with_tool(() => {
    // As one window, these would settle it.
    windows = "window 2020-01-15 00:00 to 2020-01-16 12:00\n"
      + "window 2020-01-16 {each("12:00", "06:00")} to 2020-01-17 04:00"
    lines = advice_for(two_sightings + windows).lines()
    expect lines[0] == "Best of 2 upcoming windows: 2020-01-15 00:00 to 2020-01-16 12:00 UTC"
    expect lines[1].ends_with("at most 2 of these 3 will be left.")
  })
}

test "says when a window isn't sure to help" with scenarios {
  with_tool(() => {
    expect advice_for(two_sightings + "nightly 20:00 to 22:00", "--nights 5") == """
      Best of 5 upcoming windows: 2020-01-16 20:00 to 22:00 UTC
      No window is sure to rule out a candidate, but this one has the best chance.

      #2  may dim  2020-01-16 21:00 to 22:00 UTC
      No dimming for #1, #3.

      """
  })
}

test "a window is worth watching if seeing nothing would rule out a candidate" with scenarios {
  with_tool(() => {
    // #1 has to dim in the first window, and #2 may dim up to 50 minutes before it. The other
    // window holds just one minute of the 90 in which #1 may dim.
    log = two_sightings.replace("3d to", "5d to")
      + "window 2020-01-21 21:20 to 2020-01-21 23:40\n"
      + each("", "window 2020-01-16 20:00 to 2020-01-16 21:31")
    expect advice_for(log).lines()[0].ends_with(": 2020-01-21 21:20 to 23:40 UTC")
  })
}

test "the best chance isn't a night when both dim at nearly the same time" with scenarios {
  with_tool(() => {
    log = """
      zone UTC
      period 48h to 50h
      seen 2026-06-26 23:01 +- 60m
      seen 2026-10-04 00:08 +- 60m
      """
    expected = """
      2 candidates fit 2 sightings and 0 quiet stretches.

      #  Period in days          Exactly                       Cycle of each sighting
      1  2.0196570 to 2.0230584  142507/70560 to 142747/70560  0 49
      2  2.0617332 to 2.0652055  142507/69120 to 142747/69120  0 48

      Best of 30 upcoming windows: 2027-01-20 20:00 to 2027-01-21 04:00 UTC
      No window is sure to rule out a candidate, but this one has the best chance.

      #1  may dim  2027-01-21 00:36 to 04:00 UTC
      No dimming for #2.

      """
    expect run_command("- {in_2027}", input: log) == CommandResult { stdout: expected }
  })
}

test "the best chance is found among wide predictions that overlap" with scenarios {
  with_tool(() => {
    log = """
      zone UTC
      period 12h to 14h
      seen 2026-07-25 00:48 +- 30m
      seen 2026-08-22 02:53 +- 30m
      """
    expected = """
      8 candidates fit 2 sightings and 0 quiet stretches.

      #  Period in days          Exactly                   Cycle of each sighting
      1  0.5008060 to 0.5022942  8077/16128 to 8101/16128  0 56
      2  0.5099116 to 0.5114268  8077/15840 to 8101/15840  0 55
      3  0.5193544 to 0.5208977  8077/15552 to 8101/15552  0 54
      4  0.5291535 to 0.5307259  8077/15264 to 8101/15264  0 53
      5  0.5393295 to 0.5409322  8077/14976 to 8101/14976  0 52
      6  0.5499046 to 0.5515387  8077/14688 to 8101/14688  0 51
      7  0.5609027 to 0.5625695  8077/14400 to 8101/14400  0 50
      8  0.5723497 to 0.5740505  8077/14112 to 8101/14112  0 49

      Best of 7 upcoming windows: 2027-01-11 20:00 to 2027-01-12 04:00 UTC
      No window is sure to rule out a candidate, but this one has the best chance.

      #1  may dim  2027-01-11 20:00 to 2027-01-12 04:00 UTC
      #3  may dim  2027-01-11 20:00 to 20:49 UTC
      #4  may dim  2027-01-11 20:00 to 21:45 UTC
      #5  may dim  2027-01-11 20:00 to 22:44 UTC
      #6  may dim  2027-01-11 20:00 to 23:45 UTC
      #7  may dim  2027-01-11 20:00 to 2027-01-12 00:49 UTC
      #8  may dim  2027-01-11 20:00 to 2027-01-12 01:55 UTC
      #2  may dim  2027-01-11 20:59 to 2027-01-12 04:00 UTC
      #3  may dim  2027-01-11 22:07 to 2027-01-12 04:00 UTC
      #4  may dim  2027-01-11 23:17 to 2027-01-12 04:00 UTC
      #5  may dim  2027-01-12 00:31 to 04:00 UTC
      #6  may dim  2027-01-12 01:47 to 04:00 UTC
      and 1 more

      """
    expect run_command("- {in_2027} --nights 7", input: log) == CommandResult { stdout: expected }
  })
}

test "a lone candidate gets its next dimming" with scenarios {
  with_tool(() => {
    log = two_sightings.replace("3d to", "8d to")
    expect advice_for(log) == """
      Best of 30 upcoming windows: 2020-01-21 20:00 to 2020-01-22 04:00 UTC
      There's only one candidate, and another timing may narrow it.

      #1  dims  2020-01-21 20:30 to 23:30 UTC

      """
    expect advice_for(log, "--nights 3").starts_with("Of 3 upcoming windows, none has a dimming.")
  })
}

// When no window tells the candidates apart

test "says when no window is worth watching" with scenarios {
  with_tool(() => {
    expect advice_for(two_sightings, "--nights 2")
      == "Of 2 upcoming windows, none is likely to tell the candidates apart. "
        + "Add a `window` line, or raise --nights.\n"
    expect advice_for(two_sightings + "window 2020-01-02 00:00 to 2020-01-03 00:00")
      == "There's no upcoming window. Add a `window` or `nightly` line.\n"
  })
}

test "offers a window in which a timing would narrow wide candidates" with scenarios {
  with_tool(() => {
    log = """
      zone UTC
      period 1d to 10d
      seen 2027-01-01 22:00 +- 10m
      quiet 2027-01-03 20:00 to 2027-01-04 04:00
      """
    expected = """
      2 candidates fit 1 sighting and 1 quiet stretch.

      #  Period in days           Exactly             Cycle of each sighting
      1  1.1215277 to 1.9236112   323/288 to 277/144  0
      2  2.2430555 to 10.0000000  323/144 to 10       0

      Of 30 upcoming windows, {none_tells} Add a `window` line, or raise --nights.
      Another timing may still narrow them: 2027-01-04 20:00 to 2027-01-05 04:00 UTC

      #1  may dim  2027-01-04 20:00 to 2027-01-05 04:00 UTC
      #2  may dim  2027-01-04 20:00 to 2027-01-05 04:00 UTC

      """
    expect run_command("- --now 2027-01-04T12:00:00Z", input: log)
      == CommandResult { stdout: expected }
  })
}

test "offers the soonest and longest window in which the candidates all dim" with scenarios {
  with_tool(() => {
    log = """
      zone UTC
      period 36h to 5d
      seen 2027-01-01 22:00 +- 10m
      seen 2027-01-05T17:00-05:00 +- 10m
      window 2027-01-13 20:00 to 2027-01-14 04:00
      window 2027-01-09 20:00 to 2027-01-09 23:00
      window 2027-01-09 20:00 to 2027-01-10 04:00
      window 2027-01-08 20:00 to 2027-01-09 04:00
      """
    expected = """
      2 candidates fit 2 sightings and 0 quiet stretches.

      #  Period in days          Exactly             Cycle of each sighting
      1  1.9930555 to 2.0069445  287/144 to 289/144  0 2
      2  3.9861111 to 4.0138889  287/72 to 289/72    0 1

      Of 4 upcoming windows, {none_tells} Add a `window` or `nightly` line.
      Another timing may still narrow them: 2027-01-09 20:00 to 2027-01-10 04:00 UTC

      #1  dims  2027-01-09 21:30 to 22:30 UTC
      #2  dims  2027-01-09 21:30 to 22:30 UTC

      """
    expect run_command("- {in_2027}", input: log) == CommandResult { stdout: expected }
  })
}

test "doesn't suggest --nights if she only listed windows" with scenarios {
  with_tool(() => {
    expect advice_for(two_sightings + "window 2020-01-13 00:00 to 2020-01-13 01:00")
      == "Of 1 upcoming window, none is likely to tell the candidates apart. "
        + "Add a `window` or `nightly` line.\n"
  })
}

test "what's suggested in place of a window gets her one, whatever her schedule" with scenarios {
  with_tool(() => {
    nightly = "nightly 20:00 to 04:00\n"
    log = two_sightings.replace("3d to", each("3d to", "8d to"))
      + each("", nightly)
      + each(
        "",
        "window 2020-01-02 00:00 to 2020-01-02 01:00\n",
        "window 2020-01-13 00:00 to 2020-01-13 01:00\n",
      )
    hint = advice_for(log, "--nights {each(0, 2)}")
    if hint.contains("raise --nights") {
      expect advice_for(log, "--nights 30").starts_with("Best of")
    } else {
      expect hint.contains("`nightly` line")
      expect advice_for(log + nightly).starts_with("Best of")
    }
  })
}

// Predictions

test "a sure dimming says so, though another may come just after the window" with scenarios {
  with_tool(() => {
    log = "zone UTC\nperiod 6h to 6h\nseen 2027-01-06 22:10 +- 8m\n"
    expected = """
      1 candidate fits 1 sighting and 0 quiet stretches.

      #  Period in days          Exactly     Cycle of each sighting
      1  0.2500000 to 0.2500000  1/4 to 1/4  0

      Best of 30 upcoming windows: 2027-01-07 20:00 to 2027-01-08 04:00 UTC
      There's only one candidate, and another timing may narrow it.

      #1  dims  2027-01-07 22:02 to 22:18 UTC

      """
    expect run_command("- {in_2027}", input: log) == CommandResult { stdout: expected }
  })
}

test "each of a candidate's predictions is judged by itself" with scenarios {
  with_tool(() => {
    log = "zone UTC\nperiod 4h to 4h\nseen 2027-01-06 20:00 +- 8m\n"
    expected = """
      1 candidate fits 1 sighting and 0 quiet stretches.

      #  Period in days          Exactly     Cycle of each sighting
      1  0.1666666 to 0.1666667  1/6 to 1/6  0

      Best of 30 upcoming windows: 2027-01-07 20:00 to 2027-01-08 04:00 UTC
      There's only one candidate, and another timing may narrow it.

      #1  may dim  2027-01-07 20:00 to 20:08 UTC
      #1  dims     2027-01-07 23:52 to 2027-01-08 00:08 UTC
      #1  may dim  2027-01-08 03:52 to 04:00 UTC

      """
    expect run_command("- {in_2027}", input: log) == CommandResult { stdout: expected }
  })
}

test "a night and its prediction name both clocks if they change" with scenarios {
  with_tool(() => {
    log = """
      zone Europe/Berlin
      period 2d to 7d
      seen 2027-03-13 01:50 +- 10m
      seen 2027-03-19 01:50 +- 10m
      nightly 21:00 to 05:00
      """
    expected = """
      3 candidates fit 2 sightings and 0 quiet stretches.

      #  Period in days          Exactly             Cycle of each sighting
      1  2.0000000 to 2.0046297  2 to 433/216        0 3
      2  2.9930555 to 3.0069445  431/144 to 433/144  0 2
      3  5.9861111 to 6.0138889  431/72 to 433/72    0 1

      Best of 1 upcoming window: 2027-03-27 21:00 CET to 2027-03-28 05:00 CEST
      Whether you see no dimming or time one to +- 10m, at most 2 of these 3 will be left.

      #2  dims  2027-03-28 01:10 CET to 03:30 CEST
      No dimming for #1, #3.

      """
    expect run_command("- --now 2027-03-27T12:00:00Z --nights 1", input: log)
      == CommandResult { stdout: expected }
  })
}

test "predictions are in order of time, and many absent candidates are only counted"
    with scenarios {
  with_tool(() => {
    log = """
      zone UTC
      period 8h to 7d
      seen 2026-12-20 23:00 +- 1m
      seen 2026-12-26 23:00 +- 1m
      window 2027-01-08 22:00 to 2027-01-09 00:00
      """
    expected = """
      18 candidates fit 2 sightings and 0 quiet stretches.

       #  Period in days          Exactly                   Cycle of each sighting
       1  0.3333333 to 0.3334105  1/3 to 4321/12960         0 18
       2  0.3528594 to 0.3530229  4319/12240 to 4321/12240  0 17
       3  0.3749131 to 0.3750869  4319/11520 to 4321/11520  0 16
       4  0.3999074 to 0.4000926  4319/10800 to 4321/10800  0 15
       5  0.4284722 to 0.4286707  617/1440 to 4321/10080    0 14
       6  0.4614316 to 0.4616453  4319/9360 to 4321/9360    0 13
       7  0.4998842 to 0.5001158  4319/8640 to 4321/8640    0 12
       8  0.5453282 to 0.5455809  4319/7920 to 4321/7920    0 11
       9  0.5998611 to 0.6001389  4319/7200 to 4321/7200    0 10
      10  0.6665123 to 0.6668210  4319/6480 to 4321/6480    0 9
      11  0.7498263 to 0.7501737  4319/5760 to 4321/5760    0 8
      12  0.8569444 to 0.8573413  617/720 to 4321/5040      0 7
      13  0.9997685 to 1.0002315  4319/4320 to 4321/4320    0 6
      14  1.1997222 to 1.2002778  4319/3600 to 4321/3600    0 5
      15  1.4996527 to 1.5003473  4319/2880 to 4321/2880    0 4
      16  1.9995370 to 2.0004630  4319/2160 to 4321/2160    0 3
      17  2.9993055 to 3.0006945  4319/1440 to 4321/1440    0 2
      18  5.9986111 to 6.0013889  4319/720 to 4321/720      0 1

      Best of 1 upcoming window: 2027-01-08 22:00 to 2027-01-09 00:00 UTC
      Whether you see no dimming or time one to +- 1m, at most 15 of these 18 will be left.

       #7  dims  2027-01-08 22:54 to 23:06 UTC
      #13  dims  2027-01-08 22:54 to 23:06 UTC
       #1  dims  2027-01-08 22:59 to 23:06 UTC
      No dimming for 15 candidates.

      """
    expect run_command("- {in_2027}", input: log) == CommandResult { stdout: expected }
  })
}

test "a long forecast is cut short, and says so" with scenarios {
  with_tool(() => {
    log = two_sightings.replace("3d to", "2h to") + "window 2020-01-12 20:00 to 2020-01-12 22:00"
    lines = advice_for(log).lines()
    expect lines.size == 17
    expect lines[15].starts_with("and ") and lines[15].ends_with(" more")
    expect lines[16].starts_with("No dimming for ") and lines[16].ends_with(" candidates.")
  })
}
