import ./helpers { Quarter, clock_text, day, periods, zone_named }

test "in no zone is a range taken for one time" (from: Quarter, summer: Bool) {
  name = each("UTC", "Europe/Berlin", "America/New_York", "America/St_Johns")
  local_zone = zone_named(name)
  start = "2026-{if summer { "07" } else { "01" }}-04 {clock_text(from)}"
  for to in 0..96 {
    end = clock_text(to)
    for tail in ["-{end}", " -{end}", " - {end}", "-{end[..2]}", "-{end.replace(":", "")}"] {
      for remark in ["", "[hazy]", "[u-ca=hebrew]"] {
        expect parse_time(start + tail + remark, local_zone) fails _
      }
    }
  }
}

test "the form that's shown for a repeated time is accepted on either side of UTC" {
  (name, date, clock, offset) = each(
    ("America/New_York", "2026-11-01", "01:30", "-04:00"),
    ("America/New_York", "2026-11-01", "01:30", "-05:00"),
    ("Europe/Berlin", "2026-10-25", "02:30", "+01:00"),
  )
  local_zone = zone_named(name)
  expect parse_time("{date} {clock}", local_zone) fails :repeated_time

  example = Problem.repeated_time.message.cut_last(' ').1 else panic("it has several words")
  expect parse_time(example, local_zone) succeeds
  expect parse_time("{date}{example[date.size..date.size + 1]}{clock}{offset}", local_zone)
    == time.parse("{date}T{clock}:00{offset}")?.ms()
}

test "zeros past the millisecond, and spaces in a length, do no harm" {
  expect parse_time_of_day("00:00:00.001000").ms_since_midnight() == 1
  expect parse_length(each("61.0010000s", "1 min 1.001 s", "+61001000000ns", "PT1M1.001S"))
    == 61_001
}

// In ten-millionths of a day, up to about 27,000 years.
type Printed = Int where 1 <= it <= 100_000_000_000_000

test "any printed period is read back exactly" (units: Printed) {
  number = "{units / 10_000_000}.{(units % 10_000_000).zero_pad(7)}"
  text = each("{number}d", "{number} days", "+{number}00d", "P{number}D")
  Periods { shortest, longest } = parse_periods("{text} to {text}")
  expect shortest == longest
  expect i128(shortest.numerator) * 10_000_000 == i128(units) * day * shortest.denominator
}

test "any other period has to be whole milliseconds" {
  text = each("2.86726581d", "1w0.0000001d", "8.64ms", "1.0000001h", "1.0000001w", "1d0.0005s")
  expect parse_periods("{text} to 10d") fails :too_fine
  expect parse_periods("1ms to {text}") fails :too_fine
  expect parse_periods("0.00000125d to 1.5s") == periods(108, 1500)
}

test "a range in days is positive and in order, to the last place" {
  expect parse_periods("2.8672659d to 2.8672658d") fails :bad_periods
  expect parse_periods("0.0000001d to 8ms") fails :bad_periods
  expect parse_periods("0.0000000d to 1d") fails :bad_periods
  expect parse_periods("-0.5d to 1d") fails :bad_duration
  expect parse_periods("-0.0000001d to 1d") fails :too_fine
}
