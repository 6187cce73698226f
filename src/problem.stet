// Why a log is refused, in the words that she's told.

pub table Problem | message: Str {
  unknown_line    | "a line starts with zone, period, seen, quiet, nightly or window"
  stray_break     | "there's a line break here that isn't LF or CR LF"
  repeated        | "there's already a line of this kind"
  no_zone         | "the log has to start with a line such as `zone Europe/Berlin` or `zone UTC`"
  unknown_zone    | "expected the name of a time zone, such as Europe/Berlin or UTC"
  no_period       | "the log needs a line such as `period 12h to 10d`"
  no_sighting     | "the log needs a line such as `seen 2026-03-04 21:30 +- 10m`"
  no_range        | "expected two values with `to` between them"
  no_uncertainty  | "expected a time and its uncertainty, such as `2026-03-04 21:30 +- 10m`"
  bad_time        | "expected a date and a time, such as 2026-03-04 21:30"
  bad_offset      | "expected one time, and any offset after it has to be from -12:00 to +14:00"
  like_a_range    | "expected one time, not a range. If that's an offset, join date and time with T"
  bad_hours       | "expected two times of day, such as `21:00 to 02:30`"
  repeated_time   | "the clocks showed that time twice, so add T and offset: 2026-11-01T01:30-05:00"
  unnamed_start   | "the clocks showed the start twice, so add your clock's short name after it"
  two_clocks      | "the start and the end aren't on the same clock, so add the end's date"
  skipped_time    | "the clocks skipped that time"
  wrong_name      | "a time may only be followed by your clock's short name at that time"
  bad_duration    | "expected a length of time, such as 90s, 10m, 1h30m or 2.5d"
  too_fine        | "times and lengths have to be whole milliseconds"
  bad_periods     | "the shortest period comes first, and has to be more than zero"
  backwards       | "a stretch has to end after it starts"
  in_the_future   | "that hasn't happened yet"
}
