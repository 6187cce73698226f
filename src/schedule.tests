import tzdata

fn utc(text: Str) -> Int {
  (time.parse("2027-{text}:00Z") else panic("the test's time is valid")).ms()
}

fn stretch(start: Str, end: Str) -> Span { Span { start: utc(start), end: utc(end) } }

fn hours(start: Str, end: Str) -> Hours? {
  Hours { start: try TimeOfDay.parse(start), end: try TimeOfDay.parse(end) }
}

fn Schedule.in_berlin(self, now: Str, nights: Size) -> List<Span> {
  @upcoming(tzdata.load("Europe/Berlin") else panic("that's a zone"), utc(now), nights)
}

test "with no schedule, she watches from 20:00 to 04:00" {
  expect Schedule {}.in_berlin("01-07T12:00", 2)
    == [stretch("01-07T19:00", "01-08T03:00"), stretch("01-08T19:00", "01-09T03:00")]
}

test "the rest of a night that has begun is the first window" {
  expect Schedule {}.in_berlin("01-08T01:00", 1) == [stretch("01-08T01:00", "01-08T03:00")]
  expect Schedule {}.in_berlin("01-08T03:00", 1) == [stretch("01-08T19:00", "01-09T03:00")]
}

test "listed windows replace the default nights, even once they're over" {
  schedule = Schedule { windows: [stretch("01-05T20:00", "01-05T22:00")] }
  expect schedule.in_berlin("01-05T21:00", 9) == [stretch("01-05T21:00", "01-05T22:00")]
  expect schedule.in_berlin("01-05T22:00", 9).is_empty()
}

test "listed windows add to her own nightly hours" {
  listed = stretch("06-01T20:00", "06-01T22:00")
  expect Schedule { windows: [listed], nightly: hours("19:00", "23:00") }.in_berlin(
    "01-07T12:00",
    1,
  ) == [listed, stretch("01-07T18:00", "01-07T22:00")]
}

test "nights follow the clocks when they change" {
  expect Schedule {}.in_berlin("03-27T12:00", 2)
    == [stretch("03-27T19:00", "03-28T02:00"), stretch("03-28T18:00", "03-29T02:00")]

  // On 28 March, the clocks skip all of this window.
  expect Schedule { nightly: hours("02:10", "02:50") }.in_berlin("03-27T12:00", 1)
    == [stretch("03-29T00:10", "03-29T00:50")]
}
