// What several modules' tests use to write their cases briefly.
import time
import tzdata
import zone { Zone }
import ./fraction { Fraction, Periods }
import ./solver { Evidence }
import ./span { Span }

pub const minute = 60_000
pub const day = 86_400_000

pub fn span(start: Int, end: Int) -> Span { Span { start, end } }

pub fn periods(shortest: Int, longest: Int) -> Periods {
  Periods.from_ends(Fraction { numerator: shortest }, Fraction { numerator: longest })
    else panic("the test's range is valid")
}

// Evidence with no quiet stretch.
pub fn evidence(shortest: Int, longest: Int, take sightings: List<Span>) -> Evidence {
  Evidence { periods: periods(shortest, longest), sightings, quiet: [] }
}

pub fn zone_named(name: Str) -> Zone { tzdata.load(name) else panic("that's a zone") }

// Reads a time such as 2027-01-07T12:00.
pub fn utc(text: Str) -> Int {
  (time.parse("{text}:00Z") else panic("the test's time is valid")).ms()
}

// A quarter of an hour, counted from midnight.
pub type Quarter = Int where 0 <= it < 96

pub fn clock_text(at: Quarter) -> Text { "{(at / 4).zero_pad(2)}:{(at % 4 * 15).zero_pad(2)}" }
