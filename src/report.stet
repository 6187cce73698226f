// Puts the answers into words.
import unicode
import ./fraction { Fraction }
import ./solver { Candidate, Evidence }

const day = 86_400_000
const decimal_places = 7

pub fn candidate_list(evidence: Evidence, candidates: [Candidate]) -> Text {
  sightings = evidence.sightings.size.with_noun("sighting", "sightings")
  quiet = evidence.quiet.size.with_noun("quiet stretch", "quiet stretches")
  if candidates.is_empty() {
    return "No period in the range fits {sightings} and {quiet}.\n"
      + "Look for a mistyped time, or widen the range or the uncertainties.\n"
  }

  var rows: List<List<Text>> = [["#", "Period in days", "Exactly", "Cycle of each sighting"]]
  for index, candidate in candidates {
    shortest = candidate.periods.shortest
    longest = candidate.periods.longest
    rows.push([
      "{index + 1}",
      "{decimal_days(shortest, :floor)} to {decimal_days(longest, :ceiling)}",
      "{exact_days(shortest)} to {exact_days(longest)}",
      candidate.cycles.map(cycle => "{cycle}").join(" "),
    ])
  }

  "{candidates.size.with_noun("candidate fits", "candidates fit")} {sightings} and {quiet}.\n\n"
    + unicode.format_table(rows, [:right])
}

// Writes a period as a fraction of a day, in lowest terms.
fn exact_days(period: Fraction) -> Text {
  // The day is cancelled separately, since its product with the denominator may not fit in an Int.
  common = period.numerator.gcd(period.denominator)
  numerator = period.numerator / common
  with_day = numerator.gcd(day)
  denominator = i128(period.denominator / common) * (day / with_day)
  if denominator == 1 { "{numerator / with_day}" } else { "{numerator / with_day}/{denominator}" }
}

fn decimal_days(period: Fraction, rounding: Round) -> Text {
  scale = 10.pow(decimal_places)
  units = (i128(period.numerator) * scale).div_round(i128(period.denominator) * day, rounding)
    else panic("the divisor is positive")
  "{units / scale}.{Int(units % scale).zero_pad(decimal_places)}"
}
