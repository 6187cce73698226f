// Reads the arguments, the clock and the log, and prints the report.
import cli
import io
import system
import time
import ./advice { Predictions, advise, rows_listed }
import ./budget { TooMuch }
import ./logbook { Mistake }
import ./near_miss { NearMiss }
import ./planner
import ./report
import ./schedule { Schedule }
import ./solver

// Finds every period that fits scattered timings of a repeating event, and picks the upcoming
// window that best tells them apart. A log looks like this:
//
//     zone Europe/Berlin
//     period 12h to 10d
//     seen 2026-03-04 21:30 +- 10m
//     quiet 2026-03-05 20:00 to 2026-03-06 02:00
//     nightly 21:00 to 02:30
//     window 2027-02-01 19:00 to 2027-02-02 06:00
//
data Options {
  log: cli.FileOrDash,   // the log, or - for standard input
  doubt: Bool,           // look for one wrong line, even if some periods fit
  nights: Size = 30,     // how many nights ahead to consider
  now: time.Timestamp?,  // plan from this time, such as 2027-01-07T12:00:00Z
}

Options is cli.Cli { log as "LOG", now as "--now TIME" }

const exit_nothing_fits: u8 = 1
const exit_bad_input: u8 = 2
const exit_too_many: u8 = 3
const exit_output_lost: u8 = 101

fn read_log(log: cli.FileOrDash) -> Text {
  // Bytes that aren't UTF-8 do no harm in a comment, and anywhere else their line is refused.
  io.reader_or_stdin(log.path()).read_all().utf8_lossy()
}

fn refuse(mistake: Mistake) -> u8 {
  place = if mistake.line is some(line) { "line {line}: " } else { "" }
  io.report(exit_bad_input, "eclipses: {system.unquoted_line(place + mistake.problem.message)}")
}

// Prints a part of the answer that follows another.
fn print_section(text: Str) {
  Console.print("")
  Console.print(text.trim_end())
}

fn main() -> u8 {
  // The other modules' claims only reach her if each step is given what the one before returned.
  claim before solver.solve(evidence, _) {
    last logbook.parse returned log and evidence == log.evidence
  }

  claim before report.candidate_list(_, listed) {
    last solver.solve returned found and listed == found
  }

  claim before Schedule.upcoming(schedule, local_zone, _, _) {
    last logbook.parse returned log and schedule == log.schedule and identical(local_zone, log.zone)
  }

  claim before near_miss.find(doubted, whole, _) {
    (last logbook.parse returned log and identical(doubted, log))
      and (last solver.solve returned found and whole == found)
  }

  claim before report.near_miss_list(shown, count) {
    (last near_miss.find returned misses and shown == misses)
      and (last solver.solve returned found and count == found.size)
  }

  claim before rows_listed(first, rest) {
    (last solver.solve returned found and first == found)
      and if last near_miss.find returned misses { rest == misses } else { rest.is_empty() }
  }

  claim before planner.choose(compared, offered, _, _) {
    (last rows_listed returned rows and compared == rows)
      and (last Schedule.upcoming returned windows and offered == windows)
  }

  claim before report.advice_text(told, _) {
    (last planner.choose returned made and told.choice == made)
      and (last rows_listed returned rows and told.row_count == rows.size)
  }

  claim before report.advice_text(told, _) {
    if told.choice is :best(chosen) | :may_narrow(chosen) {
      (last rows_listed returned rows and chosen.is_safe_for(rows))
        and (last Schedule.upcoming returned windows and windows.has(chosen.window))
        and (last Predictions.new returned made and told.predictions == made)
    }
  }

  claim before Predictions.new(plan, shown) {
    (last planner.choose returned made
        and made is :best(chosen) | :may_narrow(chosen)
        and plan == chosen)
      and (last rows_listed returned rows and shown == rows)
  }

  // Giving up never looks like an answer.
  claim if solver.solve failed _ { result == 3 and report.candidate_list never called }
  claim if near_miss.find failed _ { report.near_miss_list never called }

  // Near misses don't change the exit code, and are always looked for if nothing fits.
  claim every solver.solve returned found {
    result == if not Stdout.flush returned :done { 101 } else if found.is_empty() { 1 } else { 0 }
  }

  claim after solver.solve returned found { not found.is_empty() or near_miss.find called }

  // Whatever is printed is then known to have been written, or else she's told.
  claim after Console.print returned _ {
    Stdout.flush returned :done or (result == 101 and io.print_error called)
  }

  options = cli.read<Options>("eclipses") catch e { return cli.report(e) }
  text = read_log(options.log) catch e { return io.report(exit_bad_input, "eclipses: {e}") }

  // A window that has begun is printed as starting now, where milliseconds would only be clutter.
  now = (options.now?.moment() else Moment.from_seconds(Clock.now().seconds())).ms()
  log = logbook.parse(text, now) catch mistake { return refuse(mistake) }

  candidates = solver.solve(log.evidence) catch TooMuch(_) {
    io.print_error(report.too_many_candidates)
    return exit_too_many
  }

  Console.print(report.candidate_list(log.evidence, candidates).trim_end())
  is_fitted = not candidates.is_empty()
  var near_misses = List<NearMiss>()
  if options.doubt or not is_fitted {
    section = {
      near_misses = near_miss.find(log, candidates)
      report.near_miss_list(near_misses, candidates.size)
    } catch TooMuch(_) {
      report.too_much_to_check
    }

    print_section(section)
  }

  if advise(log, candidates, near_misses, now, options.nights) is some(advice) {
    print_section(report.advice_text(advice, log.zone))
  }

  // The runtime would only report lost output in place of exit code 0.
  if Stdout.flush() is not :done {
    io.print_error("The program couldn't write its standard output.")
    return exit_output_lost
  }

  if is_fitted { 0 } else { exit_nothing_fits }
}
