// Reads the arguments, the clock and the log, and prints the report.
import cli
import io
import system
import ./logbook { Mistake }
import ./report
import ./solver

// Finds every period that fits scattered timings of a repeating event. A log looks like this:
//
//     zone Europe/Berlin
//     period 12h to 10d
//     seen 2026-03-04 21:30 +- 10m
//     quiet 2026-03-05 20:00 to 2026-03-06 02:00
data Options {
  log: cli.FileOrDash,  // the log, or - for standard input
}

Options is cli.Cli { log as "LOG" }

const exit_nothing_fits: u8 = 1
const exit_bad_input: u8 = 2

fn read_log(log: cli.FileOrDash) -> Text {
  // Bytes that aren't UTF-8 do no harm in a comment, and anywhere else their line is refused.
  io.reader_or_stdin(log.path()).read_all().utf8_lossy()
}

fn refuse(mistake: Mistake) -> u8 {
  place = if mistake.line is some(line) { "line {line}: " } else { "" }
  io.report(exit_bad_input, "eclipses: {system.unquoted_line(place + mistake.problem.message)}")
}

fn main() -> u8 {
  options = cli.read<Options>("eclipses") catch e { return cli.report(e) }
  text = read_log(options.log) catch e { return io.report(exit_bad_input, "eclipses: {e}") }
  log = logbook.parse(text, Clock.now().ms()) catch mistake { return refuse(mistake) }

  candidates = solver.solve(log.evidence)
  Console.print(report.candidate_list(log.evidence, candidates).trim_end())
  if candidates.is_empty() { exit_nothing_fits } else { 0 }
}
