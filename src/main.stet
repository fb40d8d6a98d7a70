// The command. Only this module and plan_file.stet read or write anything.
import cli
import io
import system
import ./limits { Length, Limits, Skew }
import ./plan
import ./plan_file
import ./ranking
import ./report { Tally }
import ./shortlist
import ./site { Site }
import ./survey { PeriodColumn }
import ./walls

// Searches an excavation's postholes for rectangular buildings.
data Options {
  // a CSV file with the columns id, x, y and perhaps period, or - for standard input
  file: cli.FileOrDash,
  // the column that has the periods, if it isn't headed period
  period_column: PeriodColumn?,
  min_wall: Length = 200,   // the shortest wall
  max_wall: Length = 1500,  // the longest wall
  max_skew: Skew = 8,       // how far a corner may be out of square, in cm per meter
  max_offset: Length = 20,  // how far a post may stand from its wall's line
  lost_corners: Bool,       // also find buildings that have lost one corner hole
  top: Size = 8,            // how many candidates to list
  distinct: Bool,           // skip a candidate if most of its posts belong to those listed above it
  max_gap: Length?,         // skip a candidate if a wall has a longer stretch with no post
  phases: Bool,             // sort those listed into sets that could have stood at one time
  plan: cli.File?,          // draw the listed candidates in this SVG file
} where min_wall <= max_wall, "--min-wall is above --max-wall"

Options is cli.Cli {
  file as "FILE",
  period_column as "--period-column NAME",
  min_wall as "--min-wall CM",
  max_wall as "--max-wall CM",
  max_skew as "--max-skew CM",
  max_offset as "--max-offset CM",
  max_gap as "--max-gap CM"
}

spec fn Options.asks_for(self, limits: Limits) -> Bool {
  limits.min_wall == @min_wall
    and limits.max_wall == @max_wall
    and limits.max_skew == @max_skew
    and limits.max_offset == @max_offset
}

fn Options.limits(self) -> Limits {
  Limits { min_wall: @min_wall, max_wall: @max_wall, max_skew: @max_skew, max_offset: @max_offset }
}

// The ways that a run can fail, besides a plan_file.Error. Each has the message for the user.
type Failure = bad_survey(Text) | read_failed(Text) | write_failed(Text)

fn read_site(path: Path?, period_column: PeriodColumn?) -> Site {
  claim if succeeds {
    last survey.parse returned parsed
      and result.holes == site.locate(parsed.records)
      and result.origin == site.origin_of(parsed.records)
  }

  bytes = io.reader_or_stdin(path).read_all() catch e { fail Failure.read_failed("{e}") }
  text = bytes.utf8() else fail Failure.bad_survey("the survey isn't UTF-8 text")
  {
    parsed = survey.parse(text, period_column)
    holes = site.locate(parsed.records)

    // These aren't logged, since the log would cut a long list of columns or rows short.
    for warning in parsed.warnings { io.print_error("postholes: {warning}") }
    Site { holes, origin: site.origin_of(parsed.records) }
  } catch e {
    fail Failure.bad_survey("{e}")
  }
}

// Refuses all that can be refused before the search. The plan's file is looked at first, since a
// warning about the survey may be going into it, but a mistake in the survey is reported first.
fn read_and_check(options: Options) -> Site {
  refusal = if options.plan is some(file) { plan_file.refusal(file.path()) } else { none }
  surveyed = read_site(options.file.path(), options.period_column)
  if refusal is some(error) { fail error }
  surveyed
}

fn run(options: Options) {
  // The other modules' claims are about whatever holes and limits they're given.
  claim before ranking.rank(searched, used, lost_corners) {
    last read_site returned given
      and searched == given.holes
      and options.asks_for(used)
      and lost_corners == options.lost_corners
  }

  claim before report.write(named, used, _, _, _) {
    last read_site returned given
      and named == given
      and ranking.rank(named.holes, used, _) returned _
  }

  claim before report.write_phases(among, sorted, _) {
    options.phases
      and last report.write(named, _, _, shown, _) returned _
      and among == named.holes
      and sorted == shown
  }

  claim before io.save_or_print(saved, _) {
    last plan_file.refusal(checked) returned none and saved == checked
  }

  surveyed = read_and_check(options)
  holes = surveyed.holes
  limits = options.limits()
  ranked = ranking.rank(holes, limits, options.lost_corners)
  tally = Tally.of(ranked, options.lost_corners)
  listed = shortlist.choose(ranked, options.top, options.distinct, candidate => {
    walls.have_posts_every(holes, limits, candidate, options.max_gap)
  })

  // The plan is saved first, since a pipe to `head` can end the program during the report.
  if options.plan is some(file) { plan_file.save(file.path(), plan.draw(holes, tally, listed)) }

  io.with_stdout(add => {
    report.write(surveyed, limits, tally, listed, line => add("{line}\n"))
    if options.phases { report.write_phases(holes, listed, line => add("{line}\n")) }
  }) catch e {
    fail Failure.write_failed("the report is incomplete: {e}")
  }
}

fn report_error(exit_code: u8, message: Str) -> u8 {
  io.report(exit_code, "postholes: {system.unquoted_line(message)}")
}

fn main() -> u8 {
  options = cli.read<Options>("postholes") catch e { return cli.report(e) }
  run(options) catch failure {
    return match failure {
      Failure(:bad_survey(message)) => report_error(1, message)
      Failure(:read_failed(message)) => report_error(2, message)
      Failure(:write_failed(message)) => report_error(3, message)
      plan_file.Error(error) => match error {
        :not_a_drawing | :unreadable(_) => report_error(2, "{error}")
        :shared_with_report | :not_saved(_) => report_error(3, "{error}")
      }
    }
  }

  0
}
