// teeth [-n COUNT] BRIEF
//
// Prints the best designs for a designer's brief, beside the old module's design.
import cli
import io
import system
import ./brief { Brief }
import ./comparison
import ./report
import ./shortlist { Count }
import ./wording { why_no_design }

// Chooses tooth counts for a gearbox and its final drive.
data Options {
  brief: cli.File,     // a JSON file with the wanted speeds, the shafts and the final drive
  designs: Count = 3,  // how many designs to print besides the old one
}

Options is cli.Cli { brief as "BRIEF", designs as "-n --designs COUNT" }

table Exit    | code: u8 {
  no_design   | 1
  bad_brief   | 2
  lost_output | 3
}

type Failure { exit: Exit, message: Text }

fn read_brief(file: cli.File) -> Brief {
  source = io.read(file.path()) catch e { fail Failure { exit: :bad_brief, message: "{e}" } }
  brief.parse(source) catch e { fail Failure { exit: :bad_brief, message: "{file}: {e}" } }
}

fn run(options: Options) {
  // What's printed is the report on the brief that was read, with the count that was asked for.
  claim before io.write_stdout(printed) {
    last read_brief(options.brief) returned wanted
      and last comparison.compare(wanted, options.designs) returned compared
      and last report.text(wanted, compared) returned table_text
      and printed == table_text.bytes
  }

  // It only succeeds once that has been written, and it's written once.
  claim if succeeds { io.write_stdout returned _ }
  claim io.write_stdout.calls.size <= 1

  // Nothing but the search says that there's no design.
  claim if fails Failure { exit: :no_design, .. } { comparison.compare failed _ }

  wanted = read_brief(options.brief)
  compared = comparison.compare(wanted, options.designs) catch reason {
    fail Failure { exit: :no_design, message: "there's no design: {why_no_design(reason)}" }
  }

  io.write_stdout(report.text(wanted, compared)) catch e {
    fail Failure { exit: :lost_output, message: "the output is incomplete: {e}" }
  }
}

fn main() -> u8 {
  options = cli.read<Options>("teeth") catch e { return cli.report(e) }
  run(options) catch failure {
    return io.report(failure.exit.code, "teeth: {system.unquoted_line(failure.message)}")
  }

  0
}
