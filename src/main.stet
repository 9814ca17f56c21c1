// teeth BRIEF
//
// Prints the old module's design for a designer's brief.
import cli
import io
import system
import ./brief { Brief }
import ./old_module

// Chooses tooth counts for a gearbox and its final drive.
data Options {
  brief: cli.File,  // a JSON file with the wanted speeds, the shafts and the final drive
}

Options is cli.Cli { brief as "BRIEF" }

table Exit    | code: u8 {
  no_design   | 1
  bad_brief   | 2
  lost_output | 3
}

type Failure { exit: Exit, message: Text }

fn read_brief(file: cli.File) -> Brief {
  source = io.read(file.path()) catch e { fail Failure { exit: :bad_brief, message: "{e}" } }
  brief.parse(source) catch e { fail Failure { exit: :bad_brief, message: "{file}: {e}" } }
}

fn run(options: Options) {
  wanted = read_brief(options.brief)
  design = old_module.old_design(wanted)
    else fail Failure { exit: :no_design, message: "no pair fits the shafts" }
  io.write_stdout(design.pairs.map(pair => pair.label()).join(" ") + "\n") catch e {
    fail Failure { exit: :lost_output, message: "the output is incomplete: {e}" }
  }
}

fn main() -> u8 {
  options = cli.read<Options>("teeth") catch e { return cli.report(e) }
  run(options) catch failure {
    return io.report(failure.exit.code, "teeth: {system.unquoted_line(failure.message)}")
  }

  0
}
