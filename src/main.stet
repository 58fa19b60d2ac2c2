// The command that drives the library.
import cli
import io
import json
import system
import ./design { Design }
import ./report
import ./royalties

// Totals the royalties on the camera design in a JSON file, or on standard input.
data Options {
  file: cli.File?,
  json: Bool,  // print JSON in place of the report
}

Options is cli.Cli { file as "FILE" }

const refused_design: u8 = 1
const unreadable_input: u8 = 2
const lost_output: u8 = 3

fn read_input(file: cli.File?) -> List<u8> { io.reader_or_stdin(file?.path()).read_all() }

fn complain(exit_code: u8, message: Str) -> u8 {
  io.report(exit_code, "royalties: {system.unquoted_line(message)}")
}

fn main() -> u8 {
  options = cli.read<Options>("royalties") catch e { return cli.report(e) }
  input = read_input(options.file) catch e { return complain(unreadable_input, "{e}") }
  design = Design.from_json(input) catch e { return complain(refused_design, e.public_message()) }
  assessment = royalties.assess(design) catch e { return complain(refused_design, "{e}") }
  output = if options.json {
    json.pretty(json.encode(assessment)) + "\n"
  } else {
    report.text(assessment)
  }

  io.with_stdout(add => add(output)) catch e {
    return complain(lost_output, "the output is incomplete: {e}")
  }

  0
}
