// seams SLICE...
//
// Reads the slices of an episode and prints the report. Only this module touches files.
import cli
import io
import system
import ./decode { decode }
import ./episode { Slice }
import ./report

// Checks the joins between the slices of a vertical comic.
data Options {
  slices: Files,  // PGM pictures or grids of numbers, from top to bottom
}

type Files = List<cli.File> where it.size > 0

Options is cli.Cli { slices as "SLICE" }

// Why the episode couldn't be checked.
type Trouble { message: Text }

fn read_slice(path: Path, name: Str) -> Slice {
  file = io.read(path) catch e { fail Trouble { message: "{e.unquoted()}" } }
  grid = decode(file) catch problem { fail Trouble { message: "{name}: {problem.message()}" } }
  Slice { name, grid }
}

fn run(options: Options) -> u8 {
  slices = options.slices.map(file => read_slice(file.path(), file.text()))
  findings = episode.inspect(slices)
  io.write_stdout(report.write(slices, findings)) catch e {
    fail Trouble { message: "the report is incomplete: {e}" }
  }

  if findings.is_clean() { 0 } else { 1 }
}

fn main() -> u8 {
  options = cli.read<Options>("seams") catch e { return cli.report(e) }
  run(options) catch trouble {
    io.report(2, "seams: {system.unquoted_line(trouble.message)}")
  }
}
