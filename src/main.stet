// seams SLICE...
//
// Reads the slices of an episode and prints the report. Only this module touches files.
import cli
import io
import system
import ./decode { decode }
import ./grid { Grid }

// Checks the joins between the slices of a vertical comic.
data Options {
  slices: Files,  // PGM pictures or grids of numbers, from top to bottom
}

type Files = List<cli.File> where it.size > 0

Options is cli.Cli { slices as "SLICE" }

// Why the episode couldn't be checked.
type Trouble { message: Text }

fn read_grid(path: Path, name: Str) -> Grid {
  file = io.read(path) catch e { fail Trouble { message: "{e.unquoted()}" } }
  decode(file) catch problem { fail Trouble { message: "{name}: {problem.message()}" } }
}

fn run(options: Options) -> u8 {
  for file in options.slices {
    grid = read_grid(file.path(), file.text())
    Console.print("{file.text()}: {grid.width()} x {grid.height()}")
  }

  0
}

fn main() -> u8 {
  options = cli.read<Options>("seams") catch e { return cli.report(e) }
  run(options) catch trouble {
    io.report(2, "seams: {system.unquoted_line(trouble.message)}")
  }
}
