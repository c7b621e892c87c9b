// seams [--repair FOLDER [--keep-order]] SLICE...
//
// Reads the slices of an episode and prints the report. Only this module and ./saving touch files.
import cli
import io
import system
import ./decode { decode }
import ./episode { Slice }
import ./folder_files { slice_names, unconverted_names }
import ./repair { repair_of }
import ./report
import ./saving { refuse_file_or_link, save_episode }
import ./shown_paths

// Checks the joins between the slices of a vertical comic.
// Exits with 0 if nothing is suspect, 1 if something is, and 2 if the check or repair couldn't be
// made.
data Options {
  slices: Files,      // PGM pictures or grids of numbers, from top to bottom, or a folder of them
  repair: cli.File?,  // reorder and trim the slices into FOLDER, which needn't be new, and check it
  keep_order: Bool,   // repair in the given order, even if another is likely
} where repair is not none or not keep_order, "--keep-order needs --repair"

type Files = List<cli.File> where it.size > 0

Options is cli.Cli { slices as "SLICE", repair as "--repair FOLDER" }

// Why the episode couldn't be checked or repaired.
type Trouble { message: Text }

fn read_slice(path: Path, name: Str) -> Slice {
  file = io.read(path)
  grid = decode(file) catch problem { fail Trouble { message: "{name}: {problem.message()}" } }
  Slice { name, grid }
}

// A link that leads out of the folder can't be followed, so it counts as a file.
fn is_subfolder(folder: Path, name: Str) -> Bool {
  stat = io.stat("{folder}/{name}") catch io.Error { reason: :denied, .. } { return false }
  stat?.kind == :folder
}

fn first_unconverted(folder: Path, listing: [Text]) -> Text? {
  claim if succeeds and result is none {
    every name in unconverted_names(listing) { is_subfolder(folder, name) returned true }
  }

  for name in unconverted_names(listing) {
    if not is_subfolder(folder, name) { return name }
  }

  none
}

fn read_operand(file: cli.File) -> List<Slice> {
  path = file.path()
  if io.stat(path)?.kind != :folder { return [read_slice(path, file.text())] }

  listing = io.list_names(path)
  if first_unconverted(path, listing) is some(name) {
    advice = "this looks like a slice, so convert it to PGM or move it out of the folder"
    fail Trouble { message: "{shown_paths.file_in(file.text(), name)}: {advice}" }
  }

  names = slice_names(listing)
  if names.is_empty() {
    fail Trouble { message: "{file.text()}: there are no .pgm or .txt slices" }
  }

  names.map(name => read_slice("{path}/{name}", shown_paths.file_in(file.text(), name)))
}

fn read_operands(files: [cli.File]) -> List<Slice> {
  files.flat_map(file => read_operand(file)) catch io.Error(e) {
    fail Trouble { message: e.unquoted() }
  }
}

fn print(text: Str) {
  io.write_stdout(text) catch e { fail Trouble { message: "the report is incomplete: {e}" } }
}

fn check(files: [cli.File]) -> u8 {
  // There's no report if any file or folder couldn't be read, or any slice was refused.
  claim before io.write_stdout(_) {
    io.read never failed and io.list_names never failed and decode never failed
  }

  // Nor is there if any folder has an unconverted slice.
  claim before io.write_stdout(_) {
    every io.list_names(folder) returned listing {
      first_unconverted(folder, listing) returned none
    }
  }

  // What's printed is the report on the slices that were inspected, and the exit code agrees.
  claim if succeeds {
    any episode.inspect(inspected) returned found {
      io.printed() == report.write(inspected, found).bytes
        and result == if found.is_clean() { 0 } else { 1 }
    }
  }

  slices = read_operands(files)
  findings = episode.inspect(slices)
  print(report.write(slices, findings))
  if findings.is_clean() { 0 } else { 1 }
}

fn repair_into(folder: Path, name: Str, files: [cli.File], keeps_order: Bool) {
  // Nothing is written if the check would refuse the slices.
  claim before save_episode(_, _) {
    io.read never failed
      and io.list_names never failed
      and decode never failed
      and every io.list_names(listed) returned listing {
        first_unconverted(listed, listing) returned none
      }
  }

  // What's saved and what's listed are one repair, of the slices that were read.
  claim if succeeds {
    any read_operands(_) returned slices {
      repair_of(slices, keeps_order) is some(repair)
        and save_episode(folder, repair.pictures(slices)) returned _
        and io.printed() == repair.list(slices, name).bytes + "\n".bytes
    }
  }

  claim before io.write_stdout(_) { save_episode returned _ }

  // Saving would refuse these too, but only after all the work, and after any trouble with the
  // slices.
  refuse_file_or_link(folder)

  slices = read_operands(files)
  repair = repair_of(slices, keeps_order) else {
    advice = "name the slices in order or add --keep-order"
    fail Trouble { message: "the order isn't settled, so {advice}" }
  }

  save_episode(folder, repair.pictures(slices))
  print(repair.list(slices, name) + "\n")
}

fn run(options: Options) -> u8 {
  // Only a repair writes anything.
  claim never uses files except [files.read, save_episode]
  claim if options.repair is none { save_episode never called }

  // Apart from a repair's list, the output and the exit code are those of one check.
  claim never uses io.write_stdout except [check, repair_into]
  claim if options.repair is none { repair_into never called }
  claim if succeeds { check.calls.size == 1 and check returned result }

  folder = options.repair else return check(options.slices)
  name = shown_paths.folder(folder.text())
  repair_into(folder.path(), name, options.slices, options.keep_order) catch io.Error(e) {
    if e.reason is not :exists { fail Trouble { message: e.unquoted() } }
    fail Trouble { message: "{shown_paths.taken(e.path)}: already exists" }
  }

  check([folder])
}

fn main() -> u8 {
  options = cli.read<Options>("seams") catch e { return cli.report(e) }
  run(options) catch trouble {
    io.report(2, "seams: {system.unquoted_line(trouble.message)}")
  }
}
