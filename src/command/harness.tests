// Runs the real main on a simulated machine, for the tests of the command.
import server/scenarios { CommandResult, main_host, run_command, write_file }
import ../encode { encode }
import ../grid { Grid, Row }
import ../main
import ../rows { level }

pub fn with_tool(scene: fn()) { scenarios.run(main.main, autostart: false, scene) }

// Writes a P5 picture if the name ends in .pgm, and otherwise a grid of numbers.
pub fn write_slice(path: Str, rows: [Row]) {
  if path.ends_with(".pgm") {
    write_file(path, encode(Grid { rows }))
  } else {
    write_file(path, rows.map(row => row.map(gray => "{gray / level}").join(" ") + "\n").join(""))
  }
}

// Writes the slices into a folder, as 1.txt, 2.txt and so on.
pub fn write_episode(folder: Str, slices: [List<Row>]) {
  for at, rows in slices { write_slice("{folder}/{at + 1}.txt", rows) }
}

pub fn files() -> Map<Text, List<u8>> { main_host().edit_disk(disk => copy disk.files) }

pub fn has_folder(path: Str) -> Bool { main_host().edit_disk(disk => disk.is_folder(path)) }

// Every file that was there is as it was.
pub fn expect_kept(before: Map<Text, List<u8>>) {
  after = files()
  for path, contents in before { expect after.get(path) == contents }
}

// The command also has to keep every file that was there.
pub fn expect_output(command: Str, exit_code: u8, expected: Str) {
  before = files()
  expect run_command(command) == CommandResult { exit_code, stdout: "{expected}\n" }
  expect_kept(before)
}

// The command also mustn't write anything, or make or remove out, the tests' usual FOLDER.
pub fn expect_refusal(command: Str, message: Str) {
  before = (files(), has_folder("out"))
  expect run_command(command) == CommandResult { exit_code: 2, stderr: "seams: {message}\n" }
  expect (files(), has_folder("out")) == before
}

// Checks the slices, as files named a, b, c and so on.
pub fn expect_report(slices: [List<Row>], exit_code: u8, expected: Str) {
  names = List.filled_by(slices.size, at => "{Char('a' + u8(at))}")
  expect_named_report(names.join(" "), slices, exit_code, expected)
}

// `names` is the command line, with a word for each slice.
pub fn expect_named_report(names: Str, slices: [List<Row>], exit_code: u8, expected: Str) {
  with_tool(() => {
    for at, name in names.words().list() { write_slice(name, slices[at]) }
    expect_output(names, exit_code, expected)
  })
}
