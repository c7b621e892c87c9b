import system { FakeDisk }
import ./decode { decode }
import ./folder_files { slice_names }

with Fs, Disk, FileInfo, FileControl = FakeDisk.new()

const episode: List<Picture> = [
  Picture { name: "001.pgm", contents: "P5 2 1 255\nab" },
  Picture { name: "002.pgm", contents: "P5 2 1 255\ncd" },
  Picture { name: "003.pgm", contents: "P5 2 1 255\nef" },
]

fn is_whole() -> Bool {
  io.list_names("out").map(name => Picture { name, contents: io.read("out/{name}") }) == episode
}

fn is_refused() -> Bool {
  if not io.exists("out") { return true }
  names = slice_names(io.list_names("out"))
  for name in names {
    _ = decode(io.read("out/{name}")) catch _ { return true }
  }

  names.is_empty()
}

test "the folder has the pictures and nothing else, even after a power cut" {
  save_episode("out", episode)
  Disk.restart(each(0..10))
  expect is_whole() and io.list_names(".") == ["out"]
}

test "a file or a link at the folder's name is left alone, and so is an earlier slice" {
  io.make_folders("empty")
  io.make_folders("full")
  io.save("full/001.pgm", "mine")
  io.save("file", "mine")
  targets: List<Path> = ["nowhere", "empty", "file"]
  file_details.make_symlink(targets[each(0..3)], "link")
  before = copy Fs.files
  expect save_episode("./{each("full", "file", "link")}", episode) fails io.Error {
    reason: :exists,
    ..,
  }

  expect Fs.files == before and io.list_names(".") == ["empty", "file", "full", "link"]
}

test "nothing is written if a file, a folder or a link has a slice's name" {
  io.make_folders("out")
  Fs.ignores_case = true
  name = each("001.pgm", "003.pgm", "003.PGM")
  match each(0..3) {
    0 => io.save("out/{name}", episode[0].contents)
    1 => io.make_folders("out/{name}")
    else => file_details.make_symlink("nowhere", "out/{name}")
  }

  before = copy Fs.files
  Fs.free_bytes = 0
  expect save_episode("out", episode) fails io.Error { reason: :exists, .. }
  expect Fs.files == before and io.list_names("out") == [name]
}

test "a disk that has no locks, or no links, can be saved to" {
  Fs.has_flock = false
  Fs.supports_links = false
  save_episode("out", episode)
  expect is_whole()
}

test "files that are named like the marker or the draft stay as they were" {
  Fs.files["out/unfinished.pgm"] = "P5 2 1 255\nxy"
  Fs.files["out/unfinished-2.pgm"] = []
  Fs.files["out/unfinished.part"] = "mine"
  var expected = copy Fs.files
  for picture in episode { expected["out/{picture.name}"] = picture.contents }
  save_episode("out", episode)
  expect Fs.files == expected
}

test "a file that takes a slice's name at the last moment isn't replaced or removed" {
  Fs.files["out/{each("unfinished.pgm", "001.pgm", "002.pgm", "003.pgm")}"] = "mine"
  before = copy Fs.files
  expect fill("out", "unfinished.pgm", episode) fails io.Error { reason: :exists, .. }
  expect Fs.files == before
}

test "a full disk leaves an empty folder that was already there" {
  io.make_folders("out")
  Fs.free_bytes = each(0..39)
  expect save_episode("out", episode) fails io.Error { reason: :full, .. }
  expect io.list_names("out") == []
}

test "a full disk leaves nothing" {
  Fs.free_bytes = each(0..39)
  expect save_episode("out", episode) fails io.Error { reason: :full, .. }
  expect io.list_names(".") == []
}

test "a power cut leaves no hidden file, and no part of a slice under a slice's name" {
  Disk.power_loss_after = each(0..most_changes)
  save_episode("out", episode) catch _ {}
  Disk.restart(each(0..10))
  for path, contents in Fs.files {
    name = path.trim_prefix("out/")
    expect name is "unfinished.pgm" | "unfinished.part" or episode.has(Picture { name, contents })
  }
}

// The faults below reach past the last change of a save and of its cleanup.
const most_changes = 45

test "no one or two failures leave a part that the check accepts" {
  Fs.failing_changes = [each(0..most_changes), each(0..most_changes)]
  var has_failed = false
  save_episode("out", episode) catch _ { has_failed = true }
  expect Fs.changes_tried < most_changes
  Fs.failing_changes = []
  expect (has_failed and is_refused()) or is_whole()
}

test "no power cut leaves a part that the check accepts, even while a full disk is cleared" {
  Fs.free_bytes = each(30, 1000)
  Disk.power_loss_after = each(0..most_changes)
  save_episode("out", episode) catch _ {}
  Disk.restart(each(0..10))
  expect is_refused() or is_whole()
}

// Saves beside a slice that the check accepts, which may have the marker's name.
fn expect_no_harm_beside_a_slice(save: fn()) {
  name = each("credits.pgm", "unfinished.pgm")
  io.make_folders("out")
  io.save("out/{name}", "P5 2 1 255\nxy")
  before = copy Fs.files
  var whole = copy before
  for picture in episode { whole["out/{picture.name}"] = picture.contents }
  save()
  expect Fs.files.get("out/{name}") == before.get("out/{name}")
  expect Fs.files == before or Fs.files == whole or is_refused()
}

test "no one or two failures harm a folder that was already there" {
  expect_no_harm_beside_a_slice(() => {
    Fs.failing_changes = [each(0..most_changes), each(0..most_changes)]
    save_episode("out", episode) catch _ {}
    Fs.failing_changes = []
  })
}

test "no power cut harms a folder that was already there, even while a full disk is cleared" {
  expect_no_harm_beside_a_slice(() => {
    Fs.free_bytes = each(30, 1000)
    Disk.power_loss_after = each(0..most_changes)
    save_episode("out", episode) catch _ {}
    Disk.restart(each(0..10))
  })
}
