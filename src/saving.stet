// Saves a repaired episode as a new folder.
//
// Until every slice is on the disk, the folder also holds an empty one, so the check refuses it.
// Filling a hidden folder and renaming it wouldn't do, since a kill would leave part of an episode
// there that the check accepts.
import file_details
import io
import ./repair { Picture }

const marker = "unfinished.pgm"

// Fails with `exists` if anything is at `folder`.
pub fn save_episode(folder: Path, pictures: [Picture]) {
  // Nothing is saved or removed except inside the folder, once this call has made it.
  claim never uses files except [
    file_details.make_folder,
    add_file,
    remove_file,
    unmark,
    io.remove_folder_if_empty,
  ]
  claim before add_file(place, _, _) {
    place == folder and file_details.make_folder(folder) returned _
  }

  claim before remove_file(place, _) {
    place == folder and file_details.make_folder(folder) returned _
  }

  claim before unmark(place) {
    place == folder and file_details.make_folder(folder) returned _
  }

  claim before io.remove_folder_if_empty(place) {
    place == folder and file_details.make_folder(folder) returned _
  }

  // The marker comes before any slice, and stays until they're all saved or all removed.
  claim before add_file(_, name, _) { name == marker or add_file(folder, marker, []) returned _ }
  claim before add_file(_, _, _) { unmark never called }
  claim before remove_file(_, name) {
    any picture in pictures { name == picture.name }
  }

  claim before unmark(_) {
    (is_saved(folder, pictures) and remove_file never called)
      or every picture in pictures { remove_file(folder, picture.name) returned _ }
  }

  claim if succeeds {
    is_saved(folder, pictures) and unmark(folder) returned _ and discard never called
  }

  file_details.make_folder(folder, 0o777)
  fill(folder, pictures) catch e {
    // The first failure is the one to report. Whatever can't be removed stays marked.
    discard(folder, pictures) catch _ {}
    fail e
  }

  unmark(folder)
}

spec fn is_saved(folder: Path, pictures: [Picture]) -> Bool {
  every picture in pictures { add_file(folder, picture.name, picture.contents) returned _ }
}

fn fill(folder: Path, pictures: [Picture]) {
  add_file(folder, marker, [])
  for picture in pictures { add_file(folder, picture.name, picture.contents) }
}

// A save that failed may have left its file too, so every name is removed before the marker.
fn discard(folder: Path, pictures: [Picture]) {
  for picture in pictures { remove_file(folder, picture.name) }
  unmark(folder)
  _ = io.remove_folder_if_empty(folder)
}

fn unmark(folder: Path) { io.remove("{folder}/{marker}") }

fn add_file(folder: Path, name: Str, contents: [u8]) {
  // It can't replace a file.
  claim never uses files except [io.save_new]

  io.save_new("{folder}/{name}", contents)
}

fn remove_file(folder: Path, name: Str) { io.remove("{folder}/{name}") }
