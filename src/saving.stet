// Saves a repaired episode as a new folder.
//
// Until every slice is on the disk, the folder also holds an empty one, so the check refuses it.
// Filling a hidden folder and renaming it wouldn't do, since a kill would leave part of an episode
// there that the check accepts.
import file_details
import io
import ./repair { Picture }

const marker = "unfinished.pgm"

// Fails with `exists` if anything is at `folder`.
pub fn save_episode(folder: Path, pictures: [Picture]) {
  file_details.make_folder(folder, 0o777)
  fill(folder, pictures) catch e {
    // The first failure is the one to report. Whatever can't be removed stays marked.
    discard(folder, pictures) catch _ {}
    fail e
  }

  io.remove("{folder}/{marker}")
}

fn fill(folder: Path, pictures: [Picture]) {
  io.save_new("{folder}/{marker}", [])
  for picture in pictures { io.save_new("{folder}/{picture.name}", picture.contents) }
}

// A save that failed may have left its file too, so every name is removed before the marker.
fn discard(folder: Path, pictures: [Picture]) {
  for picture in pictures { io.remove("{folder}/{picture.name}") }
  io.remove("{folder}/{marker}")
  _ = io.remove_folder_if_empty(folder)
}
