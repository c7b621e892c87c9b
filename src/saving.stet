// Saves a repaired episode into a folder, beside whatever is already there.
//
// Until every slice is on the disk, the folder also holds an empty one, so the check refuses it.
// Filling a hidden folder and renaming it wouldn't do, since a kill would leave part of an episode
// there that the check accepts.
import file_details
import io
import ./repair { Picture }

// A link doesn't count, wherever it leads.
pub fn is_folder(path: Path) -> Bool { io.stat_no_follow(path)?.kind == :folder }

// Fails with `exists` if a file or a link is at `folder`, or if a picture's name is taken.
pub fn save_episode(folder: Path, pictures: [Picture]) {
  // Nothing is written except inside the folder, once every picture's name has been found free.
  claim never uses files except [
    files.read,
    file_details.make_folder,
    wait_for_turn,
    fill,
    io.remove_folder_if_empty,
  ]
  claim before fill(place, _, _) {
    place == folder and every picture in pictures { has_name(folder, picture.name) returned false }
  }

  // A folder that was already there is never removed, even if it's empty.
  claim before io.remove_folder_if_empty(place) {
    place == folder and file_details.make_folder(folder) returned _
  }

  claim if succeeds {
    fill(folder, _, pictures) returned _ and fill.calls.size == 1
  }

  is_new = make_if_missing(folder)
  add_episode(folder, pictures) catch e {
    if is_new {
      _ = io.remove_folder_if_empty(folder) catch _ {}
    }

    fail e
  }
}

// Returns whether this call made the folder.
fn make_if_missing(folder: Path) -> Bool {
  if is_folder(folder) { return false }

  file_details.make_folder(folder, 0o777) catch e {
    // Another repair may have just made it.
    if e.reason is :exists and is_folder(folder) { return false }
    fail e
  }

  true
}

fn add_episode(folder: Path, pictures: [Picture]) {
  _lock = wait_for_turn(folder)
  for picture in pictures {
    if has_name(folder, picture.name) { fail io.error("{folder}/{picture.name}", :exists) }
  }

  fill(folder, free_marker(folder), pictures)
}

// This keeps a repair that loses a race from leaving its marker in the way of the winner's check.
// No file's safety rests on it, so a disk that has no locks goes without.
fn wait_for_turn(folder: Path) -> io.Lock? {
  claim never uses files except [io.lock]

  io.lock("{folder}/") catch io.Error { reason: :unsupported, .. } { return none }
}

// The usual name may be the editor's own file, or the marker of a repair that was stopped.
fn free_marker(folder: Path) -> Text {
  var marker = "unfinished.pgm", number = 1
  while has_name(folder, marker) {
    number += 1
    marker = "unfinished-{number}.pgm"
  }

  marker
}

fn has_name(folder: Path, name: Str) -> Bool { io.exists("{folder}/{name}") }

fn fill(folder: Path, marker: Str, pictures: [Picture]) {
  // It writes and removes only files that it has itself created in the folder.
  claim never uses files except [
    create_file,
    io.File.add,
    io.File.sync,
    io.sync,
    remove_file,
    unmark,
  ]
  claim before create_file(place, _) { place == folder }
  claim before remove_file(place, name) { create_file(place, name) returned _ }
  claim before unmark(place, name) { name == marker and create_file(place, name) returned _ }

  // All that's written is a picture, to the file of its name. So the marker stays empty.
  claim before io.File.add(target, contents) {
    any create_file(_, name) returned file {
      file.name == target.name
        and any picture in pictures { picture.name == name and picture.contents == contents }
    }
  }

  // The marker comes before any slice, and stays until they're all saved or all removed.
  claim before io.sync(_) { create_file(folder, marker) returned _ }
  claim before create_file(_, name) { name == marker or io.sync(folder) returned _ }
  claim before create_file(_, _) { unmark never called }
  claim before remove_file(_, name) {
    any picture in pictures { name == picture.name }
  }

  claim before unmark(_, _) {
    (is_saved(folder, pictures) and remove_file never called)
      or every create_file(_, name) returned _ {
        name == marker or remove_file(folder, name) returned _
      }
  }

  claim if succeeds {
    is_saved(folder, pictures) and unmark(folder, marker) returned _ and discard never called
  }

  _ = create_file(folder, marker)
  var created = List<Text>()
  {
    io.sync(folder)  // A power cut mustn't keep a slice and lose the marker.
    for picture in pictures {
      invariant every name in created {
        create_file(folder, name) returned _ and any each in pictures { each.name == name }
      }

      invariant every create_file(_, name) returned _ { name == marker or created.has(name) }

      file = create_file(folder, picture.name)
      created.push(picture.name)
      file.add(picture.contents)
      file.sync()
    }

    io.sync(folder)
  } catch e {
    // The first failure is the one to report. Whatever can't be removed stays marked.
    discard(folder, marker, created) catch _ {}
    fail e
  }

  unmark(folder, marker)
}

spec fn is_saved(folder: Path, pictures: [Picture]) -> Bool {
  are_names_synced = after create_file(_, _) returned _ { io.sync(folder) returned _ }
  are_names_synced and io.File.add.calls.size == pictures.size and every picture in pictures {
    any create_file(place, name) returned file {
      place == folder
        and name == picture.name
        and any io.File.add(target, contents) returned _ {
          target.name == file.name and contents == picture.contents
        }
        and any io.File.sync(target) returned _ { target.name == file.name }
    }
  }
}

fn discard(folder: Path, marker: Str, created: [Text]) {
  for at, name in created {
    invariant every removed in created[..at] { remove_file(folder, removed) returned _ }

    remove_file(folder, name)
  }

  unmark(folder, marker)
}

fn unmark(folder: Path, marker: Str) { io.remove("{folder}/{marker}") }

// Unlike a save, this has created nothing if it fails, so a repair knows which files are its own.
fn create_file(folder: Path, name: Str) -> io.File {
  // It can't open or replace a file that's already there.
  claim never uses files except [io.create_new]

  io.create_new("{folder}/{name}", none)
}

fn remove_file(folder: Path, name: Str) { io.remove("{folder}/{name}") }
