// Saves a repaired episode into a folder, beside whatever is already there.
//
// Until every slice is on the disk, the folder also holds an empty one, so the check refuses it.
// Filling a hidden folder and renaming it wouldn't do, since a kill would leave part of an episode
// there that the check accepts.
import file_details
import io
import ./repair { Picture }

// A link doesn't count, wherever it leads.
fn is_folder(path: Path) -> Bool { io.stat_no_follow(path)?.kind == :folder }

// Fails with `exists` if a file or a link is at `folder`. It writes nothing.
pub fn refuse_file_or_link(folder: Path) {
  if io.exists(folder) and not is_folder(folder) { fail io.error(folder, :exists) }
}

// Fails with `exists` if a file or a link is at `folder`, or if a picture's name is taken.
pub fn save_episode(folder: Path, pictures: [Picture]) {
  // Nothing is written except inside the folder, once every picture's name has been found free.
  claim never uses files except [
    files.read,
    file_details.make_folder,
    wait_for_turn,
    fill,
    io.remove_folder_if_empty,
  ]
  claim before fill(place, _, _) {
    place == folder and every picture in pictures { has_name(folder, picture.name) returned false }
  }

  // A folder that was already there is never removed, even if it's empty.
  claim before io.remove_folder_if_empty(place) {
    place == folder and file_details.make_folder(folder) returned _
  }

  claim if succeeds {
    fill(folder, _, pictures) returned _ and fill.calls.size == 1
  }

  is_new = make_if_missing(folder)
  add_episode(folder, pictures) catch e {
    if is_new {
      _ = io.remove_folder_if_empty(folder) catch _ {}
    }

    fail e
  }
}

// Returns whether this call made the folder. Making it refuses a file or a link again, since one
// may have appeared after `refuse_file_or_link` looked.
fn make_if_missing(folder: Path) -> Bool {
  if is_folder(folder) { return false }

  file_details.make_folder(folder, 0o777) catch e {
    // Another repair may have just made it.
    if e.reason is :exists and is_folder(folder) { return false }
    fail e
  }

  true
}

fn add_episode(folder: Path, pictures: [Picture]) {
  _lock = wait_for_turn(folder)
  if first_taken(folder, pictures) is some(name) { fail io.error("{folder}/{name}", :exists) }

  fill(folder, free_marker_name(folder), pictures)
}

fn first_taken(folder: Path, pictures: [Picture]) -> Text? {
  claim if succeeds and result is none {
    every picture in pictures { has_name(folder, picture.name) returned false }
  }

  for picture in pictures {
    if has_name(folder, picture.name) { return picture.name }
  }

  none
}

// This keeps a repair that loses a race from leaving its marker in the way of the winner's check.
// Nothing that was there is at risk without it, so a disk that has no locks can still be used.
fn wait_for_turn(folder: Path) -> io.Lock? {
  claim never uses files except [io.lock]

  io.lock("{folder}/") catch io.Error { reason: :unsupported, .. } { return none }
}

// The marker is named like a slice, so that the check reads it, and refuses it for being empty.
fn free_marker_name(folder: Path) -> Text { free_name(folder, ".pgm") }

// The draft holds each slice until it's whole, under an ending that the check passes over.
fn free_draft_name(folder: Path) -> Text { free_name(folder, ".part") }

// The usual name may be the editor's own file, or left by a repair that was stopped.
fn free_name(folder: Path, ending: Str) -> Text {
  var name = "unfinished{ending}", number = 1
  while has_name(folder, name) {
    number += 1
    name = "unfinished-{number}{ending}"
  }

  name
}

fn has_name(folder: Path, name: Str) -> Bool { io.exists("{folder}/{name}") }

// The names of a repair's own files in the folder.
type Work { marker: Str, draft: Text, added: List<Text> = [] }

fn fill(folder: Path, marker: Str, pictures: [Picture]) {
  // It only adds files to the folder, and removes none but those.
  claim never uses files except [files.read, create_file, io.sync, add_slice, remove_slice, unmark]
  claim before add_slice(place, _, _) { place == folder }
  claim before create_file(place, _) { place == folder }
  claim before remove_slice(place, name) { add_slice(place, name) returned _ }
  claim before unmark(place, name) { name == marker and create_file(place, name) returned _ }

  // The marker comes before any slice, and stays until they're all saved or all removed.
  claim before add_slice(_, _, _) {
    create_file(folder, marker) returned _ and io.sync(folder) returned _ and unmark never called
  }

  claim before remove_slice(_, name) {
    any picture in pictures { name == picture.name }
  }

  claim before unmark(_, _) {
    (is_saved(folder, pictures) and remove_slice never called) or is_removed(folder, pictures)
  }

  claim if succeeds {
    is_saved(folder, pictures) and unmark(folder, marker) returned _ and discard never called
  }

  var work = Work { marker, draft: free_draft_name(folder) }
  _ = create_file(folder, marker)
  add_slices(folder, pictures, edit work) catch failure {
    undo(folder, pictures, work, failure) catch _ {}  // The first failure is the one to report.
    fail failure
  }

  unmark(folder, marker)
}

spec fn is_saved(folder: Path, pictures: [Picture]) -> Bool {
  (every picture in pictures { add_slice(folder, picture.name, picture.contents) returned _ })
    and after add_slice(_, _, _) returned _ { io.sync(folder) returned _ }
}

spec fn is_removed(folder: Path, pictures: [Picture]) -> Bool {
  (every add_slice(_, name, _) returned _ { remove_slice(folder, name) returned _ })
    and every add_slice(_, _, _) failed failure {
      failure.reason is :exists
        or every picture in pictures { has_name(folder, picture.name) returned false }
    }
}

fn add_slices(folder: Path, pictures: [Picture], edit work: Work) {
  proved require work.added.is_empty()

  io.sync(folder)  // A power cut mustn't keep a slice and lose the marker.
  for picture in pictures {
    invariant every name in work.added {
      add_slice(folder, name) returned _ and any each in pictures { each.name == name }
    }

    invariant every add_slice(_, name, _) returned _ { work.added.has(name) }
    invariant add_slice never failed

    add_slice(folder, picture.name, picture.contents, work.draft)
    work.added.push(picture.name)
  }

  io.sync(folder)  // Nor may it lose a slice once the marker has gone.
}

// The marker goes last, so whatever can't be removed stays marked.
fn undo(folder: Path, pictures: [Picture], work: Work, failure: io.Error) {
  discard(folder, work.added)

  // A failed rename may have left a file. But if it failed with `exists`, that's someone else's.
  is_clear = first_taken(folder, pictures) is none and not has_name(folder, work.draft)
  if is_clear or failure.reason is :exists { unmark(folder, work.marker) }
}

fn discard(folder: Path, added: [Text]) {
  for at, name in added {
    invariant every removed in added[..at] { remove_slice(folder, removed) returned _ }

    remove_slice(folder, name)
  }
}

// The file appears whole or not at all. `io.save_new` would do that too, but it may remove a hidden
// draft that was there before.
fn add_slice(folder: Path, name: Str, contents: [u8], draft: Str) {
  // It can't replace a file, and it moves or removes only its own draft.
  claim never uses files except [
    files.read,
    create_file,
    io.File.add,
    io.File.sync,
    io.File.close,
    rename_draft,
    remove_draft,
  ]
  claim before rename_draft(place, own, to) { to == name and create_file(place, own) returned _ }
  claim before remove_draft(place, own) { create_file(place, own) returned _ }
  claim before create_file(place, _) { place == folder }

  // The draft gets its name only once the contents are on the disk.
  claim before rename_draft(_, _, _) {
    io.File.add(_, contents) returned _
      and after io.File.add(_, _) returned _ { io.File.sync returned _ }
  }

  claim if succeeds { rename_draft(folder, draft, name) returned _ }

  file = create_file(folder, draft)
  {
    write_and_close(file, contents)
    rename_draft(folder, draft, name)
  } catch e {
    remove_draft(folder, draft) catch _ {}
    fail io.error("{folder}/{name}", e.reason)
  }
}

fn write_and_close(take file: io.File, contents: [u8]) {
  file.add(contents)
  file.sync()
  file.close()
}

fn rename_draft(folder: Path, draft: Str, name: Str) {
  claim never uses files except [io.rename_new]

  io.rename_new("{folder}/{draft}", "{folder}/{name}", durable: false)
}

// This has created nothing if it fails, so a repair knows which files are its own.
fn create_file(folder: Path, name: Str) -> io.File {
  // It can't open or replace a file that's already there.
  claim never uses files except [io.create_new]

  io.create_new("{folder}/{name}", none)
}

// These three do the same, but a slice, the draft and the marker each have their own rule for when
// they may be removed. The claims on `fill` and `add_slice` tell them apart by the function's name.
fn remove_slice(folder: Path, name: Str) { io.remove("{folder}/{name}") }

fn remove_draft(folder: Path, draft: Str) { io.remove("{folder}/{draft}") }

fn unmark(folder: Path, marker: Str) { io.remove("{folder}/{marker}") }
