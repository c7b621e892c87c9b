// How paths are shown to the editor, who may have typed a folder with a final slash.
//
// With one final slash or none, every message shows the folder alike. They differ only in how many
// slashes they keep of a doubled one, as shown_paths.tests lays out.

// The folder at the head of a repair's list.
pub fn folder(typed: Str) -> Str { without_final_slashes(typed) }

// A file that was found in a folder.
pub fn file_in(typed_folder: Str, name: Str) -> Text { "{typed_folder.trim_suffix("/")}/{name}" }

// What a repair found in its way, which is FOLDER or FOLDER/NAME. If FOLDER was typed with a final
// slash, the second of those has two in a row.
pub fn taken(path: Str) -> Text { without_final_slashes(path.replace("//", "/")) }

fn without_final_slashes(path: Str) -> Str {
  trimmed = path.trim_end_chars("/")
  if trimmed.is_empty() { "/" } else { trimmed }
}
