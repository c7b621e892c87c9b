// The endings of the files that an episode may be in.

pub const slice_endings: List<Text> = [".pgm", ".txt"]
pub const picture_endings: List<Text> = [".png", ".jpg", ".jpeg"]

// A name in lower case, without all of its final endings.
pub spec fn stem_of(name: [u8]) -> [u8] {
  decreases name.size
  claim result.size <= name.size

  if name.ends_with(".jpeg") { return stem_of(name[..name.size - 5]) }
  is_slice = name.ends_with(".pgm") or name.ends_with(".txt")
  is_picture = name.ends_with(".png") or name.ends_with(".jpg")
  if is_slice or is_picture { stem_of(name[..name.size - 4]) } else { name }
}

// The name has to be in lower case already.
pub fn without_endings(name: Str) -> Str {
  claim result.bytes == stem_of(name.bytes)

  endings = slice_endings + picture_endings
  var stem = name
  while endings.first_where(each => stem.ends_with(each)) is some(ending) {
    invariant stem_of(stem.bytes) == stem_of(name.bytes)

    stem = stem.trim_suffix(ending)
  }

  stem
}
