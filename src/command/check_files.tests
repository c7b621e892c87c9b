// Which files a check reads, and which it refuses.
import random
import server/scenarios { run_command, write_file }
import ../drawing { artwork }
import ./harness { expect_output, expect_refusal, with_tool, write_slice }
import ./pictures { gutter, waves }

test "a slice that can't be read is refused" with scenarios {
  with_tool(() => {
    write_file("short", "P2 2 2 255 1 2 3")
    expect_refusal("short", "short: the file ends before its last pixel")
    write_file("whole", "1 2\n3 255\n")
    write_file("cut", "1 2\n3 25")
    expect_refusal(
      "whole cut",
      "cut: the last number may be cut short, so add a line break if the file is whole",
    )
    expect_refusal("absent", "absent: no such file or folder")
    expect run_command("").exit_code == 2
  })
}

test "text whose last number lost a digit is refused, though its join is sound" with scenarios {
  with_tool(() => {
    write_file("a.txt", "0 100 200\n2 102 202\n")
    write_file("b.txt", "4 104 204\n6 106 20")
    expect_refusal(
      "a.txt b.txt",
      "b.txt: the last number may be cut short, so add a line break if the file is whole",
    )
  })
}

test "text is read whatever its name, and needn't end in a line break" with scenarios {
  with_tool(() => {
    write_file("ep/1.pgm", "1 2\n3 255")
    expect_output("ep", 0, "1 slice, 2 px tall. No suspect joins.")
  })
}

test "a PGM picture is read whatever its name" with scenarios {
  with_tool(() => {
    write_file("ep/1.txt", "P5 2 1 255\nab")
    expect_output("ep", 0, "1 slice, 1 px tall. No suspect joins.")
  })
}

test "a folder's slices are taken in counting order" with scenarios {
  with_tool(() => {
    write_file("episode/cover.png", "")
    expect_refusal("episode", "episode: there are no .pgm or .txt slices")

    art = artwork(1, 20)
    write_slice("episode/9.txt", art[..10])
    write_slice("episode/10.txt", art[10..])
    expect_output("episode", 0, "2 slices, 20 px tall. No suspect joins.")

    write_file("episode/11.txt", "")
    expect_refusal("episode/", "episode/11.txt: there are no pixels")
  })
}

// Writes two slices that were cut in a gutter, and some other files, into the folder ep.
fn write_folder(first: Str, second: Str, others: [Str]) {
  write_slice("ep/{first}", waves[..8] + gutter)
  write_slice("ep/{second}", gutter + waves[24..32])
  for name in others { write_file("ep/{name}", "a picture\n") }
}

const unconverted = "this looks like a slice, so convert it to PGM or move it out of the folder"

const gutter_passes = "2 slices, 26 px tall. No suspect joins.\nNot judged, at blank space: join 1."

test "an unconverted slice is refused in a folder, but not beside named slices" with scenarios {
  with_tool(() => {
    write_folder("1.txt", "3.txt", ["2.png"])
    expect_output("ep/1.txt ep/3.txt", 0, gutter_passes)
    for operands in ["ep", "ep/", "ep/1.txt ep"] {
      expect_refusal(operands, "ep/2.png: {unconverted}")
    }
  })
}

test "the first unconverted slice in counting order is named" with scenarios {
  with_tool(() => {
    write_folder("e7-08.png.txt", "e7-11.png.txt", ["E7-9.JPEG", "e7-10.jpg"])
    expect_refusal("ep", "ep/E7-9.JPEG: {unconverted}")
  })
}

test "covers, and originals beside their conversions, are passed over" with scenarios {
  with_tool(() => {
    others = ["P01.PNG", "p2.jpg", "cover.png", "thumb7.jpg", "._p3.png", "p4.psd"]
    write_folder("p1.txt", "p2.jpg.txt", others)
    expect_output("ep", 0, gutter_passes)
  })
}

test "a subfolder is no unconverted slice, and doesn't hide one" with scenarios {
  with_tool(() => {
    write_folder("1.txt", "4.txt", ["2.png/layers"])
    expect_output("ep", 0, gutter_passes)
    write_file("ep/3.png", "")
    expect_refusal("ep", "ep/3.png: {unconverted}")
  })
}

fn one_of(edit rng: random.Rng, choices: [Str]) -> Text { choices[rng.below(choices.size)] }

// Spells a page's name in any case, with any leading zeros, and any endings before its last.
fn spelled(edit rng: random.Rng, prefixes: [Str], number: Str, last_endings: [Str]) -> Text {
  var name = one_of(edit rng, prefixes) + "0".repeat(rng.below(3)) + number
  for _ in 0..rng.below(3) {
    name += one_of(edit rng, [".pgm", ".TXT", ".png", ".Jpg", ".jpeg"])
  }

  name + one_of(edit rng, last_endings)
}

test "a folder is refused just if a page in a series of slices is only a picture" (seed: u16)
    with scenarios {
  with_tool(() => {
    var rng = random.new(seed), left_out = List<Text>(), slice_count = 2
    write_folder("first.txt", "last.txt", [])

    // Each series has two spellings. The series and the numbers are both in counting order.
    for prefixes in [["", ""], ["e7-", "E07-"], ["p", "P"], ["é", "É"]] {
      var has_slices = false, only_pictures = List<Text>()
      for number in ["0", "2", "10", "20", "123456789012345678901"] {
        is_converted = rng.chance(0.3)
        if is_converted {
          write_slice("ep/{spelled(edit rng, prefixes, number, [".txt", ".PGM"])}", gutter)
          has_slices = true
          slice_count += 1
        }

        if rng.chance(if is_converted { 0.5 } else { 0.1 }) {
          picture = spelled(edit rng, prefixes[..1], number, [".png", ".JPG", ".jpeg"])
          write_file("ep/{picture}", "a picture\n")
          if not is_converted { only_pictures.push(picture) }
        }
      }

      if has_slices { left_out += only_pictures }
    }

    if left_out.first() is some(name) {
      expect_refusal("ep", "ep/{name}: {unconverted}")
    } else {
      outcome = run_command("ep")
      expect outcome.exit_code == 0 and outcome.stdout.starts_with("{slice_count} slices,")
    }
  })
}
