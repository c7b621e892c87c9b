test "slices are listed in counting order, without other files" {
  names: List<Text> = ["e2-10.pgm", "E2-9.PGM", "._1.pgm", "e10-1.txt", "cover.png", "e2-001.pgm"]
  expect slice_names(names).join(" ") == "e2-001.pgm E2-9.PGM e2-10.pgm e10-1.txt"
}

test "a picture is unconverted only if a slice's name differs just in the values of its numbers" {
  expect unconverted_names(["e1-12.pgm", "e11-2.png", "e2-12.png"]) == ["e2-12.png", "e11-2.png"]
  for other in ["p.png", "p2a.png", "p1.5.png", "p2.psd.png", "p2.png.bak", "p.png2.png", "2.png"] {
    expect unconverted_names(["p0.pgm", "p1.pgm", other]) == []
  }
}

test "only a slice counts as a picture's conversion, or as one of its series" {
  expect unconverted_names(["1.pgm", "2.png", "2.jpg", "._2.pgm", "2"]) == ["2.jpg", "2.png"]
  expect unconverted_names(["a.pgm", "1", "2.png", "3.png"]) == []
}
