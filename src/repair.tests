import ./decode { decode }
import ./drawing { artwork, flat, slices_of }
import ./grid { Row }

fn list_for(slices: [Slice], keeps_order: Bool = false) -> Text? {
  repair_of(slices, keeps_order)?.list(slices, "out")
}

test "the list gives each kind of cut, and the files have just those rows" {
  slices = slices_of([artwork(1, 1), artwork(2, 2), artwork(3, 10), artwork(4, 8)])
  repair = Repair {
    is_reordered: true,
    cuts: [
      Cut { slice: 0, start: 0, end: 1 },
      Cut { slice: 2, start: 2, end: 10 },
      Cut { slice: 3, start: 8, end: 8 },
      Cut { slice: 1, start: 0, end: 1 },
    ],
  }

  expect repair.list(slices, "out") == """
    Repaired into out, in the likely order, with 11 rows trimmed
      001.pgm is ep/1.txt, whole
      002.pgm is ep/3.txt, rows 2-9
      ep/4.txt is left out
      003.pgm is ep/2.txt, row 0

    """

  pictures = repair.pictures(slices)
  expect pictures.map(picture => picture.name) == ["001.pgm", "002.pgm", "003.pgm"]
  expect pictures.map(picture => decode(picture.contents).rows)
    == [artwork(1, 1), artwork(3, 10)[2..], artwork(2, 1)]
}

test "the likely order is used, unless the given one is to be kept" {
  art = artwork(1, 20)
  slices = slices_of([art[9..], art[..10]])
  expect list_for(slices) == """
    Repaired into out, in the likely order, with 1 row trimmed
      001.pgm is ep/2.txt, whole
      002.pgm is ep/1.txt, rows 1-10

    """
  expect list_for(slices, keeps_order: true) == """
    Repaired into out, in the given order, with 0 rows trimmed
      001.pgm is ep/1.txt, whole
      002.pgm is ep/2.txt, whole

    """
}

test "a likely order for one part doesn't settle another" {
  (first, second) = (artwork(1, 40), artwork(2, 20))
  swapped: List<List<Row>> = [first[..10], first[20..30], first[10..20], first[30..]]
  slices = slices_of(swapped + [second[..10], flat(255, 10), second[10..]])
  expect inspect(slices).advice.plan is not none
  expect list_for(slices) is none and list_for(slices, keeps_order: true) is not none
}

test "names are lengthened alike once more than 999 slices are written" {
  slices = slices_of([[[0]]])
  (count, first, last) = each((999, "001.pgm", "999.pgm"), (1000, "0001.pgm", "1000.pgm"))
  left_out = List.filled(1001, Cut { slice: 0, start: 1, end: 1 })
  cuts = left_out + List.filled(count, Cut { slice: 0, start: 0, end: 1 })
  repair = Repair { is_reordered: false, cuts }
  pictures = repair.pictures(slices)
  expect pictures.size == count and pictures[0].name == first and pictures[count - 1].name == last
  expect repair.list(slices, "out").contains("with 1001 rows trimmed")
}

test "a gray that's trimmed doesn't make a file deeper" {
  slices = slices_of([[[1], [257]]])
  repair = Repair { is_reordered: false, cuts: [Cut { slice: 0, start: 1, end: 2 }] }
  expect repair.pictures(slices)[0].contents == concat(["P5\n1 1\n255\n", [1]])
}

test "control characters in a name can't break a line of the list" {
  slices = [Slice { name: "a\nb", grid: Grid { rows: [[0]] } }]
  repair = repair_of(slices, false) else panic("one slice has an order")
  expect repair.list(slices, "c\nd").lines().size == 2
}
