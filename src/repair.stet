// Works out a repair: its order, its files, and the list of cuts for the editor.
import printf
import ./encode { encode }
import ./episode { Slice, inspect }
import ./evidence { upload_order }
import ./grid { Grid }
import ./trim { Cut, trim }

// There's a cut for every slice, in the order that's used.
pub data Repair { is_reordered: Bool, cuts: List<Cut> }

pub data Picture { name: Text, contents: List<u8> }

// It's none if the order isn't settled.
pub fn repair_of(slices: [Slice], keeps_order: Bool) -> Repair? {
  claim (result is none) == (not keeps_order and not inspect(slices).advice.unsettled.is_empty())
  claim if result is some(repair) {
    if not keeps_order and inspect(slices).advice.plan is some(plan) {
      repair.is_reordered and repair.cuts == trim(slices, plan.order)
    } else {
      not repair.is_reordered and repair.cuts == trim(slices, upload_order(slices.size))
    }
  }

  // No slice is forgotten, or used twice.
  claim if result is some(repair) {
    repair.cuts.size == slices.size and every slice in 0..slices.size {
      repair.cuts.map(cut => cut.slice).count(each => each == slice) == 1
    }
  }

  if not keeps_order {
    advice = inspect(slices).advice
    if not advice.unsettled.is_empty() { return none }
    if advice.plan is some(plan) {
      return Repair { is_reordered: true, cuts: trim(slices, plan.order) }
    }
  }

  Repair { is_reordered: false, cuts: trim(slices, upload_order(slices.size)) }
}

pub fn Repair.pictures(self, slices: [Slice]) -> List<Picture> {
  // Each cut that keeps any rows has a picture of just those, in order, and there are no others.
  spec kept = @cuts.filter(cut => cut.start < cut.end)
  claim result.size == kept.size
  claim every at, cut in kept {
    result[at].name == file_name(at + 1, kept.size)
      and result[at].contents
        == encode(Grid { rows: slices[cut.slice].grid.rows[cut.start..cut.end] })
  }

  written = @cuts.filter(cut => not cut.is_left_out())
  List.filled_by(written.size, at => {
    cut = written[at]
    grid = Grid { rows: slices[cut.slice].grid.rows[cut.start..cut.end] }
    Picture { name: file_name(at + 1, written.size), contents: encode(grid) }
  })
}

fn file_name(number: Int, last: Int) -> Text { "{number.zero_pad(max(3, "{last}".size))}.pgm" }

pub fn Repair.list(self, slices: [Slice], folder: Str) -> Text {
  order = if @is_reordered { "likely" } else { "given" }
  total = @cuts.sum(cut => slices[cut.slice].grid.height() - (cut.end - cut.start))
  rows = "{total} {if total == 1 { "row" } else { "rows" }}"
  place = printf.replace_control_chars(folder)
  var list = "Repaired into {place}, in the {order} order, with {rows} trimmed\n"
  for at, cut in @cuts { list.add("  {@describe(at, slices[cut.slice])}\n") }
  list
}

fn Repair.describe(self, at: Size, slice: Slice) -> Text {
  cut = @cuts[at]
  if cut.is_left_out() { return "{slice.printed_name()} is left out" }

  rows = if cut.end - cut.start == slice.grid.height() {
    "whole"
  } else if cut.end - cut.start == 1 {
    "row {cut.start}"
  } else {
    "rows {cut.start}-{cut.end - 1}"
  }

  number = @cuts[..at + 1].count(each => not each.is_left_out())
  last = @cuts.count(each => not each.is_left_out())
  "{file_name(number, last)} is {slice.printed_name()}, {rows}"
}
