// Works out a repair: its order, its files, and the list of cuts for the editor.
import printf
import ./encode { encode }
import ./episode { Slice, inspect }
import ./grid { Grid }
import ./plan { Plan }
import ./trim { Cut, trim }

// There's a cut for every slice, in the order that's used.
pub data Repair { is_reordered: Bool, cuts: List<Cut> }

pub data Picture { name: Text, contents: List<u8> }

// It's none if the order isn't settled.
pub fn repair_of(slices: [Slice], keeps_order: Bool) -> Repair? {
  if not keeps_order {
    advice = inspect(slices).advice
    if not advice.unsettled.is_empty() { return none }
    if advice.plan is some(plan) {
      return Repair { is_reordered: true, cuts: trim(slices, plan.order) }
    }
  }

  Repair { is_reordered: false, cuts: trim(slices, Plan.as_uploaded(slices.size).order) }
}

pub fn Repair.pictures(self, slices: [Slice]) -> List<Picture> {
  var pictures = List<Picture>()
  for at, cut in @cuts {
    if cut.is_left_out() { continue }
    kept = Grid { rows: slices[cut.slice].grid.rows[cut.start..cut.end] }
    pictures.push(Picture { name: @file_name(at), contents: encode(kept) })
  }

  pictures
}

fn Repair.file_name(self, at: Size) -> Text {
  number = @cuts[..at].count(cut => not cut.is_left_out()) + 1
  last = @cuts.count(cut => not cut.is_left_out())
  "{number.zero_pad(max(3, "{last}".size))}.pgm"
}

pub fn Repair.list(self, slices: [Slice], folder: Str) -> Text {
  order = if @is_reordered { "likely" } else { "given" }
  total = @cuts.sum(cut => slices[cut.slice].grid.height() - (cut.end - cut.start))
  rows = "{total} {if total == 1 { "row" } else { "rows" }}"
  place = printf.replace_control_chars(folder)
  var list = "Repaired into {place}, in the {order} order, with {rows} trimmed\n"
  for at, cut in @cuts { list.add("  {@describe(at, slices[cut.slice])}\n") }
  list
}

fn Repair.describe(self, at: Size, slice: Slice) -> Text {
  cut = @cuts[at]
  if cut.is_left_out() { return "{slice.printed_name()} is left out" }

  rows = if cut.end - cut.start == slice.grid.height() {
    "whole"
  } else if cut.end - cut.start == 1 {
    "row {cut.start}"
  } else {
    "rows {cut.start}-{cut.end - 1}"
  }

  "{@file_name(at)} is {slice.printed_name()}, {rows}"
}
