// Picks the slices, and any that weren't converted, out of a folder's listing.
import unicode
import ./counting { counting_order }
import ./endings { picture_endings, slice_endings, without_endings }

pub fn slice_names(names: [Text]) -> List<Text> { visible_names(names, slice_endings) }

// The pictures that are numbered like some slice but have no slice of their own, in counting order.
pub fn unconverted_names(names: [Text]) -> List<Text> {
  slices = slice_names(names).map(name => page_of(name))
  converted = Set.of(slices)
  series = Set.of(slices.map(page => page.series))
  visible_names(names, picture_endings).filter(name => {
    page = page_of(name)
    series.has(page.series) and not converted.has(page)
  })
}

// The names with one of these endings, in counting order. Hidden ones are left out, since archives
// from a Mac have a file such as ._01.pgm beside each real one.
fn visible_names(names: [Text], endings: [Text]) -> List<Text> {
  chosen = names.filter(name => {
    lower = name.lower_ascii()
    not lower.starts_with(".") and endings.any(ending => lower.ends_with(ending))
  })

  counting_order(chosen).map(at => chosen[at])
}

// A name without its case or its endings. The series has a 0 in place of each number, and the
// numbers have no leading zeros.
data Page { series: List<u8> = [], numbers: List<List<u8>> = [] }

fn page_of(name: Str) -> Page {
  folded = unicode.fold_simple(name)
  var page = Page {}
  for run in without_endings(folded).bytes.chunks_by(byte => byte.is_digit()) {
    if run[0].is_digit() {
      page.series.push('0')
      page.numbers.push(run[run.skip(0, "0")..])
    } else {
      page.series.extend(run)
    }
  }

  page
}
