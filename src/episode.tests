import random
import ./drawing { artwork, flat, hatched, slices_of }
import ./grid { Row }
import ./order { Rival }

type Scramble = sorted_as_text | one_stray | shuffled

// A sound episode of slices named 1.txt, 2.txt and so on. About a third of its cuts are in gutters.
fn numbered_episode(edit rng: random.Rng, slice_count: Size) -> List<Slice> {
  var slices = List<Slice>()
  while slices.size < slice_count {
    parts = min(1 + rng.below(5), slice_count - slices.size)
    for part, art in artwork(rng.below(1_000_000), 6 * parts).chunks(6) {
      above = flat(255, if part == 0 { 5 } else { 0 })
      below = flat(255, if part == parts - 1 { 5 } else { 0 })
      slices.push(Slice { name: "{slices.size + 1}.txt", grid: Grid { rows: above + art + below } })
    }
  }

  slices
}

test "a well-numbered episode never gets a wrong order" (seed: u16, scramble: Scramble) {
  var rng = random.new(seed)
  episode = numbered_episode(edit rng, 10 + rng.below(5))

  var upload = copy episode
  match scramble {
    :sorted_as_text => upload.sort_by(slice => slice.name[..])
    :one_stray => upload.insert(rng.below(episode.size), upload.remove(rng.below(episode.size)))
    :shuffled => rng.shuffle(edit upload)
  }

  if inspect(upload).advice.plan is some(plan) {
    expect plan.order.map(slice => upload[slice].name) == episode.map(slice => slice.name)
  }
}

test "an episode that's numbered backwards never gets a wrong order" (seed: u16) {
  var rng = random.new(seed)
  episode = numbered_episode(edit rng, rng.between(2, 14))

  var upload = episode.reversed()
  for at, slice in episode { upload[at].name = slice.name }
  if inspect(upload).advice.plan is some(plan) {
    expect plan.order.map(slice => upload[slice].grid) == episode.map(slice => slice.grid)
  }
}

test "names are counted as they're printed" {
  // The control characters all print alike, so the numbers behind them decide.
  first = flat(255, 5) + artwork(1, 18) + flat(255, 5)
  last = flat(255, 5) + artwork(2, 12) + flat(255, 5)
  upload = [
    Slice { name: "\t1", grid: Grid { rows: first[..11] } },
    Slice { name: "\t10", grid: Grid { rows: last[..11] } },
    Slice { name: "\t11", grid: Grid { rows: last[11..] } },
    Slice { name: "\n2", grid: Grid { rows: first[11..17] } },
    Slice { name: "\n3", grid: Grid { rows: first[17..] } },
  ]

  expect inspect(upload).advice.rival == Rival { kind: :by_name, order: [0, 3, 4, 1, 2] }
}

// Cuts a sound episode at random.
fn cut_anywhere(edit rng: random.Rng, page: [Row]) -> List<Slice> {
  var pictures = List<List<Row>>(), top = 0
  while top < page.size {
    end = top + rng.between(10, 60)
    bottom = if end + 10 > page.size { page.size } else { end }
    pictures.push(copy page[top..bottom])
    top = bottom
  }

  slices_of(pictures)
}

test "a sound episode gets no advice, whatever it draws more than once" (seed: u16) {
  var rng = random.new(seed), page = List<Row>()
  panels = [artwork(1, 8), artwork(2, 30), artwork(3, 50), hatched(70)]
  for _ in 0..6 {
    page += flat(255, rng.between(5, 30)) + panels[rng.below(panels.size)]
  }

  expect inspect(cut_anywhere(edit rng, page + flat(255, 5))).advice.is_empty()
}

type Period = Int where 1 <= it <= 20

test "a slice counts as repeated unless it's one pattern twice or more" (period: Period, size: u8) {
  tile = artwork(1, period)
  rows = List.filled_by(1 + Int(size) % 60, y => tile[y % period])
  is_pattern = rows.size >= 2 * period
  expect find_duplicates(slices_of([rows, rows])).is_empty() == is_pattern
}

test "only a blank band of five or more rows hides a missing strip" (seed: u16, shades: (u8, u8)) {
  art = artwork(seed, 30)
  for above in 0..=5 {
    for below in 0..=5 {
      pair = [art[..10] + flat(shades.0, above), flat(shades.1, below) + art[20..]]
      expect inspect(slices_of(pair)).is_clean() == (above + below >= 5)
    }
  }
}
