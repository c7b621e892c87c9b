import random
import ./drawing { artwork, flat }

type Scramble = sorted_as_text | one_stray | shuffled

// A sound episode of slices named 1.txt, 2.txt and so on. About a third of its cuts are in gutters.
fn numbered_episode(edit rng: random.Rng, slice_count: Size) -> List<Slice> {
  var slices = List<Slice>()
  while slices.size < slice_count {
    parts = min(1 + rng.below(5), slice_count - slices.size)
    for part, art in artwork(rng.below(1_000_000), 6 * parts).chunks(6) {
      above = flat(255, if part == 0 { 5 } else { 0 })
      below = flat(255, if part == parts - 1 { 5 } else { 0 })
      slices.push(Slice { name: "{slices.size + 1}.txt", grid: Grid { rows: above + art + below } })
    }
  }

  slices
}

test "a well-numbered episode never gets a wrong order" (seed: u16, scramble: Scramble) {
  var rng = random.new(seed)
  episode = numbered_episode(edit rng, 10 + rng.below(5))

  var upload = copy episode
  match scramble {
    :sorted_as_text => upload.sort_by(slice => slice.name[..])
    :one_stray => upload.insert(rng.below(episode.size), upload.remove(rng.below(episode.size)))
    :shuffled => rng.shuffle(edit upload)
  }

  if inspect(upload).advice.plan is some(plan) {
    expect plan.order.map(slice => upload[slice].name) == episode.map(slice => slice.name)
  }
}
