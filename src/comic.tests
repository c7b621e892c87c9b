// How well an ordinary comic is checked. No rule is right at every cut of line art, so some of
// these tests hold the mistakes to today's count. Lower a limit when the checker gets better.
import random
import ./band { Band }
import ./drawing { slices_of, slid }
import ./episode { inspect, inspect_join }
import ./grid { Row }
import ./line_art { Comic, border, comic, paper }
import ./seam { examine }

// Every seventh cut that has `depth` more rows of the same panel's inside below it.
fn cuts_in_panels(drawn: Comic, depth: Size) -> List<Size> {
  var cuts = List<Size>()
  for panel in drawn.panels {
    for y in panel.top + border + 1..panel.bottom - border - depth by 7 { cuts.push(y) }
  }

  cuts
}

test "few sound cuts are suspect, and none in a gutter" {
  Comic { rows, panels } = comic(1, 8)
  var suspects = List<Size>()
  for y in 1..rows.size {
    if inspect_join(rows[..y], rows[y..], y).is_suspect() { suspects.push(y) }
  }

  expect rows.size == 2852 and suspects.size <= 21
  expect suspects.all(y => panels.any(panel => panel.top < y < panel.bottom))
  expect suspects.all(y => examine(rows[..y], rows[y..]).fit is :broken(_))
}

test "most strips that are missing from a panel are found" {
  drawn = comic(1, 8)
  for (missing, cut_count, limit) in [(3, 301, 106), (10, 293, 45), (40, 258, 7)] {
    cuts = cuts_in_panels(drawn, missing)
    unseen =
      cuts.count(y => examine(drawn.rows[..y], drawn.rows[y + missing..]).fit is not :broken(_))
    expect cuts.size == cut_count and unseen <= limit
  }
}

test "a white line hides no missing strip that's found without it" {
  drawn = comic(1, 8)
  for y in cuts_in_panels(drawn, 40) {
    (upper, lower) = (drawn.rows[y - 40..y], drawn.rows[y + 40..])
    is_break = examine(upper, lower).fit is :broken(_)
    join = inspect_join(upper + paper(1), lower, y)
    expect (join.thin_line == Band { above: 1, below: 0 }) == is_break
  }
}

test "most shifts in a panel are measured to the pixel" {
  drawn = comic(1, 8)
  cuts = cuts_in_panels(drawn, 0)
  for (offset, limit) in [(2, 22), (-5, 8), (20, 9)] {
    unseen = cuts.count(y => {
      fit = examine(drawn.rows[..y], slid(drawn.rows[y..y + 40], offset)).fit
      not (fit is :shifted(found, _) and found == offset)
    })

    expect cuts.size == 304 and unseen <= limit
  }
}

test "every strip that's repeated in a panel is counted exactly" {
  drawn = comic(1, 8)
  for repeated in [10, 40] {
    for y in cuts_in_panels(drawn, repeated) {
      expect examine(drawn.rows[..y + repeated], drawn.rows[y..]).fit is :overlap(count, _)
        and count == repeated
    }
  }
}

test "most white hairlines in a panel are found" {
  drawn = comic(1, 8)
  cuts = cuts_in_panels(drawn, 0)
  unseen = cuts.count(y => {
    examine(drawn.rows[y - 40..y] + paper(1), drawn.rows[y..]).hairline != Band { above: 1 }
  })

  expect cuts.size == 304 and unseen <= 3
}

fn cut_every(height: Size, rows: [Row]) -> List<List<Row>> {
  rows.chunks(height).map(part => copy part)
}

test "a sound comic gets no advice, however it's sliced" {
  set_time_limit(120s)
  rows = comic(each(0..4), 12, margin: each(30, 160)).rows
  for height in 100..400 by 15 {
    expect inspect(slices_of(cut_every(height, rows))).advice.is_empty()
  }
}

test "a gutter near a cut doesn't make an unrelated slice a better fit" {
  expect inspect(slices_of(cut_every(110, comic(9, 12, margin: 250).rows))).advice.is_empty()
}

test "most stray slices are put back, and none in a wrong place" {
  rows = comic(1, 12).rows
  var rng = random.new(1), left_astray = 0
  for height in 100..400 by 10 {
    episode = cut_every(height, rows)
    from = rng.below(episode.size)
    var upload = copy episode
    upload.insert((from + rng.between(1, episode.size - 1)) % episode.size, upload.remove(from))
    if inspect(slices_of(upload)).advice.plan is some(plan) {
      expect every at, slice in plan.order { upload[slice] == episode[at] }
    } else {
      left_astray += 1
    }
  }

  expect left_astray <= 4
}

test "a stray that lands against an empty frame isn't taken to be in place" {
  (seed, height, from, to) = each((10, 110, 5, 8), (16, 350, 1, 8))
  episode = cut_every(height, comic(seed, 12, margin: 250).rows)
  var upload = copy episode
  upload.insert(to, upload.remove(from))
  advice = inspect(slices_of(upload)).advice
  expect advice.plan is none and not advice.unsettled.is_empty()
}

test "a narrow panel's border is no hairline that could tie a stray to it" {
  episode = cut_every(170, comic(13, 12, margin: 250).rows)
  var upload = copy episode
  upload.insert(22, upload.remove(6))
  found = inspect(slices_of(upload))
  expect found.joins[21].seam.hairline.rows() == 0
  expect found.advice.plan is some(plan) and plan.order.map(slice => upload[slice]) == episode
}

test "a thin gutter between two frames can't bring slices together" {
  Comic { rows, panels } = comic(1, 2, margin: each(0, 30, 160))
  upper = rows[..panels[0].bottom] + paper(each(1..=4))
  expect examine(upper, rows[panels[1].top..]).fit.strength() <= 1
}
