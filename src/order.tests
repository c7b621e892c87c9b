import random
import ./drawing { fitting }
import ./evidence { margin }
import ./fit { Strength }

// Each letter is a slice, whose artwork goes on in the next letter of the alphabet.
fn evidence_for(upload: Str) -> Evidence {
  var pairs = List<(Size, Size, Strength)>()
  for upper, above in upload.bytes {
    for lower, below in upload.bytes {
      if below == above + 1 { pairs.push((upper, lower, 60)) }
    }
  }

  fitting(upload.size, pairs)
}

// The advice when the slices' names count up in the order of the upload.
fn advice_for(upload: Str) -> Advice { advise(evidence_for(upload), upload_order(upload.size)) }

fn likely(upload: Str) -> Text? {
  plan = try advice_for(upload).plan
  plan.order.map(slice => upload[slice]).into_text()
}

test "a sound upload gets no advice" {
  expect advice_for(each("", "a", "abcd", "xyabmq")) == Advice { plan: none, unsettled: [] }
}

test "unbroken artwork is put right however it's shuffled" (seed: u16) {
  var letters = copy "abcdefghij".bytes, rng = random.new(seed)
  rng.shuffle(edit letters)
  upload = try letters.into_text()
  expect (likely(upload) else upload) == "abcdefghij"
}

test "the fewest slices move, and neighbors move together" {
  expect advice_for("bcdea").plan?.moves == [Move { start: 0, end: 1 }]
  expect advice_for("afgbcdeh").plan?.moves == [Move { start: 5, end: 7 }]
}

test "a stray slice goes back across blank space, and the panels keep their order" {
  expect likely("xymabz") == "xyzmab"
  expect likely("xyazbc") == "xyzabc"
}

test "nothing moves if either of two slices could be the stray" {
  expect advice_for("axyb") == Advice { plan: none, unsettled: [Link { upper: 0, lower: 3 }] }
}

test "a slice that fits nowhere isn't given a place" {
  expect advice_for("abxcd") == Advice { plan: none, unsettled: [Link { upper: 1, lower: 3 }] }
}

test "nothing moves to a place that has a twin" { expect likely("cabxab") is none }

test "doubt in one part doesn't hold up another" { expect likely("abxcdmonp") == "abxcdmnop" }

test "a gain in one part doesn't pay for a loss or a tie in another" {
  // Reversing slices 4 to 6 scores 140, where the upload has 120 and whatever 6 does below 5.
  gain: List<(Size, Size, Strength)> = [(0, 2, 90), (2, 1, 90), (1, 3, 90)]
  pairs = gain + [(6, 5, 100), (5, 4, 40), (4, 5, 60), (6, 7, 60)]
  expect advise_by_artwork(fitting(8, pairs + [(5, 6, 19)])).plan?.order == [0, 2, 1, 3, 6, 5, 4, 7]

  advice = advise_by_artwork(fitting(8, pairs + [(5, 6, each(20, 25))]))
  expect advice.plan?.order == [0, 2, 1, 3, 4, 5, 6, 7]
  expect advice.unsettled == [Link { upper: 6, lower: 5 }, Link { upper: 5, lower: 4 }]
}

test "any evidence gives a whole order or none" (pairs: [(u8, u8, Strength)]) {
  cells: List<(Size, Size, Strength)> =
    pairs.map(((a, b, strength)) => (Size(a % 6), Size(b % 6), strength))
  if advise(fitting(6, cells), [0, 1, 2, 3, 4, 5]).plan is some(plan) {
    expect plan.order.sorted() == [0, 1, 2, 3, 4, 5] and not plan.moves.is_empty()
  }
}

test "making the moves one by one gives the likely order" (seed: u16) {
  var letters = copy each("abcdefghij", "abcdmnopxy").bytes, rng = random.new(seed)
  rng.shuffle(edit letters)
  plan = advice_for(try letters.into_text()).plan else return

  var order = upload_order(10)
  for move in plan.moves {
    moved = plan.order[move.start..move.end]
    order.retain(slice => not moved.has(slice))
    at = if move.start == 0 { 0 } else { (try order.find(plan.order[move.start - 1])) + 1 }
    order = order[..at] + moved + order[at..]
  }

  expect order == plan.order
}

test "a scrambled upload says nothing about which panel comes first" {
  expect likely("czabyx") is none
}

test "the names' order holds up a move unless it's worse by the margin" {
  // Swapping slices 1 and 2 scores 120. The names' order scores 80, and whatever 0 does below 3.
  swap: List<(Size, Size, Strength)> = [(0, 2, 40), (2, 1, 40), (1, 3, 40)]
  expect advise(fitting(4, swap + [(3, 0, 25)]), [2, 1, 3, 0]).plan?.order == [0, 2, 1, 3]
  expect advise(fitting(4, swap + [(3, 0, 26)]), [2, 1, 3, 0]).rival
    == Rival { kind: :by_name, order: [2, 1, 3, 0] }
  expect advise(fitting(4, swap + [(3, 0, 60)]), [2, 1, 3, 0]).rival
    == Rival { kind: :by_name, order: [2, 1, 3, 0] }
}

test "a rival order holds up every part, and all their better fits are listed" {
  expect advise(evidence_for("abxcdmonp"), [5, 7, 6, 8, 0, 1, 2, 3, 4]) == Advice {
    plan: none,
    unsettled: [(1, 3), (5, 7), (7, 6), (6, 8)].map(((upper, lower)) => Link { upper, lower }),
    rival: Rival { kind: :by_name, order: [5, 7, 6, 8, 0, 1, 2, 3, 4] },
  }
}

test "the upload read backwards holds up a move unless it's worse by the margin" {
  // Swapping slices 1 and 2 scores 120. Backwards scores 80, and whatever 0 does below 1.
  swap: List<(Size, Size, Strength)> = [(0, 2, 40), (2, 1, 80)]
  by_name: List<Size> = each([0, 1, 2, 3], [0, 2, 1, 3], [3, 1, 2, 0])
  expect advise(fitting(4, swap + [(1, 0, 25)]), by_name).plan?.order == [0, 2, 1, 3]
  expect advise(fitting(4, swap + [(1, 0, 26), (3, 2, each(0, 25))]), by_name) == Advice {
    plan: none,
    unsettled: [Link { upper: 0, lower: 2 }, Link { upper: 2, lower: 1 }],
    rival: Rival { kind: :backwards, order: [3, 2, 1, 0] },
  }
}

test "the upload read backwards is suggested if that's the artwork's own order" {
  expect likely("dcba") == "abcd"
}

test "the names' order is the one that's given if both would hold up a move" {
  expect advice_for("bayx").rival == Rival { kind: :backwards, order: [3, 2, 1, 0] }
  expect advise(evidence_for("bayx"), [3, 2, 1, 0]).rival
    == Rival { kind: :by_name, order: [3, 2, 1, 0] }
}

test "names change nothing where the artwork suggests no order" (seed: u16) {
  upload = each("abxy", "axyb")
  var by_name = upload_order(4), rng = random.new(seed)
  rng.shuffle(edit by_name)
  expect advise(evidence_for(upload), by_name) == advice_for(upload)
}

test "one stray never gets a wrong order, though it lands on joins that score a little" (
  seed: u16,
) {
  var rng = random.new(seed)
  as_uploaded = upload_order(10)
  for _ in 0..20 {
    // Each true join is clear, weak or at blank space. `upload` has each slice's true position.
    joins: List<Strength> = List.filled_by(10, _ => [60, 60, rng.between(1, 29), 0][rng.below(4)])
    var upload = copy as_uploaded, evidence = fitting(10, [])
    upload.insert(rng.below(10), upload.remove(rng.below(10)))
    for lower in 1..10 { evidence.strengths[lower - 1][lower] = rng.below(margin) }
    for upper, position in upload {
      if upload.find(position + 1) is some(lower) {
        evidence.strengths[upper][lower] = joins[position]
      }
    }

    if advise(evidence, as_uploaded).plan is some(plan) {
      expect plan.order.map(slice => upload[slice]) == as_uploaded
    }
  }
}

// A plain model of the slice, if any, that clearly fits best below `upper`.
fn best_below(strengths: [List<Strength>], upper: Size) -> Size? {
  for lower, own in strengths[upper] {
    as_good_below = strengths[upper].count(other => other > own - 15)
    as_good_above = strengths.count(row => row[lower] > own - 15)
    if own >= 30 and as_good_below == 1 and as_good_above == 1 { return lower }
  }

  none
}

test "a better fit is listed exactly when the order leaves it apart" (seed: u16) {
  var rng = random.new(seed), by_name = upload_order(8), reading = copy by_name
  for _ in 0..20 {
    // Artwork only goes on further down the true order, so it has no loops.
    reading.sort()
    for _ in 0..2 { reading.insert(rng.below(8), reading.remove(rng.below(8))) }
    var evidence = fitting(8, [])
    for _ in 0..10 {
      at = rng.below(7)
      below = if rng.chance(0.7) { at + 1 } else { rng.between(at + 1, 7) }
      evidence.strengths[reading[at]][reading[below]] = rng.below(101)
    }

    // But any join of the upload may score what chance can give it.
    for lower in 1..8 {
      if rng.chance(0.3) { evidence.strengths[lower - 1][lower] = rng.between(1, 29) }
    }

    if rng.chance(0.5) { rng.shuffle(edit by_name) } else { by_name = copy reading }
    advice = advise(evidence, by_name)
    expect advice.rival is none or not advice.unsettled.is_empty()

    order = advice.plan?.order else upload_order(8)
    var apart = List<Link>()
    for at, upper in order {
      lower = best_below(evidence.strengths, upper) else continue
      if order.get(at + 1) != lower { apart.push(Link { upper, lower }) }
    }

    expect advice.unsettled.sorted_by(link => link.upper) == apart.sorted_by(link => link.upper)
  }
}
