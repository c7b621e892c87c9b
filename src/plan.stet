// A suggested order, and the check that it has to pass before the editor sees it.
import ./evidence { Evidence, margin, strength, upload_order }

// Slices that move together. They end up at positions `start..end` of the new order.
pub data Move { start: Size, end: Size }

pub data Plan { order: List<Size>, moves: List<Move> }

pub fn Plan.as_uploaded(slice_count: Size) -> Plan {
  Plan { order: upload_order(slice_count), moves: [] }
}

// The strengths of all the joins in an order, added up.
pub spec fn score(evidence: Evidence, order: [Size]) -> Int {
  range_list(1, order.size).sum(at => strength(evidence, order[at - 1], order[at]))
}

// Put anywhere else, the slices at `start..end` would leave the joins worse by the margin or more.
spec fn beats_other_positions(evidence: Evidence, order: [Size], start: Int, end: Int) -> Bool {
  rest = order[..start] + order[end..]
  every to in 0..=rest.size {
    to == start
      or score(evidence, rest[..to] + order[start..end] + rest[to..]) + margin
        <= score(evidence, order)
  }
}

spec fn is_sound_move(evidence: Evidence, order: [Size], move: Move) -> Bool {
  move.start < move.end <= order.size
    and beats_other_positions(evidence, order, move.start, move.end)
    and every at in move.start..move.end { beats_other_positions(evidence, order, at, at + 1) }
}

// Two slices trade places only if one of them is in a move.
spec fn lists_every_move(plan: Plan) -> Bool {
  every later in 0..plan.order.size {
    every earlier in 0..later {
      plan.order[earlier] < plan.order[later] or any move in plan.moves {
        move.start <= earlier < move.end or move.start <= later < move.end
      }
    }
  }
}

// The editor takes a move's slices out, and puts them at the top or just after the slice it names.
spec fn after_move(slices: [Size], order: [Size], move: Move) -> [Size] {
  if not (move.start < move.end <= order.size) { return slices }
  moved = order[move.start..move.end]
  rest = slices.filter(slice => not moved.has(slice))
  if move.start == 0 { return moved + rest }
  named = rest.find(order[move.start - 1]) else return slices
  rest[..named + 1] + moved + rest[named + 1..]
}

spec fn after_moves(slices: [Size], order: [Size], moves: [Move]) -> [Size] {
  last = moves.last() else return slices
  after_move(after_moves(slices, order, moves[..moves.size - 1]), order, last)
}

// No slice crosses the join above position `at`.
spec fn is_uncrossed(order: [Size], at: Int) -> Bool {
  every above in 0..at { order[above] < at }
}

// A part is a stretch whose slices only trade places with each other, so the editor could leave it
// as uploaded and still rearrange the rest. It begins and ends with a slice that changes position.
spec fn is_part(order: [Size], start: Int, end: Int) -> Bool {
  order[start] != start
    and is_uncrossed(order, start)
    and order[end - 1] != end - 1
    and is_uncrossed(order, end)
}

// What an order would score with the positions `start..end` left as uploaded.
spec fn score_without(evidence: Evidence, order: [Size], start: Int, end: Int) -> Int {
  range_list(1, order.size).sum(at => {
    upper = if start < at <= end { at - 1 } else { order[at - 1] }
    lower = if start <= at < end { at } else { order[at] }
    strength(evidence, upper, lower)
  })
}

// A gain in one part can't pay for a loss in another.
spec fn every_part_gains(evidence: Evidence, order: [Size]) -> Bool {
  every start in 0..order.size {
    every end in start + 1..=order.size {
      if is_part(order, start, end) {
        score_without(evidence, order, start, end) < score(evidence, order)
      }
    }
  }
}

pub spec fn is_sound(evidence: Evidence, plan: Plan) -> Bool {
  count = evidence.strengths.size
  upload = range_list(0, count)
  plan.order.size == count
    and (every slice in 0..count { plan.order.count(each => each == slice) == 1 })
    and score(evidence, plan.order) > score(evidence, upload)
    and every_part_gains(evidence, plan.order)
    and lists_every_move(plan)
    and (every move in plan.moves { is_sound_move(evidence, plan.order, move) })
    and after_moves(upload, plan.order, plan.moves) == plan.order
}

// The editor is never told to move a slice that fits neither of its new neighbors, such as one that
// has blank space at both ends.
pub proof fn moves_rest_on_artwork(evidence: Evidence, plan: Plan, move: Move, at: Size) {
  require is_sound(evidence, plan), plan.moves.has(move), move.start <= at < move.end
  claim (at > 0 and strength(evidence, plan.order[at - 1], plan.order[at]) > 0)
    or (at + 1 < plan.order.size and strength(evidence, plan.order[at], plan.order[at + 1]) > 0)

  // Otherwise it would do as well at one end of the episode.
  order = plan.order
  (above, slice, below) = (order[..at], order[at..at + 1], order[at + 1..])
  rest = above + below
  prove beats_other_positions(evidence, order, at, at + 1)
  prove order == above + slice + below
  score_of_joined(evidence, above, slice)
  score_of_joined(evidence, above + slice, below)
  score_of_joined(evidence, above, below)
  if at > 0 {
    score_of_joined(evidence, slice, rest)
  } else {
    score_of_joined(evidence, rest, slice)
  }
}

proof fn score_of_joined(evidence: Evidence, above: [Size], below: [Size]) {
  spec join = if above.size > 0 and below.size > 0 {
    strength(evidence, above[above.size - 1], below[0])
  } else {
    0
  }

  claim score(evidence, above + below) == score(evidence, above) + join + score(evidence, below)

  if below.size > 0 {
    shorter = below[..below.size - 1]
    score_of_joined(evidence, above, shorter)
    score_of_last(evidence, below)
  }
}

proof fn score_of_last(evidence: Evidence, order: [Size]) {
  spec last = order.size - 1
  claim if last > 0 {
    score(evidence, order)
      == score(evidence, order[..last]) + strength(evidence, order[last - 1], order[last])
  }
}

pub fn Plan.is_justified(self, evidence: Evidence) -> Bool {
  claim result == is_sound(evidence, self)

  count = evidence.slice_count()
  upload = upload_order(count)
  @order.size == count
    and (every slice in 0..count { @order.count(each => each == slice) == 1 })
    and total(evidence, @order) > total(evidence, upload)
    and gains_in_every_part(evidence, @order)
    and @leaves_the_rest_in_order()
    and @moves.all(move => is_clear_move(evidence, @order, move))
    and @make_moves(upload) == @order
}

fn Plan.make_moves(self, upload: [Size]) -> List<Size> {
  proved require every move in @moves { move.start < move.end <= @order.size }
  claim result == after_moves(upload, @order, @moves)

  var slices = copy upload
  for move in @moves {
    moved = @order[move.start..move.end]
    rest = slices.filter(slice => not moved.has(slice))
    at = if move.start == 0 { 0 } else { (rest.find(@order[move.start - 1]) else continue) + 1 }
    slices = rest[..at] + moved + rest[at..]
  }

  slices
}

fn gains_in_every_part(evidence: Evidence, order: [Size]) -> Bool {
  claim result == every_part_gains(evidence, order)

  whole = total(evidence, order)
  every start in 0..order.size {
    order[start] == start or is_crossed(order, start) or every end in start + 1..=order.size {
      order[end - 1] == end - 1
        or is_crossed(order, end)
        or total_without(evidence, order, start, end) < whole
    }
  }
}

fn is_crossed(order: [Size], at: Size) -> Bool {
  claim result == not is_uncrossed(order, at)

  order[..at].any(slice => slice >= at)
}

fn total_without(evidence: Evidence, order: [Size], start: Size, end: Size) -> Int {
  claim result == score_without(evidence, order, start, end)

  total(evidence, List.filled_by(order.size, at => if start <= at < end { at } else { order[at] }))
}

fn Plan.leaves_the_rest_in_order(self) -> Bool {
  claim result == lists_every_move(self)

  is_moved = List.filled_by(@order.size, at => @moves.any(move => move.start <= at < move.end))
  every later in 0..@order.size {
    every earlier in 0..later {
      @order[earlier] < @order[later] or is_moved[earlier] or is_moved[later]
    }
  }
}

fn is_clear_move(evidence: Evidence, order: [Size], move: Move) -> Bool {
  claim result == is_sound_move(evidence, order, move)

  move.start < move.end <= order.size
    and is_best_place(evidence, order, move.start, move.end)
    and every at in move.start..move.end { is_best_place(evidence, order, at, at + 1) }
}

fn is_best_place(evidence: Evidence, order: [Size], start: Size, end: Size) -> Bool {
  require start <= end <= order.size
  claim result == beats_other_positions(evidence, order, start, end)

  here = total(evidence, order)
  rest = order[..start] + order[end..]
  every to in 0..=rest.size {
    to == start or total(evidence, rest[..to] + order[start..end] + rest[to..]) + margin <= here
  }
}

pub spec fn is_same_or_clearly_beaten(evidence: Evidence, other: [Size], plan: Plan) -> Bool {
  other == plan.order or score(evidence, other) + margin <= score(evidence, plan.order)
}

// A rival is another order, whose joins score about as well as the plan's, or better.
pub fn Plan.has_rival_in(self, evidence: Evidence, other: [Size]) -> Bool {
  claim result == not is_same_or_clearly_beaten(evidence, other, self)

  other != @order and total(evidence, other) + margin > total(evidence, @order)
}

fn total(evidence: Evidence, order: [Size]) -> Int {
  claim result == score(evidence, order)

  var sum = 0
  for at in 1..order.size { sum += evidence.strengths[order[at - 1]][order[at]] }
  sum
}
