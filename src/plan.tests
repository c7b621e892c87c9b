import ./drawing { fitting }

// Moves slice 3 up to follow slice 0.
fn one_move() -> Plan {
  Plan { order: [0, 3, 1, 2], moves: [Move { start: 1, end: 2 }] }
}

test "a move has to beat every other position by the margin" {
  other = each((1, 3), (2, 3), (3, 0), (3, 2))
  expect one_move().is_justified(fitting(4, [(0, 3, 80), (other.0, other.1, 65)]))
  expect not one_move().is_justified(fitting(4, [(0, 3, 80), (other.0, other.1, 66)]))
}

test "a move has to gain more than the join that it splits" {
  expect not one_move().is_justified(fitting(4, []))
  expect not one_move().is_justified(fitting(4, [(0, 3, 80), (0, 1, 80)]))
}

test "a plan can't lose a slice, repeat one or move one without saying so" {
  orders: List<List<Size>> = [[0, 3, 1], [0, 3, 1, 1], [0, 3, 1, 4], [0, 3, 2, 1]]
  order = orders[each(0..4)]
  expect not Plan { ..one_move(), order }.is_justified(fitting(4, [(0, 3, 80)]))
}

test "a slice that fits nowhere can't ride along with one that does" {
  plan = Plan { order: [0, 2, 3, 1], moves: [Move { start: 1, end: 3 }] }
  expect plan.is_justified(fitting(4, [(0, 2, 80), (2, 3, 80)]))
  expect not plan.is_justified(fitting(4, [(0, 2, 80)]))
}

test "moves have to be listed in an order that works" {
  evidence = fitting(5, [(0, 4, 80), (4, 3, 80), (3, 1, 80), (1, 2, 80)])
  (first, second) = (Move { start: 1, end: 2 }, Move { start: 2, end: 3 })
  expect Plan { order: [0, 4, 3, 1, 2], moves: [first, second] }.is_justified(evidence)

  // Slice 3 would go after slice 4, and then be left behind by it.
  expect not Plan { order: [0, 4, 3, 1, 2], moves: [second, first] }.is_justified(evidence)
}
