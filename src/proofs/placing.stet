// Why no group is misplaced: the body that was really sent is one of the ways that are followed.
part of placing

fn has_move(dialect: Dialect, previous: Kind, digit: Digit) -> Bool {
  kind = dialect.next(previous, digit) else return true
  table = tables[Int(dialect)]
  table[digit][Int(previous)] == only(kind) and has(table[unreadable][Int(previous)], kind)
}

const has_every_move: Bool = dialects.holds_everywhere(has_move)

proof fn move_is_in_table(dialect: Dialect, previous: Kind, digit: Digit) {
  claim has_move(dialect, previous, digit)
  prove has_every_move
}

proof fn arrivals_add_up(body: [Sent], from: Int, to: Int) {
  require 0 <= from <= to <= body.size
  claim 0 <= arrived(body, to) - arrived(body, from) <= to - from
}

// An undamaged body

spec fn is_undamaged(body: [Sent], dialect: Dialect, clues: [Clue]) -> Bool {
  could_leave(body, dialect, clues, 0) and not clues.has(unreadable)
}

pub proof fn nothing_is_dropped(body: [Sent]) {
  require arrived(body, body.size) == body.size
  claim every index in 0..body.size { arrived(body, index) == index and not body[index].is_dropped }
}

proof fn undamaged_move(body: [Sent], dialect: Dialect, clues: [Clue], at: Int) {
  require is_undamaged(body, dialect, clues), 0 <= at < clues.size
  claim tables[Int(dialect)][clues[at]][only(kind_before(body, at)).trailing_zeros()]
    == only(body[at].kind)

  nothing_is_dropped(body)
  move_is_in_table(dialect, kind_before(body, at), body[at].digit)
  prove only(kind_before(body, at)).trailing_zeros() == Int(kind_before(body, at))
}

// A damaged body

spec fn is_reached_grid(grid: Grid, table: Table, clues: [Clue], dropped: Count) -> Bool {
  clues.size + dropped <= max_groups and every gone in 0..dropped + 1, at in 0..clues.size + 1 {
    grid[gone][at] == reached_at(grid, table, clues, gone, at)
  }
}

spec fn is_viable_grid(grid: Grid, table: Table, clues: [Clue], dropped: Count) -> Bool {
  clues.size + dropped <= max_groups and every gone in 0..dropped + 1, at in 0..clues.size + 1 {
    grid[gone][at] == viable_at(grid, table, clues, dropped, gone, at)
  }
}

spec fn covers(
  possible: Kinds,
  may_precede_gap: Bool,
  reached: Grid,
  viable: Grid,
  table: Table,
  clue: Clue,
  dropped: Count,
  gone: Int,
  at: Int,
) -> Bool {
  if not (0 <= gone <= dropped and 0 <= at < max_groups) { return false }
  kinds = after(reached[gone][at], table[clue]) & viable[gone][at + 1]
  kinds & possible == kinds
    and (may_precede_gap
      or gone == dropped
      or after(kinds, table[unreadable]) & viable[gone + 1][at + 1] == 0)
}

// Whether a grid has the true kind at the place that the body is in before this index.
spec fn is_on_grid(body: [Sent], grid: Grid, index: Int) -> Bool {
  at = arrived(body, index)
  0 <= index <= max_groups and has(grid[index - at][at], kind_before(body, index))
}

proof fn true_move(body: [Sent], dialect: Dialect, clues: [Clue], dropped: Count, index: Int) {
  require could_leave(body, dialect, clues, dropped), 0 <= index < body.size

  spec at = arrived(body, index)
  spec from = Int(kind_before(body, index))
  claim arrived(body, index + 1) <= clues.size and index + 1 - arrived(body, index + 1) <= dropped
  claim if body[index].is_dropped {
    arrived(body, index + 1) == at and has(tables[Int(dialect)][unreadable][from], body[index].kind)
  } else {
    arrived(body, index + 1) == at + 1
      and has(tables[Int(dialect)][clues[at]][from], body[index].kind)
  }

  arrivals_add_up(body, index + 1, body.size)
  move_is_in_table(dialect, kind_before(body, index), body[index].digit)
}

proof fn stays_reached(
  body: [Sent],
  dialect: Dialect,
  clues: [Clue],
  dropped: Count,
  grid: Grid,
  index: Int,
) {
  require could_leave(body, dialect, clues, dropped), 0 <= index <= body.size
  require is_reached_grid(grid, tables[Int(dialect)], clues, dropped)
  claim is_on_grid(body, grid, index)

  if index > 0 {
    stays_reached(body, dialect, clues, dropped, grid, index - 1)
    true_move(body, dialect, clues, dropped, index - 1)
  }
}

proof fn stays_viable(
  body: [Sent],
  dialect: Dialect,
  clues: [Clue],
  dropped: Count,
  grid: Grid,
  index: Int,
) {
  require could_leave(body, dialect, clues, dropped), 0 <= index <= body.size
  require is_viable_grid(grid, tables[Int(dialect)], clues, dropped)
  claim is_on_grid(body, grid, index)
  decreases body.size - index

  if index < body.size {
    stays_viable(body, dialect, clues, dropped, grid, index + 1)
    true_move(body, dialect, clues, dropped, index)
  }

  at = arrived(body, index)
  prove grid[index - at][at]
    == viable_at(grid, tables[Int(dialect)], clues, dropped, index - at, at)
}

proof fn is_placed(
  body: [Sent],
  dialect: Dialect,
  clues: [Clue],
  dropped: Count,
  reached: Grid,
  viable: Grid,
  placing: Placing,
  index: Int,
) {
  require could_leave(body, dialect, clues, dropped), 0 <= index < body.size
  require is_reached_grid(reached, tables[Int(dialect)], clues, dropped)
  require is_viable_grid(viable, tables[Int(dialect)], clues, dropped)
  require every at in 0..clues.size, gone in 0..dropped + 1 {
    covers(
      placing.possible[at],
      placing.may_precede_gap[at],
      reached,
      viable,
      tables[Int(dialect)],
      clues[at],
      dropped,
      gone,
      at,
    )
  }

  claim is_right_at(placing, body, index)

  if body[index].is_dropped { return }
  table = tables[Int(dialect)]
  at = arrived(body, index)
  gone = index - at
  true_move(body, dialect, clues, dropped, index)
  stays_reached(body, dialect, clues, dropped, reached, index)
  stays_viable(body, dialect, clues, dropped, viable, index + 1)
  prove covers(
    placing.possible[at],
    placing.may_precede_gap[at],
    reached,
    viable,
    table,
    clues[at],
    dropped,
    gone,
    at,
  )
  kinds = after(reached[gone][at], table[clues[at]]) & viable[gone][at + 1]
  prove has(kinds, body[index].kind)
  prove has(placing.possible[at], body[index].kind)
  if index + 1 < body.size and body[index + 1].is_dropped {
    true_move(body, dialect, clues, dropped, index + 1)
    stays_viable(body, dialect, clues, dropped, viable, index + 2)
    prove has(after(kinds, table[unreadable]), body[index + 1].kind)
    prove has(viable[gone + 1][at + 1], body[index + 1].kind)
  }
}
