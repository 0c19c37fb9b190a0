// Why `kinds_on_any_way` finds just the kinds that a damaged body could have been sent with. Only a
// telegram with a false sign and a right sum depends on this, as that function's comment explains.
part of placing

spec fn meet_at(reached: Grid, viable: Grid, size: Count, dropped: Count, kind: Kind) -> Bool {
  any gone in 0..dropped + 1, at in 0..size + 1 { has(reached[gone][at] & viable[gone][at], kind) }
}

// Whether this start of a body leaves the first `at` clues, and ends in a group of this kind.
spec fn leads_to(
  body: [Sent],
  dialect: Dialect,
  clues: [Clue],
  gone: Int,
  at: Int,
  kind: Kind,
) -> Bool {
  0 <= at <= clues.size
    and could_leave(body, dialect, clues[..at], gone)
    and kind_before(body, body.size) == kind
}

proof fn comes_from_some(kinds: Kinds, by: Moves, kind: Kind) {
  require has(after(kinds, by), kind)
  claim kinds & before(only(kind), by) != 0

  earlier = before(only(kind), by)
  prove has(only(kind), kind)
  prove any from: Kind { has(kinds, from) and has(earlier, from) }
  prove every from: Kind {
    if has(kinds, from) and has(earlier, from) { kinds & earlier != 0 }
  }
}

// The start of a body that ends in a kind that's reached, found by going back a group at a time.
spec fn way_to(
  dialect: Dialect,
  clues: [Clue],
  reached: Grid,
  gone: Int,
  at: Int,
  kind: Kind,
) -> [Sent] {
  decreases gone + at

  if not (0 <= gone <= max_groups and 0 <= at <= max_groups and at <= clues.size) { return [] }
  table = tables[Int(dialect)]
  if at > 0 and has(after(reached[gone][at - 1], table[clues[at - 1]]), kind) {
    previous = first_kind(reached[gone][at - 1] & before(only(kind), table[clues[at - 1]]))
    way_to(dialect, clues, reached, gone, at - 1, previous)
      + [some_group(dialect, previous, clues[at - 1], only(kind), false)]
  } else if gone > 0 {
    previous = first_kind(reached[gone - 1][at] & before(only(kind), table[unreadable]))
    way_to(dialect, clues, reached, gone - 1, at, previous)
      + [some_group(dialect, previous, unreadable, only(kind), true)]
  } else {
    []
  }
}

proof fn can_be_reached(
  dialect: Dialect,
  clues: [Clue],
  dropped: Count,
  reached: Grid,
  gone: Int,
  at: Int,
  kind: Kind,
) {
  require is_reached_grid(reached, tables[Int(dialect)], clues, dropped)
  require 0 <= gone <= dropped, 0 <= at <= clues.size, has(reached[gone][at], kind)
  claim leads_to(way_to(dialect, clues, reached, gone, at, kind), dialect, clues, gone, at, kind)
  decreases gone + at

  table = tables[Int(dialect)]
  prove reached[gone][at] == reached_at(reached, table, clues, gone, at)
  if at > 0 and has(after(reached[gone][at - 1], table[clues[at - 1]]), kind) {
    previous = first_kind(reached[gone][at - 1] & before(only(kind), table[clues[at - 1]]))
    comes_from_some(reached[gone][at - 1], table[clues[at - 1]], kind)
    can_be_reached(dialect, clues, dropped, reached, gone, at - 1, previous)
    some_group_fits(dialect, previous, clues[at - 1], only(kind), false)
    sent = some_group(dialect, previous, clues[at - 1], only(kind), false)
    one_more(
      way_to(dialect, clues, reached, gone, at - 1, previous),
      dialect,
      clues,
      gone,
      at - 1,
      sent,
    )
  } else if gone > 0 {
    previous = first_kind(reached[gone - 1][at] & before(only(kind), table[unreadable]))
    comes_from_some(reached[gone - 1][at], table[unreadable], kind)
    can_be_reached(dialect, clues, dropped, reached, gone - 1, at, previous)
    some_group_fits(dialect, previous, unreadable, only(kind), true)
    sent = some_group(dialect, previous, unreadable, only(kind), true)
    one_more(
      way_to(dialect, clues, reached, gone - 1, at, previous),
      dialect,
      clues,
      gone - 1,
      at,
      sent,
    )
  }
}

proof fn is_on_some_way(
  dialect: Dialect,
  clues: [Clue],
  dropped: Count,
  reached: Grid,
  viable: Grid,
  kind: Kind,
) {
  require is_reached_grid(reached, tables[Int(dialect)], clues, dropped)
  require is_viable_grid(viable, tables[Int(dialect)], clues, dropped)
  claim meet_at(reached, viable, clues.size, dropped, kind)
    == could_have(dialect, clues, dropped, kind)

  prove every gone in 0..dropped + 1, at in 0..clues.size + 1 {
    if has(reached[gone][at] & viable[gone][at], kind) { could_have(dialect, clues, dropped, kind) }
  } by {
    can_be_reached(dialect, clues, dropped, reached, gone, at, kind)
    body = way_to(dialect, clues, reached, gone, at, kind)
    can_be_finished(body, dialect, clues, dropped, viable, gone, at)
  }

  prove every body: List<Sent> {
    if could_leave(body, dialect, clues, dropped) and includes(body, kind) {
      meet_at(reached, viable, clues.size, dropped, kind)
    }
  } by {
    index = if body.find_where(sent => sent.kind == kind) is some(found) { found + 1 } else { 0 }
    stays_reached(body, dialect, clues, dropped, reached, index)
    stays_viable(body, dialect, clues, dropped, viable, index)
    arrivals_add_up(body, index, body.size)
  }
}
