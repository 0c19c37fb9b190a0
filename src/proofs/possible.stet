// Why clues are placed only if some body could have left them: a way through the table is one.
part of placing

fn has_no_stray_move(dialect: Dialect, previous: Kind, digit: Digit) -> Bool {
  dialect.next(previous, digit) is not none or tables[Int(dialect)][digit][Int(previous)] == 0
}

const has_no_stray_moves: Bool = dialects.holds_everywhere(has_no_stray_move)

proof fn move_is_real(dialect: Dialect, previous: Kind, digit: Digit) {
  claim has_no_stray_move(dialect, previous, digit)
  prove has_no_stray_moves
}

// For each dialect, kind and next kind, a digit that leads from the one to the other.
const leading_digits: List<List<List<Digit>>> = Dialect.all.map(
  dialect => Kind.all.map(
    previous => Kind.all.map(
      kind => dialects.digits.first_where(digit => dialect.next(previous, digit) == kind) else 0
    )
  )
)

spec fn digit_between(dialect: Dialect, previous: Kind, kind: Kind) -> Digit {
  leading_digits[Int(dialect)][Int(previous)][Int(kind)]
}

proof fn kind_is_real(dialect: Dialect, previous: Kind, kind: Kind) {
  require has(tables[Int(dialect)][unreadable][Int(previous)], kind)
  claim has(tables[Int(dialect)][digit_between(dialect, previous, kind)][Int(previous)], kind)
}

proof fn one_more(body: [Sent], dialect: Dialect, clues: [Clue], gone: Int, at: Int, sent: Sent) {
  require 0 <= at <= clues.size, could_leave(body, dialect, clues[..at], gone)
  require dialect.next(kind_before(body, body.size), sent.digit) == sent.kind
  require sent.is_dropped
    or (at < clues.size and (clues[at] == sent.digit or clues[at] == unreadable))
  claim if sent.is_dropped {
    could_leave(body + [sent], dialect, clues[..at], gone + 1)
  } else {
    could_leave(body + [sent], dialect, clues[..at + 1], gone)
  }
}

// A way that has used up all the clues is a body that could have been sent, and so are its kinds.
proof fn shows_possible(body: [Sent], dialect: Dialect, clues: [Clue], dropped: Count) {
  require clues.size <= max_groups, could_leave(body, dialect, clues[..clues.size], dropped)
  claim is_possible(dialect, clues, dropped)
  claim every kind: Kind {
    if includes(body, kind) { could_have(dialect, clues, dropped, kind) }
  }

  prove could_leave(body, dialect, clues, dropped)
}

// An undamaged body

spec fn undamaged_group(body: [Sent], dialect: Dialect, digit: Digit) -> Sent {
  kind = dialect.next(kind_before(body, body.size), digit) else :heading
  Sent { digit, kind, is_dropped: false }
}

proof fn undamaged_step(body: [Sent], dialect: Dialect, clues: [Clue], at: Int) {
  require 0 <= at < clues.size, clues[at] != unreadable, could_leave(body, dialect, clues[..at], 0)

  spec kinds = tables[Int(dialect)][clues[at]][only(kind_before(body, at)).trailing_zeros()]
  spec sent = undamaged_group(body, dialect, clues[at])
  claim if kinds != 0 {
    kinds == only(sent.kind)
      and kinds.count_ones() == 1
      and could_leave(body + [sent], dialect, clues[..at + 1], 0)
  }

  prove only(kind_before(body, at)).trailing_zeros() == Int(kind_before(body, at))
  move_is_real(dialect, kind_before(body, at), clues[at])
  move_is_in_table(dialect, kind_before(body, at), clues[at])
  if kinds != 0 { one_more(body, dialect, clues, 0, at, sent) }
}

proof fn ways_agree(one: [Sent], other: [Sent], dialect: Dialect, clues: [Clue], size: Int) {
  require is_undamaged(one, dialect, clues),
    is_undamaged(other, dialect, clues),
    0 <= size <= clues.size
  claim every index in 0..size { one[index].kind == other[index].kind }

  if size == 0 { return }
  ways_agree(one, other, dialect, clues, size - 1)
  nothing_is_dropped(one)  // So both have each clue at the same index.
  nothing_is_dropped(other)
}

proof fn is_only_way(body: [Sent], dialect: Dialect, clues: [Clue]) {
  require clues.size <= max_groups, is_undamaged(body, dialect, clues)
  claim every kind: Kind { could_have(dialect, clues, 0, kind) == includes(body, kind) }

  prove every other: List<Sent> {
    if is_undamaged(other, dialect, clues) {
      every kind: Kind { includes(other, kind) == includes(body, kind) }
    }
  } by {
    ways_agree(body, other, dialect, clues, clues.size)
  }
}

proof fn includes_one_more(body: [Sent], sent: Sent, kinds: Kinds) {
  require every kind: Kind { has(kinds, kind) == includes(body, kind) }
  claim every kind: Kind {
    has(kinds | only(sent.kind), kind) == includes(body + [sent], kind)
  }
}

// A damaged body

// A group that can follow `previous`, give this clue and have one of these kinds.
spec fn some_group(
  dialect: Dialect,
  previous: Kind,
  clue: Clue,
  kinds: Kinds,
  is_dropped: Bool,
) -> Sent {
  opaque

  claim result.is_dropped == is_dropped

  kind = first_kind(kinds & tables[Int(dialect)][clue][Int(previous)])
  digit: Digit = if clue == unreadable { digit_between(dialect, previous, kind) } else { clue }
  Sent { digit, kind, is_dropped }
}

spec fn first_kind(kinds: Kinds) -> Kind {
  claim kinds == 0 or has(kinds, result)

  if kinds == 0 { :heading } else { Kind.all[kinds.trailing_zeros()] }
}

proof fn some_group_fits(
  dialect: Dialect,
  previous: Kind,
  clue: Clue,
  kinds: Kinds,
  is_dropped: Bool,
) {
  require has(before(kinds, tables[Int(dialect)][clue]), previous)

  spec sent = some_group(dialect, previous, clue, kinds, is_dropped)
  claim has(kinds, sent.kind) and dialect.next(previous, sent.digit) == sent.kind
  claim clue == sent.digit or clue == unreadable

  moves = tables[Int(dialect)][clue][Int(previous)]
  prove has(kinds, sent.kind) and has(moves, sent.kind)
  if clue == unreadable { kind_is_real(dialect, previous, sent.kind) }
  move_is_real(dialect, previous, sent.digit)
  move_is_in_table(dialect, previous, sent.digit)
  prove has(tables[Int(dialect)][sent.digit][Int(previous)], sent.kind)
  prove dialect.next(previous, sent.digit) is not none
}

// From a viable kind, some group leads to another, until the body is complete.
proof fn can_be_finished(
  body: [Sent],
  dialect: Dialect,
  clues: [Clue],
  dropped: Count,
  viable: Grid,
  gone: Int,
  at: Int,
) {
  require is_viable_grid(viable, tables[Int(dialect)], clues, dropped)
  require 0 <= gone <= dropped, 0 <= at <= clues.size, could_leave(body, dialect, clues[..at], gone)
  require has(viable[gone][at], kind_before(body, body.size))
  claim is_possible(dialect, clues, dropped)
  claim every kind: Kind {
    if includes(body, kind) { could_have(dialect, clues, dropped, kind) }
  }

  decreases clues.size + dropped - at - gone

  table = tables[Int(dialect)]
  previous = kind_before(body, body.size)
  prove viable[gone][at] == viable_at(viable, table, clues, dropped, gone, at)
  if gone == dropped and at == clues.size {
    shows_possible(body, dialect, clues, dropped)  // The body is complete.
  } else if at < clues.size and has(before(viable[gone][at + 1], table[clues[at]]), previous) {
    sent = some_group(dialect, previous, clues[at], viable[gone][at + 1], false)
    some_group_fits(dialect, previous, clues[at], viable[gone][at + 1], false)
    one_more(body, dialect, clues, gone, at, sent)  // The longer body leaves one more clue.
    can_be_finished(body + [sent], dialect, clues, dropped, viable, gone, at + 1)
  } else {
    sent = some_group(dialect, previous, unreadable, viable[gone + 1][at], true)
    some_group_fits(dialect, previous, unreadable, viable[gone + 1][at], true)
    one_more(body, dialect, clues, gone, at, sent)
    can_be_finished(body + [sent], dialect, clues, dropped, viable, gone + 1, at)
  }
}
