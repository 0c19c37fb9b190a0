// Works out the kind of each group in a telegram's body, even if others were dropped or garbled.
//
// The heading says how many groups were sent. So this follows every way through the dialect's state
// table that's that long and could have left what arrived. A group is placed only if they all give
// it the same kind.
import ./dialects { Dialect, Kind }
import ./words { Digit }

part proofs/placing, proofs/possible, proofs/kinds_on_any_way

pub const max_groups = 9  // The heading counts them in one digit.

pub type Count = Int where 0 <= it <= max_groups
pub type Index = Int where 0 <= it < max_groups

// All that placing knows of a group: its first digit, or `unreadable`.
pub type Clue = Int where 0 <= it <= unreadable

pub const unreadable = 10

// A set of kinds, with a bit for each.
type Kinds = u16 where it < 1 << kind_count

const kind_count = 12
const every_kind: Kinds = (1 << kind_count) - 1

fn only(kind: Kind) -> Kinds { u16(1) << Int(kind) }

fn has(kinds: Kinds, kind: Kind) -> Bool { kinds & only(kind) != 0 }

// For each kind of group, the kinds that the next can have if it gives some clue.
type Moves = [Kinds; kind_count]

// A dialect's state table, by clue, in the form that's quickest to follow.
type Table = [Moves; unreadable + 1]

const tables: List<Table> = Dialect.all.map(dialect => table_for(dialect))

fn table_for(dialect: Dialect) -> Table {
  var table: Table = [[0; kind_count]; unreadable + 1]
  for previous in Kind.all {
    for digit in 0..10 {
      kind = dialect.next(previous, digit) else continue
      table[digit][Int(previous)] = only(kind)
      table[unreadable][Int(previous)] |= only(kind)
    }
  }

  table
}

// The kinds that can come right after one of `kinds`.
fn after(kinds: Kinds, by: Moves) -> Kinds {
  claim every from: Kind, to: Kind {
    if has(kinds, from) and has(by[Int(from)], to) { has(result, to) }
  }

  claim every to: Kind {
    if has(result, to) {
      any from: Kind { has(kinds, from) and has(by[Int(from)], to) }
    }
  }

  var found: Kinds = 0
  for kind in 0..kind_count {
    invariant every to: Kind {
      has(found, to) == any from: Kind {
        Int(from) < kind and has(kinds, from) and has(by[Int(from)], to)
      }
    }

    found |= if kinds & (u16(1) << kind) != 0 { by[kind] } else { 0 }
  }

  found
}

// The kinds that can come right before one of `kinds`.
fn before(kinds: Kinds, by: Moves) -> Kinds {
  claim every from: Kind, to: Kind {
    if has(kinds, to) and has(by[Int(from)], to) { has(result, from) }
  }

  claim every from: Kind {
    if has(result, from) { kinds & by[Int(from)] != 0 }
  }

  var found: Kinds = 0
  for kind in 0..kind_count {
    found |= if kinds & by[kind] != 0 { u16(1) << kind } else { 0 }
  }

  found
}

// The kinds that the latest group may have, by how many groups have been dropped so far, and then
// by how many have arrived.
type Grid = [[Kinds; max_groups + 1]; max_groups + 1]

// For each group, the kinds that it could have, and whether the one sent after it could be dropped.
pub type Placing {
  possible: [Kinds; max_groups] = [0; max_groups],
  pub readonly may_precede_gap: [Bool; max_groups] = [false; max_groups],
  // The kinds that the telegram could have been sent with, even in groups that were dropped.
  sent: Kinds = only(:heading),
}

pub fn Placing.may_have(self, kind: Kind) -> Bool { has(@sent, kind) }

// Returns the kind of the group at this index, or none if it could be one of several.
pub fn Placing.kind(self, index: Index) -> Kind? {
  claim every kind: Kind {
    if has(@possible[index], kind) { result is none or result == kind }
  }

  kinds = @possible[index]
  if kinds.count_ones() == 1 { Kind.all[kinds.trailing_zeros()] } else { none }
}

// Returns none if no body in this dialect could have left these clues.
pub fn place(dialect: Dialect, clues: [Clue], dropped: Count) -> Placing? {
  require clues.size + dropped <= max_groups

  // Whichever body was sent, and whichever of its groups were lost, none is misplaced.
  claim every body: List<Sent> {
    if could_leave(body, dialect, clues, dropped) {
      result is some(placing) and is_right(placing, body)
    }
  }

  // Clues that no body could have left are refused, and an undamaged one is placed in full.
  claim if result is not none { is_possible(dialect, clues, dropped) }
  claim if result is some(placing) and dropped == 0 and not clues.has(unreadable) {
    is_certain(placing, clues.size)
  }

  // It may have a kind just when some body that could have been sent has it.
  claim if result is some(placing) { knows_kinds(placing, dialect, clues, dropped) }

  if dropped == 0 and not clues.has(unreadable) {
    place_undamaged(dialect, clues)
  } else {
    place_damaged(dialect, clues, dropped)
  }
}

// Most bodies are undamaged, and then there's only one way through the table.
fn place_undamaged(dialect: Dialect, clues: [Clue]) -> Placing? {
  require clues.size <= max_groups
  proved require not clues.has(unreadable)
  claim every body: List<Sent> {
    if is_undamaged(body, dialect, clues) { result is some(placing) and is_right(placing, body) }
  }

  claim if result is some(placing) {
    is_possible(dialect, clues, 0) and is_certain(placing, clues.size)
  }

  claim if result is some(placing) { knows_kinds(placing, dialect, clues, 0) }

  var placing = Placing {}, kinds = only(:heading)
  spec var so_far: [Sent] = []
  for at, clue in clues {
    invariant could_leave(so_far, dialect, clues[..at], 0)
      and kinds == only(kind_before(so_far, at))

    // Each group so far has one kind, which is why the result is certain.
    invariant every done in 0..at { placing.possible[done].count_ones() == 1 }

    // The kinds that were sent are those of the one way through the table.
    invariant every kind: Kind { placing.may_have(kind) == includes(so_far, kind) }
    invariant every body: List<Sent> {
      if is_undamaged(body, dialect, clues) {
        kinds == only(kind_before(body, at))
          and every done in 0..at { has(placing.possible[done], body[done].kind) }
      }
    }

    prove every body: List<Sent> {
      if is_undamaged(body, dialect, clues) {
        tables[Int(dialect)][clue][kinds.trailing_zeros()] == only(body[at].kind)
      }
    } by {
      undamaged_move(body, dialect, clues, at)
    }

    proof undamaged_step(so_far, dialect, clues, at)
    kinds = tables[Int(dialect)][clue][kinds.trailing_zeros()]
    if kinds == 0 { return none }
    proof includes_one_more(so_far, undamaged_group(so_far, dialect, clue), placing.sent)
    spec so_far = so_far + [undamaged_group(so_far, dialect, clue)]
    placing.possible[at] = kinds
    placing.sent |= kinds
  }

  prove every body: List<Sent> {
    if is_undamaged(body, dialect, clues) { is_right(placing, body) }
  } by {
    nothing_is_dropped(body)
  }

  proof shows_possible(so_far, dialect, clues, 0)  // The way that was followed is a body.
  proof is_only_way(so_far, dialect, clues)        // Without this, the proof takes a long search.
  placing
}

fn place_damaged(dialect: Dialect, clues: [Clue], dropped: Count) -> Placing? {
  require clues.size + dropped <= max_groups
  claim every body: List<Sent> {
    if could_leave(body, dialect, clues, dropped) {
      result is some(placing) and is_right(placing, body)
    }
  }

  claim if result is not none { is_possible(dialect, clues, dropped) }
  claim if result is some(placing) { knows_kinds(placing, dialect, clues, dropped) }

  table = tables[Int(dialect)]
  viable = viable_kinds(table, clues, dropped)
  prove every body: List<Sent> {
    if could_leave(body, dialect, clues, dropped) { has(viable[0][0], :heading) }
  } by {
    stays_viable(body, dialect, clues, dropped, viable, 0)
  }

  if not has(viable[0][0], :heading) { return none }
  proof can_be_finished([], dialect, clues, dropped, viable, 0, 0)
  reached = reached_kinds(table, clues, dropped)
  var placing = combine(reached, viable, table, clues, dropped)
  placing.sent = kinds_on_any_way(reached, viable, clues.size, dropped)
  prove every kind: Kind {
    placing.may_have(kind) == could_have(dialect, clues, dropped, kind)
  } by {
    is_on_some_way(dialect, clues, dropped, reached, viable, kind)
  }

  prove every body: List<Sent> {
    if could_leave(body, dialect, clues, dropped) { is_right(placing, body) }
  } by {
    prove every index in 0..body.size { is_right_at(placing, body, index) } by {
      is_placed(body, dialect, clues, dropped, reached, viable, placing, index)
    }
  }

  placing
}

// A group can have each kind that's both reached and viable, however many were dropped before it.
fn combine(reached: Grid, viable: Grid, table: Table, clues: [Clue], dropped: Count) -> Placing {
  require clues.size + dropped <= max_groups
  claim every at in 0..clues.size, gone in 0..dropped + 1 {
    covers(
      result.possible[at],
      result.may_precede_gap[at],
      reached,
      viable,
      table,
      clues[at],
      dropped,
      gone,
      at,
    )
  }

  var placing = Placing {}
  for at, clue in clues {
    var possible: Kinds = 0, may_precede_gap = false
    for gone in 0..dropped + 1 {
      invariant every done in 0..gone {
        covers(possible, may_precede_gap, reached, viable, table, clue, dropped, done, at)
      }

      kinds = after(reached[gone][at], table[clue]) & viable[gone][at + 1]
      possible |= kinds
      if gone < dropped and after(kinds, table[unreadable]) & viable[gone + 1][at + 1] != 0 {
        may_precede_gap = true
      }
    }

    placing.possible[at] = possible
    placing.may_precede_gap[at] = may_precede_gap
  }

  placing
}

// A kind is on some way through the table if there's a place where it's both reached and viable.
//
// This is only used to decide whether a dry day's zero is implied, and most damaged bodies get none
// whatever it says, since their sums can't be checked. The exception is a body with a false sign,
// such as Laos's 91234. That's unreadable here, but it counts in the sum. If the sum is right, then
// `10845 91234` gets its zero, and `99999 91234` doesn't, since it could have been sent with rain.
fn kinds_on_any_way(reached: Grid, viable: Grid, size: Count, dropped: Count) -> Kinds {
  claim every kind: Kind {
    has(result, kind) == meet_at(reached, viable, size, dropped, kind)
  }

  var kinds: Kinds = 0
  for gone in 0..dropped + 1 {
    for at in 0..size + 1 { kinds |= reached[gone][at] & viable[gone][at] }
  }

  kinds
}

// The kinds that can be reached from the heading.
fn reached_kinds(table: Table, clues: [Clue], dropped: Count) -> Grid {
  require clues.size + dropped <= max_groups
  claim is_reached_grid(result, table, clues, dropped)

  var grid: Grid = [[0; max_groups + 1]; max_groups + 1]
  for gone in 0..dropped + 1 {
    for at in 0..clues.size + 1 { grid[gone][at] = reached_at(grid, table, clues, gone, at) }
  }

  grid
}

fn reached_at(grid: Grid, table: Table, clues: [Clue], gone: Count, at: Count) -> Kinds {
  require at <= clues.size

  if gone == 0 and at == 0 { return only(:heading) }
  by_arrival = if at > 0 { after(grid[gone][at - 1], table[clues[at - 1]]) } else { 0 }
  by_drop = if gone > 0 { after(grid[gone - 1][at], table[unreadable]) } else { 0 }
  by_arrival | by_drop
}

// The kinds from which the rest of the body could have been sent.
fn viable_kinds(table: Table, clues: [Clue], dropped: Count) -> Grid {
  require clues.size + dropped <= max_groups
  claim is_viable_grid(result, table, clues, dropped)

  var grid: Grid = [[0; max_groups + 1]; max_groups + 1]
  for gone in reverse 0..dropped + 1 {
    for at in reverse 0..clues.size + 1 {
      invariant every a in at..clues.size + 1 {
        grid[gone][a] == viable_at(grid, table, clues, dropped, gone, a)
      }

      grid[gone][at] = viable_at(grid, table, clues, dropped, gone, at)
    }
  }

  grid
}

fn viable_at(
  grid: Grid,
  table: Table,
  clues: [Clue],
  dropped: Count,
  gone: Count,
  at: Count,
) -> Kinds {
  require clues.size <= max_groups, at <= clues.size

  if gone == dropped and at == clues.size { return every_kind }
  by_arrival = if at < clues.size { before(grid[gone][at + 1], table[clues[at]]) } else { 0 }
  by_drop = if gone < dropped { before(grid[gone + 1][at], table[unreadable]) } else { 0 }
  by_arrival | by_drop
}

// A group as it was sent, and whether it was dropped on the way.
pub data Sent { digit: Digit, kind: Kind, is_dropped: Bool }

// Whether the dialect allows this body, and it would leave these clues. Any of its groups may have
// become unreadable.
pub spec fn could_leave(body: [Sent], dialect: Dialect, clues: [Clue], dropped: Int) -> Bool {
  body.size == clues.size + dropped
    and arrived(body, body.size) == clues.size
    and every index, sent in body {
      dialect.next(kind_before(body, index), sent.digit) == sent.kind
        and (sent.is_dropped
          or (clues.get(arrived(body, index)) is some(clue)
            and (clue == sent.digit or clue == unreadable)))
    }
}

pub spec fn is_possible(dialect: Dialect, clues: [Clue], dropped: Int) -> Bool {
  any body: List<Sent> { could_leave(body, dialect, clues, dropped) }
}

// Every telegram has a heading.
pub spec fn includes(body: [Sent], kind: Kind) -> Bool {
  kind == :heading or any sent in body { sent.kind == kind }
}

pub spec fn could_have(dialect: Dialect, clues: [Clue], dropped: Int, kind: Kind) -> Bool {
  any body: List<Sent> {
    could_leave(body, dialect, clues, dropped) and includes(body, kind)
  }
}

pub spec fn knows_kinds(placing: Placing, dialect: Dialect, clues: [Clue], dropped: Int) -> Bool {
  every kind: Kind {
    placing.may_have(kind) == could_have(dialect, clues, dropped, kind)
  }
}

pub spec fn is_certain(placing: Placing, size: Count) -> Bool {
  every at in 0..size {
    placing.kind(at) is not none and not placing.may_precede_gap[at]
  }
}

pub spec fn is_right(placing: Placing, body: [Sent]) -> Bool {
  every index in 0..body.size { is_right_at(placing, body, index) }
}

// A group that arrived has its own kind or none, and is flagged if the next was dropped.
pub spec fn is_right_at(placing: Placing, body: [Sent], index: Int) -> Bool {
  sent = body.get(index) else return false
  if sent.is_dropped { return true }
  at = arrived(body, index)
  at < max_groups
    and (placing.kind(at) is none or placing.kind(at) == sent.kind)
    and (placing.may_precede_gap[at] or index + 1 == body.size or not body[index + 1].is_dropped)
}

// How many of the groups before this index weren't dropped.
pub spec fn arrived(body: [Sent], index: Int) -> Int {
  claim 0 <= result <= max(index, 0)

  if not (0 < index <= body.size) { return 0 }
  arrived(body, index - 1) + if body[index - 1].is_dropped { 0 } else { 1 }
}

pub spec fn kind_before(body: [Sent], index: Int) -> Kind {
  if 0 < index <= body.size { body[index - 1].kind } else { :heading }
}
