// Works out the kind of each group in a telegram's body, even if others were dropped or garbled.
//
// The heading says how many groups were sent. So this follows every way through the dialect's state
// table that's that long and could have left what arrived. A group is placed only if they all give
// it the same kind.
import ./dialects { Dialect, Kind }

pub const max_groups = 9  // The heading counts them in one digit.

pub type Count = Int where 0 <= it <= max_groups

// All that placing knows of a group: its first digit, or `unreadable`.
pub type Clue = Int where 0 <= it <= unreadable

pub const unreadable = 10

// A set of kinds, with a bit for each.
type Kinds = u16

const kind_count = 12
const every_kind: Kinds = (1 << kind_count) - 1

fn only(kind: Kind) -> Kinds { u16(1) << Int(kind) }

// For each kind of group, the kinds that the next can have if it gives some clue.
type Moves = [Kinds; kind_count]

// The state tables in the form that's quickest to follow, by dialect and then by clue.
const moves: List<List<Moves>> = Dialect.all.map(dialect => {
  List.filled_by(unreadable + 1, clue => moves_for(dialect, clue))
})

fn moves_for(dialect: Dialect, clue: Clue) -> Moves {
  var found: Moves = [0; kind_count]
  for previous in Kind.all {
    for digit in 0..10 {
      if clue != digit and clue != unreadable { continue }
      if dialect.next(previous, digit) is some(kind) { found[Int(previous)] |= only(kind) }
    }
  }

  found
}

// The kinds that can come right after one of `kinds`.
fn after(kinds: Kinds, by: Moves) -> Kinds {
  var found: Kinds = 0
  for kind in 0..kind_count {
    found |= if kinds & (u16(1) << kind) != 0 { by[kind] } else { 0 }
  }

  found
}

// The kinds that can come right before one of `kinds`.
fn before(kinds: Kinds, by: Moves) -> Kinds {
  var found: Kinds = 0
  for kind in 0..kind_count {
    found |= if kinds & by[kind] != 0 { u16(1) << kind } else { 0 }
  }

  found
}

// The kinds that the latest group may have, by how many groups have been dropped so far, and then
// by how many have arrived.
type Grid = [[Kinds; max_groups + 1]; max_groups + 1]

// For each group, the kinds that it could have, and whether the one sent after it could be dropped.
pub type Placing {
  possible: [Kinds; max_groups] = [0; max_groups],
  pub readonly may_precede_gap: [Bool; max_groups] = [false; max_groups],
}

// Returns the kind of the group at this index, or none if it could be one of several.
pub fn Placing.kind(self, index: Count) -> Kind? {
  kinds = @possible[index]
  if kinds.count_ones() == 1 { Kind.all[kinds.trailing_zeros()] } else { none }
}

// Returns none if no body in this dialect could have left these clues.
pub fn place(dialect: Dialect, clues: [Clue], dropped: Count) -> Placing? {
  require clues.size + dropped <= max_groups

  if dropped == 0 and not clues.has(unreadable) {
    place_whole(dialect, clues)
  } else {
    place_damaged(dialect, clues, dropped)
  }
}

// Most bodies are whole, and then there's only one way through the table.
fn place_whole(dialect: Dialect, clues: [Clue]) -> Placing? {
  require clues.size <= max_groups

  var placing = Placing {}, kinds = only(:heading)
  for at, clue in clues {
    kinds = moves[Int(dialect)][clue][kinds.trailing_zeros()]
    if kinds == 0 { return none }
    placing.possible[at] = kinds
  }

  placing
}

fn place_damaged(dialect: Dialect, clues: [Clue], dropped: Count) -> Placing? {
  require clues.size + dropped <= max_groups

  table = moves[Int(dialect)]

  // Going backward: from which kinds could the rest of the body have been sent?
  var viable: Grid = [[0; max_groups + 1]; max_groups + 1]
  viable[dropped][clues.size] = every_kind
  for gone in reverse 0..dropped + 1 {
    for at in reverse 0..clues.size + 1 {
      if at > 0 {
        viable[gone][at - 1] |= before(viable[gone][at], table[clues[at - 1]])
      }

      if gone > 0 {
        viable[gone - 1][at] |= before(viable[gone][at], table[unreadable])
      }
    }
  }

  if viable[0][0] & only(:heading) == 0 { return none }

  // Going forward: which of those can be reached from the heading?
  var reached: Grid = [[0; max_groups + 1]; max_groups + 1], placing = Placing {}
  reached[0][0] = only(:heading)
  for gone in 0..dropped + 1 {
    for at in 0..clues.size + 1 {
      if gone < dropped {
        reached[gone + 1][at] |= after(reached[gone][at], table[unreadable])
      }

      if at == clues.size { break }

      kinds = after(reached[gone][at], table[clues[at]]) & viable[gone][at + 1]
      reached[gone][at + 1] |= kinds
      placing.possible[at] |= kinds
      if gone < dropped and after(kinds, table[unreadable]) & viable[gone + 1][at + 1] != 0 {
        placing.may_precede_gap[at] = true
      }
    }
  }

  placing
}
