import ./samples { all_bodies }

fn kinds_of(dialect: Dialect, clues: [Clue], dropped: Count = 0) -> List<Kind?>? {
  placing = try place(dialect, clues, dropped)
  List.filled_by(clues.size, index => placing.kind(index))
}

test "a whole body is placed by its table" {
  expect kinds_of(:laos, [1, 8, 3, 9, 1])
    == [:level, :flow_sign, :flood_discharge, :section_sign, :rain]
  expect kinds_of(:laos, []) == []
}

test "a body that the table doesn't allow isn't placed" {
  expect kinds_of(:laos, [4, 3]) is none
  expect kinds_of(:laos, [7]) is none
  expect kinds_of(:laos, [], dropped: 9) is none
}

test "the groups around a garbled one keep their places" {
  expect kinds_of(:laos, [1, unreadable, 4, 9, 1])
    == [:level, :discharge, :water_temperature, :section_sign, :rain]
}

test "a lost sign is worked out, if only it would fit" {
  expect kinds_of(:laos, [1, 3, 1], dropped: 1) == [:level, :discharge, :rain]
}

test "a group is left unplaced, if a lost sign would have changed its meaning" {
  // The last could be the water's temperature after a discharge, or the air's after 99999.
  expect kinds_of(:laos, [1, unreadable, 4]) == [:level, none, none]

  // The discharge could have followed 88888.
  expect kinds_of(:laos, [1, 3], dropped: 1) == [:level, none]
}

// Does each kind of damage to each group of each body, and notes which kinds left which clues.
fn kinds_by_clues(dialect: Dialect, size: Count) -> Map<List<Clue>, List<Set<Kind>>> {
  var seen = Map<List<Clue>, List<Set<Kind>>>()
  for body in all_bodies(dialect) {
    if body.size != size { continue }
    for damage in 0..3.pow(size) {
      var clues = List<Clue>(), kinds = List<Kind>()
      for at, (digit, kind) in body {
        fate = damage / 3.pow(at) % 3
        if fate == 0 { continue }
        clues.push(if fate == 1 { digit } else { unreadable })
        kinds.push(kind)
      }

      edit sets = seen.get_or_insert(clues, List.filled(clues.size, Set<Kind>()))
      for at, kind in kinds { sets[at].add(kind) }
    }
  }

  seen
}

test "after any damage to any body, a group is placed exactly when its kind is certain" {
  dialect = each(Dialect.all)
  size = each(0..=max_groups)
  for clues, sets in kinds_by_clues(dialect, size) {
    certain = sets.map(kinds => if kinds.size == 1 { kinds.keys().first() } else { none })
    expect kinds_of(dialect, clues, dropped: size - clues.size) == certain
  }
}

test "every body is short enough for its heading to count" {
  expect all_bodies(each(Dialect.all)).all(body => body.size <= max_groups)
}
