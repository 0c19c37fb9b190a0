import ./samples { all_bodies }

fn kinds_of(dialect: Dialect, clues: [Clue], dropped: Count = 0) -> List<Kind?>? {
  placing = try place(dialect, clues, dropped)
  List.filled_by(clues.size, index => placing.kind(index))
}

test "an undamaged body is placed by its table" {
  expect kinds_of(:laos, [1, 8, 3, 9, 1])
    == [:level, :flow_sign, :flood_discharge, :section_sign, :rain]
  expect kinds_of(:laos, []) == []
}

test "a body that the table doesn't allow isn't placed" {
  expect kinds_of(:laos, [4, 3]) is none
  expect kinds_of(:laos, [7]) is none
  expect kinds_of(:laos, [], dropped: 9) is none
}

test "the groups around a garbled one keep their places" {
  expect kinds_of(:laos, [1, unreadable, 4, 9, 1])
    == [:level, :discharge, :water_temperature, :section_sign, :rain]
}

test "a lost sign is worked out, if only it would fit" {
  expect kinds_of(:laos, [1, 3, 1], dropped: 1) == [:level, :discharge, :rain]
}

test "a group is left unplaced, if a lost sign would have changed its meaning" {
  // The last could be the water's temperature after a discharge, or the air's after 99999.
  expect kinds_of(:laos, [1, unreadable, 4]) == [:level, none, none]

  // The discharge could have followed 88888.
  expect kinds_of(:laos, [1, 3], dropped: 1) == [:level, none]
}

fn may_have_rain(dialect: Dialect, clues: [Clue], dropped: Count = 0) -> Bool? {
  place(dialect, clues, dropped)?.may_have(:rain)
}

test "a body may have had rain if a group that's lost or unsure could have been it" {
  expect may_have_rain(:laos, [1, 9, 1]) == true
  expect may_have_rain(:laos, [1, 9, unreadable]) == true
  expect may_have_rain(:laos, [1, 9], dropped: 1) == true
  expect may_have_rain(:laos, [unreadable, 1]) == true
  expect may_have_rain(:thailand, [], dropped: 1) == true
}

test "a body had no rain if there's no room for it" {
  expect may_have_rain(:laos, []) == false
  expect may_have_rain(:laos, [1, 9, 2]) == false
  expect may_have_rain(:laos, [1, unreadable]) == false
  expect may_have_rain(:laos, [], dropped: 1) == false
  expect may_have_rain(:thailand, [3, 5, unreadable]) == false
}

// What one group that arrived may have been.
data Origins { kinds: Set<Kind> = Set(), may_precede_gap: Bool = false }

// What each group that arrived may have been, and every kind that may have been sent.
data Sources { groups: List<Origins>, kinds: Set<Kind> = Set() }

// Drops, garbles or keeps each group of each body, in every way, and notes what left which clues.
fn sources_by_clues(dialect: Dialect, size: Count) -> Map<List<Clue>, Sources> {
  var seen = Map<List<Clue>, Sources>()
  for body in all_bodies(dialect) {
    if body.size != size { continue }
    for damage in 0..3.pow(size) {
      fates = List.filled_by(size, at => Fate.all[damage / 3.pow(at) % 3])
      arrived = List.filled_by(size, at => at).filter(at => fates[at] != :dropped)
      clues: List<Clue> =
        arrived.map(at => if fates[at] == :kept { body[at].0 } else { unreadable })
      edit sources =
        seen.get_or_insert(clues, Sources { groups: List.filled(clues.size, Origins {}) })
      for (_, kind) in body { sources.kinds.add(kind) }
      for index, at in arrived {
        sources.groups[index].kinds.add(body[at].1)
        if fates.get(at + 1) == :dropped { sources.groups[index].may_precede_gap = true }
      }
    }
  }

  seen
}

type Fate = dropped | garbled | kept

test "after any damage to any body, a group is placed exactly when its kind is certain" {
  dialect = each(Dialect.all)
  size = each(0..=max_groups)
  for clues, sources in sources_by_clues(dialect, size) {
    placing = place(dialect, clues, size - clues.size) else panic("a body left these clues")
    for at, origin in sources.groups {
      expect placing.kind(at)
        == if origin.kinds.size == 1 { origin.kinds.keys().first() } else { none }
      expect placing.may_precede_gap[at] == origin.may_precede_gap
    }
  }
}

test "after any damage to any body, it may have had just the kinds that could have been sent" {
  dialect = each(Dialect.all)
  size = each(0..=max_groups)
  for clues, sources in sources_by_clues(dialect, size) {
    placing = place(dialect, clues, size - clues.size) else panic("a body left these clues")
    for kind in Kind.all {
      expect placing.may_have(kind) == (kind == :heading or sources.kinds.has(kind))
    }
  }
}

test "every body is short enough for its heading to count" {
  expect all_bodies(each(Dialect.all)).all(body => body.size <= max_groups)
}
