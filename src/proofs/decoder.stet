// How the claims of envelope, placing and gauge add up to the decoder's.
part of decoder

spec fn Telegram.is_opened_as(self, opened: Envelope) -> Bool {
  @station() == opened.station
    and envelope.time_in(@dialect, @groups()) == opened.time
    and envelope.is_whole(@groups()) == opened.is_checked
    and @dropped() == opened.dropped
}

spec fn Telegram.is_placed_as(self, places: Placing) -> Bool {
  @is_possible()
    and (@is_damaged() or placing.is_certain(places, @body().size))
    and every body: List<Sent> {
      if @could_be(body) { placing.is_right(places, body) }
    }
}

// Where the group that arrived at this place was in the body.
spec fn index_sent(body: [Sent], at: Int, size: Int) -> Int {
  claim if 0 <= size <= body.size and 0 <= at < placing.arrived(body, size) {
    0 <= result < size and not body[result].is_dropped and placing.arrived(body, result) == at
  }

  if size <= 0 { return 0 }
  if placing.arrived(body, size - 1) > at { index_sent(body, at, size - 1) } else { size - 1 }
}

proof fn kind_is_true(telegram: Telegram, places: Placing, at: Index, kind: Kind) {
  require telegram.is_placed_as(places), at < telegram.body().size, places.kind(at) == kind

  spec clue = telegram.clues()[at]
  claim places.may_precede_gap[at] or telegram.must_be(at, kind)
  claim if clue != placing.unreadable and kind is :heading | :section_sign | :flow_sign {
    telegram.dialect.is_sign_digit(clue)
  }

  unfold telegram.must_be(at, kind)
  prove every body: List<Sent> {
    if telegram.could_be(body)
        and clue != placing.unreadable
        and kind is :heading | :section_sign | :flow_sign {
      telegram.dialect.is_sign_digit(clue)
    }
  } by {
    index = index_sent(body, at, body.size)
    prove placing.is_right_at(places, body, index)
    dialects.only_signs_hold_nothing(
      telegram.dialect,
      placing.kind_before(body, index),
      body[index].digit,
    )
  }
}
