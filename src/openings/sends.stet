// Who has to hear of an opening and by which times, and recording what reached them.
part of openings

// Those who may think that the shift could still be theirs.
pub fn Opening.hopefuls(self) -> List<Text> {
  match @status {
    :open => @offers.keys().filter(name => @offers[name].answer is :awaited | :yes(_))
    :filled(name) => [name]
    :unfilled | :canceled => []
  }
}

// The times that a message or a refusal names for an opening.
pub data NamedTimes {
  shift: Span,
  moved_from: Span? = none,  // what a canceled cover's taker may still be counting on
}

pub fn NamedTimes.spans(self) -> List<Span> {
  if @moved_from is some(earlier) { [@shift, earlier] } else { [@shift] }
}

// Only the taker hears of a move, so everyone else goes by the times that were offered.
pub fn Opening.times_for(self, name: Str) -> NamedTimes {
  // A cancellation always names the times that its reader was last sent.
  claim if @status is :canceled and @award is some(award) {
    result.spans().has(if award.taker == name { award.last_sent } else { award.offered })
  }

  shift = @posting.shift
  award = @award else return NamedTimes { shift }
  if award.taker != name { return NamedTimes { shift: award.offered } }

  is_behind = @status is :canceled and award.last_sent != shift
  NamedTimes { shift, moved_from: if is_behind { award.last_sent } else { none } }
}

// Whether a message is still true and worth sending.
pub fn Opening.is_wanted(self, kind: Kind, name: Str, now: Moment) -> Bool {
  claim if kind is :moved {
    result == (@status == :filled(name) and now < @posting.shift.end)
  }

  offer = @offers[name]
  knows_of_it = offer.delivery is :sent or offer.answer is :yes(_) | :passed_over
  @times_for(name).spans().any(shift => now < shift.end) and match kind {
    :offer => @status is :open and offer.answer is :awaited and now < offer.expires
    :chosen | :moved => @is_filled_by(name)
    :not_chosen if @status is :open => offer.answer is :passed_over
    :not_chosen => knows_of_it and not @is_filled_by(name)
    :canceled => knows_of_it
  }
}

pub fn Opening.record_delivery(edit self, name: Str, outcome: SendOutcome, now: Moment) {
  edit offer = @offers.get(name) else panic("an offer is made before it's sent")
  match outcome {
    :sent(_) => {
      offer.delivery = :sent
      offer.failures = 0
      @note(:asked(name, offer.expires), now)
    }
    :failed(reason) => {
      offer.failures += 1
      offer.delivery = :failed(now + outbox.retry_delay(offer.failures))
      if offer.failures == 1 { @note(:not_asked(name, reason), now) }
    }
    :dropped => offer.delivery = :dropped
  }
}

pub fn Opening.record_notice(edit self, notice: Message, outcome: SendOutcome, now: Moment) {
  // Only a confirmation or a change that got through alters what the taker is taken to know.
  claim @award?.taker == (old @award)?.taker and @award?.offered == (old @award)?.offered
  claim if old @award is some(was) {
    @award?.last_sent
      == if outcome is :sent(shift) and notice.kind is :chosen | :moved {
        shift
      } else {
        was.last_sent
      }
  }

  match outcome {
    :sent(shift) => {
      if notice.kind is :chosen | :moved and edit @award is some(award) { award.last_sent = shift }
      @note(:told(notice.name, notice.kind), now)
    }
    :failed(reason) => if notice.failures == 0 {
      @note(:not_told(notice.name, notice.kind, reason), now)
    }
    :dropped => {}
  }
}
