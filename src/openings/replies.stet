// The answers to an opening's offers, and which yes wins.
part of openings

// Returns why this person can't answer now. An offer whose send failed can still be answered, since
// a command that timed out may have got it through.
pub fn Opening.refusal(self, name: Str, now: Moment) -> Refusal? {
  offer = @offers.get(name) else return :not_offered
  match @status {
    :filled(_) => if @is_filled_by(name) { :already_chosen } else { :taken }
    :unfilled => :shift_began
    :canceled => :canceled
    :open if offer.answer is :yes(_) => none  // It came in time, and is waiting to be settled.
    :open if offer.answer is :expired or now >= offer.expires => :offer_expired
    :open => none
  }
}

// `obstacle` is what stops this person from working the shift, as things stand now.
pub fn Opening.accept(edit self, name: Str, obstacle: Obstacle?, now: Moment) {
  claim succeeds == ((old self).refusal(name, now) is none and obstacle is none)
  claim if succeeds { @has_yes_from(name) }
  claim every who, offer in @offers {
    if offer.answer is :yes(at) and (old @offers).get(who)?.answer != offer.answer {
      who == name and at == now
    }
  }

  if @refusal(name, now) is some(refusal) {
    // The manager may want to phone someone who was willing but late.
    event: Event = :yes_refused(name, refusal)
    is_news = refusal is not :already_chosen and not @history.any(entry => entry.event == event)
    if is_news and @offers.has(name) { @note(event, now) }
    fail refusal
  }

  if @offers[name].answer is not :yes(_) {
    @offers[name].answer = :yes(now)
    @note(:said_yes(name), now)
  }

  if obstacle is some(found) {
    @pass_over(name, found, now)
    fail found
  }
}

pub fn Opening.decline(edit self, name: Str, now: Moment) {
  if @refusal(name, now) is some(refusal) { fail refusal }
  if @offers[name].answer is :no { return }
  @offers[name].answer = :no
  @note(:said_no(name), now)
}

pub fn Opening.pass_over(edit self, name: Str, obstacle: Obstacle, now: Moment) {
  require @status is :open

  @offers[name].answer = :passed_over
  @last_skips[name] = obstacle
  @note(:passed_over(name, obstacle), now)
}

// Ends the offers whose time is up.
pub fn Opening.expire(edit self, now: Moment) {
  claim every name, offer in old @offers {
    if offer.answer is not :awaited or now < offer.expires { @offers.get(name) == offer }
  }

  claim if @status is :open {
    every _, offer in @offers { offer.answer is not :awaited or now < offer.expires }
  }

  if @status is not :open { return }
  for name in @offers.keys() {
    edit offer = @offers[name]
    if offer.answer is not :awaited or now < offer.expires { continue }
    offer.answer = :expired
    if offer.delivery is :sent { @note(:expired(name), now) }
  }
}

// Those who have said yes, in the order that they had in the rotation.
pub fn Opening.volunteers(self) -> List<Text> {
  claim result.is_empty() == every _, offer in @offers { offer.answer is not :yes(_) }
  claim if result.first() is some(first) { @is_best_yes(first) }

  @offers.keys()
    .filter(name => @offers[name].answer is :yes(_))
    .sorted_by(name => @offers[name].place)
}

// Returns when the volunteers stop waiting for anyone ahead of them, or none if there aren't any.
// That's early enough for the decision to come before the shift.
pub fn Opening.settles_at(self, tie_window: Duration) -> Moment? {
  times = @offers.values().filter_map(offer => if offer.answer is :yes(at) { at } else { none })
  min((try times.min()) + tie_window, @posting.shift.start - tie_window)
}

// Returns the volunteer who should get the shift, once nobody can still come ahead of them.
pub fn Opening.winner(self, tie_window: Duration, now: Moment) -> Text? {
  claim match result {
    some(name) => @is_best_yes(name) and @is_yes_due(name, tie_window, now)
    none => every name, _ in @offers { not @is_yes_due(name, tie_window, now) }
  }

  if @status is not :open or now >= @posting.shift.start { return none }
  volunteers = @volunteers()
  best = try volunteers.first()

  // A send that failed may have got through, so that person is waited for too.
  has_rival = @offers.any((_, it) => it.answer is :awaited and it.place < @offers[best].place)
  if has_rival and now < (try @settles_at(tie_window)) { none } else { best }
}

pub spec fn Opening.has_yes_from(self, name: Str) -> Bool {
  @offers.get(name) is some(offer) and offer.answer is :yes(_)
}

// Nobody who was earlier in the rotation has a yes that stands.
pub spec fn Opening.is_best_yes(self, name: Str) -> Bool {
  @has_yes_from(name) and every _, other in @offers {
    if other.answer is :yes(_) { @offers[name].place <= other.place }
  }
}

// This person's yes has nothing to wait for: the tie window has closed, or would reach the shift,
// or nobody who was earlier in the rotation has yet to answer, whatever became of their send.
pub spec fn Opening.is_yes_due(self, name: Str, tie_window: Duration, now: Moment) -> Bool {
  if @status is not :open or now >= @posting.shift.start or not @has_yes_from(name) { return false }
  (any _, other in @offers { other.answer is :yes(at) and now >= at + tie_window })
    or now >= @posting.shift.start - tie_window
    or every _, other in @offers {
      if other.answer is :awaited { @offers[name].place <= other.place }
    }
}
