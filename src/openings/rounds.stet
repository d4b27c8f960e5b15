// How much room an opening's round has, who is due an offer, and recording offers and skips.
part of openings

// Returns the round that an offer made now would be part of, and how many more it has room for. A
// round is over once nobody in it is left to answer, or when the shift reaches its next stage.
pub fn Opening.next_round(self, ladder: Ladder, staff_count: Size, now: Moment) -> (Round, Size) {
  claim if @round is some(last) and not @is_over(last, ladder, now) {
    result.0 == last
  } else {
    result.0.number == (@round?.number else 0) + 1
      and result.0.began == now
      and result.0.size == result.1
  }

  // Only the stage's limit keeps anyone out, so after the last stage there's room for everyone.
  claim match ladder.stage(@posting.shift.start - now) {
    some(stage) => result.1 == (stage.ask - @asked_in(result.0)).clamp(0, staff_count)
    none => result.1 == staff_count
  }

  time_left = @posting.shift.start - now
  size = ladder.room(time_left, 0, staff_count)
  current = @round else return (Round { number: 1, began: now, size }, size)
  taken = @offers_in_round(current.number)
  is_answered = taken > 0
    and not @offers.any((_, offer) => offer.round == current.number and offer.is_awaited())
  if is_answered or not @is_same_stage(ladder, current.began, now) {
    return (Round { number: current.number + 1, began: now, size }, size)
  }

  (current, ladder.room(time_left, taken, staff_count))
}

fn Opening.is_same_stage(self, ladder: Ladder, then: Moment, now: Moment) -> Bool {
  ladder.stage(@posting.shift.start - then) == ladder.stage(@posting.shift.start - now)
}

fn Opening.offers_in_round(self, number: Int) -> Size {
  @offers.count((_, offer) => offer.round == number and offer.takes_room())
}

// Someone who let an offer expire is asked again, but only once at each stage. Someone who was
// passed over is willing, so they don't wait for a stage.
pub fn Opening.may_ask(self, name: Str, ladder: Ladder, now: Moment) -> Bool {
  claim if not @offers.has(name) { result }
  claim if @offers.get(name)?.answer == :no { not result }
  claim if @offers.get(name) is some(last) and last.answer is :passed_over {
    result or last.delivery is :queued or (last.delivery is :failed(retry_at) and now < retry_at)
  }

  offer = @offers.get(name) else return true
  if offer.answer is :yes(_) | :no { return false }
  match offer.delivery {
    :queued => false
    :sent if offer.answer is :passed_over => true
    :sent => offer.answer is not :awaited and not @is_same_stage(ladder, offer.made_at, now)
    :failed(retry_at) => now >= retry_at
    :dropped => true
  }
}

// Returns when this person was last tried in a round, if that send failed. An offer that's dropped
// isn't a try.
pub fn Opening.failed_try(self, name: Str, round: Int) -> Moment? {
  claim if @offers.get(name) is some(last) and last.round == round and last.delivery is not :sent {
    last.delivery is not :failed(_) or result == last.made_at
  } else {
    result is none
  }

  offer = try @offers.get(name)
  if offer.round != round { return none }
  match offer.delivery {
    :failed(_) => offer.made_at
    :queued | :dropped => offer.retry_of
    :sent => none
  }
}

pub fn Opening.enter_round(edit self, round: Round) {
  if @round == round { return }
  @round = round
  @note(:round_began(round.number, round.size), round.began)
}

pub fn Opening.skip(edit self, name: Str, obstacle: Obstacle, now: Moment) {
  if @last_skips.get(name) == obstacle { return }
  @last_skips[name] = obstacle
  @note(:skipped(name, obstacle), now)
}

pub fn Opening.offer(
  edit self,
  name: Str,
  contact: Str,
  round: Int,
  place: Int,
  expires: Moment,
  now: Moment,
) {
  require @status is :open

  failures = @offers.get(name)?.failures else 0
  retry_of = @failed_try(name, round)
  @offers[name] = Offer { contact, round, place, made_at: now, expires, failures, retry_of }
  @last_skips.swap_remove(name)
}

spec fn counts_in(offer: Offer, round: Round) -> Bool {
  offer.round == round.number and offer.delivery is :queued | :sent
}

// A round that hasn't begun has asked nobody.
spec fn Opening.asked_in(self, round: Round) -> Int {
  if @round == round { @offers.count((_, offer) => counts_in(offer, round)) } else { 0 }
}

spec fn Opening.is_over(self, round: Round, ladder: Ladder, now: Moment) -> Bool {
  start = @posting.shift.start
  ladder.stage(start - round.began) != ladder.stage(start - now)
    or (@asked_in(round) > 0 and every _, offer in @offers {
      if counts_in(offer, round) { offer.answer is not :awaited }
    })
}

// Whatever has happened to an opening between two times, short of a move, the later round has room
// for as many as the earlier one had, counting those it has asked, unless there are no longer that
// many staff. One that has been moved is filled, and has no more rounds.
pub proof fn room_never_shrinks(
  ladder: Ladder,
  earlier: Opening,
  then: Moment,
  staff_then: Size,
  later: Opening,
  now: Moment,
  staff_now: Size,
) {
  require then <= now and follows(earlier, later) and later.posting == earlier.posting

  claim if earlier.next_round(ladder, staff_then, then) returns (_, room_then)
      and later.next_round(ladder, staff_now, now) returns (round, room) {
    later.asked_in(round) + room >= min(room_then, staff_now)
  }
}
