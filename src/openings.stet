// One shift that needs cover, and the offers that have been made for it.
import ./history { Entry, Event }
import ./ladder { Ladder }
import ./outbox { Outcome }
import ./spans { Span }
import ./staff { Obstacle, Person }

pub data Posting { role: Text, shift: Span, note: Text? = none }

pub type Status = open | unfilled
pub type Delivery = queued | sent | failed(retry_at: Moment) | dropped
pub type Answer = awaited | expired

pub data Offer {
  round: Int,
  place: Int,  // in the rotation, when the offer was made
  made_at: Moment,
  expires: Moment,
  delivery: Delivery = :queued,
  failures: Int = 0,  // how many sends in a row have failed
  answer: Answer = :awaited,
}

// An offer that didn't get through leaves its room in the round to someone else.
pub fn Offer.takes_room(self) -> Bool { @delivery is :queued | :sent }

pub fn Offer.is_awaited(self) -> Bool { @answer is :awaited and @takes_room() }

pub data Round { number: Int, began: Moment, size: Size }

pub type Opening {
  pub readonly posting: Posting,
  pub readonly status: Status = :open,
  pub readonly offers: Map<Text, Offer> = Map(),  // each person's latest
  pub readonly round: Round? = none,
  pub readonly history: List<Entry> = [],
  last_skips: Map<Text, Obstacle> = Map(),  // These keep the history from repeating itself.
}

pub fn Opening.new(posting: Posting, now: Moment) -> Opening {
  Opening { posting, history: [Entry { at: now, event: :posted }] }
}

fn Opening.note(edit self, take event: Event, now: Moment) {
  @history.push(Entry { at: now, event })
}

fn Opening.is_same_stage(self, ladder: Ladder, then: Moment, now: Moment) -> Bool {
  ladder.stage(@posting.shift.start - then) == ladder.stage(@posting.shift.start - now)
}

fn Opening.offers_in_round(self, number: Int) -> Size {
  @offers.count((_, offer) => offer.round == number and offer.takes_room())
}

// Returns the round that an offer made now would be part of, and how many more it has room for. A
// round is over once nobody in it is left to answer, or when the shift reaches its next stage.
pub fn Opening.next_round(self, ladder: Ladder, staff_count: Size, now: Moment) -> (Round, Size) {
  size = ladder.round_size(@posting.shift.start - now, staff_count)
  current = @round else return (Round { number: 1, began: now, size }, size)
  taken = @offers_in_round(current.number)
  is_answered = taken > 0 and not @offers.any((_, offer) => offer.is_awaited())
  if is_answered or not @is_same_stage(ladder, current.began, now) {
    return (Round { number: current.number + 1, began: now, size }, size)
  }

  (current, max(size - taken, 0))
}

// Someone who let an offer expire is asked again, but only once at each stage.
pub fn Opening.may_ask(self, name: Str, ladder: Ladder, now: Moment) -> Bool {
  offer = @offers.get(name) else return true
  match offer.delivery {
    :queued => false
    :sent => offer.answer is :expired and not @is_same_stage(ladder, offer.made_at, now)
    :failed(retry_at) => now >= retry_at
    :dropped => true
  }
}

pub fn Opening.enter_round(edit self, round: Round) {
  if @round == round { return }
  @round = round
  @note(:round_began(round.number, round.size), round.began)
}

pub fn Opening.skip(edit self, name: Str, obstacle: Obstacle, now: Moment) {
  if @last_skips.get(name) == obstacle { return }
  @last_skips[name] = obstacle
  @note(:skipped(name, obstacle), now)
}

pub fn Opening.offer(
  edit self,
  person: Person,
  round: Int,
  place: Int,
  expires: Moment,
  now: Moment,
) {
  failures = @offers.get(person.name)?.failures else 0
  @offers[person.name] = Offer { round, place, made_at: now, expires, failures }
  @last_skips.swap_remove(person.name)
}

pub fn Opening.record_delivery(edit self, name: Str, outcome: Outcome, now: Moment) {
  edit offer = @offers.get(name) else panic("an offer is made before it's sent")
  match outcome {
    :sent => {
      offer.delivery = :sent
      offer.failures = 0
      @note(:asked(name, offer.expires), now)
    }
    :failed(reason) => {
      offer.failures += 1
      offer.delivery = :failed(now + outbox.retry_delay(offer.failures))
      if offer.failures == 1 { @note(:not_asked(name, reason), now) }
    }
    :dropped => offer.delivery = :dropped
  }
}

// Ends the offers whose time is up, and the opening itself once its shift has begun.
pub fn Opening.expire(edit self, now: Moment) {
  if @status is not :open { return }
  for name in @offers.keys() {
    edit offer = @offers[name]
    if offer.answer is not :awaited or now < offer.expires { continue }
    offer.answer = :expired
    if offer.delivery is :sent { @note(:expired(name), now) }
  }

  if now >= @posting.shift.start {
    @status = :unfilled
    @note(:left_unfilled, now)
  }
}
