// One shift that needs cover, and the offers that have been made for it.
import bytes { Bytes }
import ./history { Entry, Event, Refusal }
import ./ladder { Ladder }
import ./outbox { Kind, Message, SendOutcome }
import ./spans { Span }
import ./staff { Obstacle }

part openings/rounds, openings/replies, openings/covers, openings/sends, old_openings

pub data Posting {
  role: Text,
  shift: Span,
  note: Text? = none,
  rota_of: Text? = none,  // whose released rota shift this is, even after a taker has fallen sick
  rota_times: Span? = none,  // that rota shift's own times, once this has been moved
}

// The times that `rota_of` has on their rota.
pub fn Posting.rota_shift(self) -> Span { @rota_times else @shift }

pub fn Posting.stands_for(self, name: Str, shift: Span) -> Bool {
  @rota_of == name and @rota_shift() == shift
}

pub type Status = open | filled(Text) | unfilled | canceled
pub type Delivery = queued | sent | failed(retry_at: Moment) | dropped
pub type Answer = awaited | expired | yes(Moment) | no | passed_over

pub data Offer {
  contact: Text,  // This is kept so that someone who leaves the staff can still be told.
  round: Int,
  place: Int,  // in the rotation, when the offer was made
  made_at: Moment,
  expires: Moment,
  delivery: Delivery = :queued,
  failures: Int = 0,  // how many sends in a row have failed
  answer: Answer = :awaited,
  retry_of: Moment? = none,  // the try before this one, if it failed in the same round
}

// An offer that didn't get through leaves its room in the round to someone else.
pub fn Offer.takes_room(self) -> Bool { @delivery is :queued | :sent }

pub fn Offer.is_awaited(self) -> Bool { @answer is :awaited and @takes_room() }

pub fn Offer.is_unreached(self) -> Bool {
  @delivery is :failed(_) and @answer is :awaited | :expired
}

pub data Round { number: Int, began: Moment, size: Size }

// The part of a cover that had passed when it was canceled. Someone who never came looks the same
// as someone who was sent home, so it counts as work for both.
pub data WorkedPart { name: Text, hours: Span }

// Who an opening went to, and which times people know it by. An opening is only a cover while it's
// filled, but this outlasts a cancellation.
pub data Award {
  taker: Text,
  offered: Span,    // its times before any move
  last_sent: Span,  // the times that its taker was last sent as theirs, or else the offered ones
}

pub type Opening {
  pub readonly posting: Posting,
  pub readonly status: Status = :open,
  pub readonly offers: Map<Text, Offer> = Map(),  // each person's latest
  pub readonly round: Round? = none,
  pub readonly history: List<Entry> = [],
  last_skips: Map<Text, Obstacle> = Map(),  // These keep the history from repeating itself.
  pub readonly worked: WorkedPart? = none,
  pub readonly award: Award? = none,
}
  // A yes only counts if it came in time, and the shift only goes to someone who said yes.
  claim every _, offer in @offers {
    if offer.answer is :yes(at) { at < offer.expires }
  }
  claim if @status is :filled(name) { @offers.has(name) and @offers[name].answer is :yes(_) }
  claim if @status is :filled(name) { @award?.taker == name }
  claim every method { follows(old self, self) }
  claim every method except [move] { @posting == old @posting }
  claim every method except [accept] { has_no_new_yes(old self, self) }
  claim every method except [offer] { keeps_terms(old self, self) }
  claim every method except [fill, record_notice] { @award == old @award }

// Once an opening is closed its status can only become canceled, so it never goes to a second
// person. Only a cover's times can change, and the hours that a cancellation leaves never do.
pub spec fn follows(before: Opening, after: Opening) -> Bool {
  (after.posting == before.posting
      or (before.status is :filled(_) and is_same_job(before.posting, after.posting)))
    and (before.status is :open or after.status == before.status or after.status is :canceled)
    and (before.status is not :canceled or after.worked == before.worked)
}

spec fn is_same_job(before: Posting, after: Posting) -> Bool {
  after.role == before.role
    and after.note == before.note
    and after.rota_of == before.rota_of
    and (before.rota_of is none or after.rota_shift() == before.rota_shift())
}

spec fn has_no_new_yes(before: Opening, after: Opening) -> Bool {
  every name, offer in after.offers {
    if offer.answer is :yes(_) { before.offers.get(name)?.answer == offer.answer }
  }
}

// Ties, rounds and lateness are judged by these, so they stay as they were when the offer was made.
spec fn keeps_terms(before: Opening, after: Opening) -> Bool {
  every name, was in before.offers {
    after.offers.get(name) is some(offer)
      and offer.place == was.place
      and offer.round == was.round
      and offer.expires == was.expires
  }
}

pub Opening is Bytes {
  is_saved = true
  version = 2
  fn upgrade(take old: OpeningV1) -> Opening { from_version_1(old) }
  award as "cover"
}

pub fn Opening.new(posting: Posting, event: Event, now: Moment) -> Opening {
  Opening { posting, history: [Entry { at: now, event }] }
}

fn Opening.note(edit self, take event: Event, now: Moment) {
  @history.push(Entry { at: now, event })
}

pub fn Opening.give_up(edit self, now: Moment) {
  require @status is :open

  @status = :unfilled
  @note(:left_unfilled, now)
}

pub fn Opening.cancel(edit self, now: Moment) {
  require @status is not :canceled

  shift = @posting.shift
  @worked = if @status is :filled(name) and now > shift.start {
    WorkedPart { name, hours: Span { start: shift.start, end: min(now, shift.end) } }
  } else {
    none
  }

  @status = :canceled
  @note(:canceled, now)
}
