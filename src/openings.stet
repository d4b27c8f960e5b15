// One shift that needs cover, and the offers that have been made for it.
import bytes { Bytes }
import ./history { Entry, Event, Refusal }
import ./ladder { Ladder }
import ./outbox { Kind, Message, SendOutcome }
import ./spans { Span }
import ./staff { Obstacle }

part old_openings

pub data Posting {
  role: Text,
  shift: Span,
  note: Text? = none,
  rota_of: Text? = none,  // whose released rota shift this is, even after a taker has fallen sick
  rota_times: Span? = none,  // that rota shift's own times, once this has been moved
}

// The times that `rota_of` has on their rota.
pub fn Posting.rota_shift(self) -> Span { @rota_times else @shift }

pub fn Posting.stands_for(self, name: Str, shift: Span) -> Bool {
  @rota_of == name and @rota_shift() == shift
}

pub type Status = open | filled(Text) | unfilled | canceled
pub type Delivery = queued | sent | failed(retry_at: Moment) | dropped
pub type Answer = awaited | expired | yes(Moment) | no | passed_over

pub data Offer {
  contact: Text,  // This is kept so that someone who leaves the staff can still be told.
  round: Int,
  place: Int,  // in the rotation, when the offer was made
  made_at: Moment,
  expires: Moment,
  delivery: Delivery = :queued,
  failures: Int = 0,  // how many sends in a row have failed
  answer: Answer = :awaited,
  retry_of: Moment? = none,  // the try before this one, if it failed in the same round
}

// An offer that didn't get through leaves its room in the round to someone else.
pub fn Offer.takes_room(self) -> Bool { @delivery is :queued | :sent }

pub fn Offer.is_awaited(self) -> Bool { @answer is :awaited and @takes_room() }

pub fn Offer.is_unreached(self) -> Bool {
  @delivery is :failed(_) and @answer is :awaited | :expired
}

pub data Round { number: Int, began: Moment, size: Size }

// The part of a cover that had passed when it was canceled. Someone who never came looks the same
// as someone who was sent home, so it counts as work for both.
pub data WorkedPart { name: Text, hours: Span }

// Who an opening went to, and which times people know it by. An opening is only a cover while it's
// filled, but this outlasts a cancellation.
pub data Award {
  taker: Text,
  offered: Span,    // its times before any move
  last_sent: Span,  // the times that its taker was last sent as theirs, or else the offered ones
}

pub type Opening {
  pub readonly posting: Posting,
  pub readonly status: Status = :open,
  pub readonly offers: Map<Text, Offer> = Map(),  // each person's latest
  pub readonly round: Round? = none,
  pub readonly history: List<Entry> = [],
  last_skips: Map<Text, Obstacle> = Map(),  // These keep the history from repeating itself.
  pub readonly worked: WorkedPart? = none,
  pub readonly award: Award? = none,
}
  // A yes only counts if it came in time, and the shift only goes to someone who said yes.
  claim every _, offer in @offers {
    if offer.answer is :yes(at) { at < offer.expires }
  }
  claim if @status is :filled(name) { @offers.has(name) and @offers[name].answer is :yes(_) }
  claim if @status is :filled(name) { @award?.taker == name }
  claim every method { follows(old self, self) }
  claim every method except [move] { @posting == old @posting }
  claim every method except [accept] { has_no_new_yes(old self, self) }
  claim every method except [offer] { keeps_terms(old self, self) }
  claim every method except [fill, record_notice] { @award == old @award }

// Once an opening is closed its status can only become canceled, so it never goes to a second
// person. Only a cover's times can change, and the hours that a cancellation leaves never do.
pub spec fn follows(before: Opening, after: Opening) -> Bool {
  (after.posting == before.posting
      or (before.status is :filled(_) and is_same_job(before.posting, after.posting)))
    and (before.status is :open or after.status == before.status or after.status is :canceled)
    and (before.status is not :canceled or after.worked == before.worked)
}

spec fn is_same_job(before: Posting, after: Posting) -> Bool {
  after.role == before.role
    and after.note == before.note
    and after.rota_of == before.rota_of
    and (before.rota_of is none or after.rota_shift() == before.rota_shift())
}

// These hours are this person's cover, or what they had worked of it when it was canceled.
pub spec fn Opening.counts_as_work(self, name: Str, hours: Span) -> Bool {
  match @status {
    :filled(chosen) => chosen == name and hours == @posting.shift
    :canceled => @worked is some(part) and part.name == name and part.hours == hours
    :open | :unfilled => false
  }
}

spec fn has_no_new_yes(before: Opening, after: Opening) -> Bool {
  every name, offer in after.offers {
    if offer.answer is :yes(_) { before.offers.get(name)?.answer == offer.answer }
  }
}

// Ties, rounds and lateness are judged by these, so they stay as they were when the offer was made.
spec fn keeps_terms(before: Opening, after: Opening) -> Bool {
  every name, was in before.offers {
    after.offers.get(name) is some(offer)
      and offer.place == was.place
      and offer.round == was.round
      and offer.expires == was.expires
  }
}

pub Opening is Bytes {
  is_saved = true
  version = 2
  fn upgrade(take old: OpeningV1) -> Opening { from_version_1(old) }
  award as "cover"
}

pub fn Opening.new(posting: Posting, event: Event, now: Moment) -> Opening {
  Opening { posting, history: [Entry { at: now, event }] }
}

fn Opening.note(edit self, take event: Event, now: Moment) {
  @history.push(Entry { at: now, event })
}

fn Opening.is_same_stage(self, ladder: Ladder, then: Moment, now: Moment) -> Bool {
  ladder.stage(@posting.shift.start - then) == ladder.stage(@posting.shift.start - now)
}

fn Opening.offers_in_round(self, number: Int) -> Size {
  @offers.count((_, offer) => offer.round == number and offer.takes_room())
}

// Returns the round that an offer made now would be part of, and how many more it has room for. A
// round is over once nobody in it is left to answer, or when the shift reaches its next stage.
pub fn Opening.next_round(self, ladder: Ladder, staff_count: Size, now: Moment) -> (Round, Size) {
  claim if @round is some(last) and not @is_over(last, ladder, now) {
    result.0 == last
  } else {
    result.0.number == (@round?.number else 0) + 1
      and result.0.began == now
      and result.0.size == result.1
  }

  // Only the stage's limit keeps anyone out, so after the last stage there's room for everyone.
  claim match ladder.stage(@posting.shift.start - now) {
    some(stage) => result.1 == (stage.ask - @asked_in(result.0)).clamp(0, staff_count)
    none => result.1 == staff_count
  }

  time_left = @posting.shift.start - now
  size = ladder.room(time_left, 0, staff_count)
  current = @round else return (Round { number: 1, began: now, size }, size)
  taken = @offers_in_round(current.number)
  is_answered = taken > 0
    and not @offers.any((_, offer) => offer.round == current.number and offer.is_awaited())
  if is_answered or not @is_same_stage(ladder, current.began, now) {
    return (Round { number: current.number + 1, began: now, size }, size)
  }

  (current, ladder.room(time_left, taken, staff_count))
}

spec fn counts_in(offer: Offer, round: Round) -> Bool {
  offer.round == round.number and offer.delivery is :queued | :sent
}

// A round that hasn't begun has asked nobody.
spec fn Opening.asked_in(self, round: Round) -> Int {
  if @round == round { @offers.count((_, offer) => counts_in(offer, round)) } else { 0 }
}

spec fn Opening.is_over(self, round: Round, ladder: Ladder, now: Moment) -> Bool {
  start = @posting.shift.start
  ladder.stage(start - round.began) != ladder.stage(start - now)
    or (@asked_in(round) > 0 and every _, offer in @offers {
      if counts_in(offer, round) { offer.answer is not :awaited }
    })
}

// Whatever has happened to an opening between two times, short of a move, the later round has room
// for as many as the earlier one had, counting those it has asked, unless there are no longer that
// many staff. One that has been moved is filled, and has no more rounds.
pub proof fn room_never_shrinks(
  ladder: Ladder,
  earlier: Opening,
  then: Moment,
  staff_then: Size,
  later: Opening,
  now: Moment,
  staff_now: Size,
) {
  require then <= now and follows(earlier, later) and later.posting == earlier.posting

  claim if earlier.next_round(ladder, staff_then, then) returns (_, room_then)
      and later.next_round(ladder, staff_now, now) returns (round, room) {
    later.asked_in(round) + room >= min(room_then, staff_now)
  }
}

// Someone who let an offer expire is asked again, but only once at each stage. Someone who was
// passed over is willing, so they don't wait for a stage.
pub fn Opening.may_ask(self, name: Str, ladder: Ladder, now: Moment) -> Bool {
  claim if not @offers.has(name) { result }
  claim if @offers.get(name)?.answer == :no { not result }
  claim if @offers.get(name) is some(last) and last.answer is :passed_over {
    result or last.delivery is :queued or (last.delivery is :failed(retry_at) and now < retry_at)
  }

  offer = @offers.get(name) else return true
  if offer.answer is :yes(_) | :no { return false }
  match offer.delivery {
    :queued => false
    :sent if offer.answer is :passed_over => true
    :sent => offer.answer is not :awaited and not @is_same_stage(ladder, offer.made_at, now)
    :failed(retry_at) => now >= retry_at
    :dropped => true
  }
}

// Returns when this person was last tried in a round, if that send failed. An offer that's dropped
// isn't a try.
pub fn Opening.failed_try(self, name: Str, round: Int) -> Moment? {
  claim if @offers.get(name) is some(last) and last.round == round and last.delivery is not :sent {
    last.delivery is not :failed(_) or result == last.made_at
  } else {
    result is none
  }

  offer = try @offers.get(name)
  if offer.round != round { return none }
  match offer.delivery {
    :failed(_) => offer.made_at
    :queued | :dropped => offer.retry_of
    :sent => none
  }
}

pub fn Opening.enter_round(edit self, round: Round) {
  if @round == round { return }
  @round = round
  @note(:round_began(round.number, round.size), round.began)
}

pub fn Opening.skip(edit self, name: Str, obstacle: Obstacle, now: Moment) {
  if @last_skips.get(name) == obstacle { return }
  @last_skips[name] = obstacle
  @note(:skipped(name, obstacle), now)
}

pub fn Opening.offer(
  edit self,
  name: Str,
  contact: Str,
  round: Int,
  place: Int,
  expires: Moment,
  now: Moment,
) {
  require @status is :open

  failures = @offers.get(name)?.failures else 0
  retry_of = @failed_try(name, round)
  @offers[name] = Offer { contact, round, place, made_at: now, expires, failures, retry_of }
  @last_skips.swap_remove(name)
}

pub fn Opening.record_delivery(edit self, name: Str, outcome: SendOutcome, now: Moment) {
  edit offer = @offers.get(name) else panic("an offer is made before it's sent")
  match outcome {
    :sent(_) => {
      offer.delivery = :sent
      offer.failures = 0
      @note(:asked(name, offer.expires), now)
    }
    :failed(reason) => {
      offer.failures += 1
      offer.delivery = :failed(now + outbox.retry_delay(offer.failures))
      if offer.failures == 1 { @note(:not_asked(name, reason), now) }
    }
    :dropped => offer.delivery = :dropped
  }
}

pub fn Opening.record_notice(edit self, notice: Message, outcome: SendOutcome, now: Moment) {
  // Only a confirmation or a change that got through alters what the taker is taken to know.
  claim @award?.taker == (old @award)?.taker and @award?.offered == (old @award)?.offered
  claim if old @award is some(was) {
    @award?.last_sent
      == if outcome is :sent(shift) and notice.kind is :chosen | :moved {
        shift
      } else {
        was.last_sent
      }
  }

  match outcome {
    :sent(shift) => {
      if notice.kind is :chosen | :moved and edit @award is some(award) { award.last_sent = shift }
      @note(:told(notice.name, notice.kind), now)
    }
    :failed(reason) => if notice.failures == 0 {
      @note(:not_told(notice.name, notice.kind, reason), now)
    }
    :dropped => {}
  }
}

// The times that a message or a refusal names for an opening.
pub data NamedTimes {
  shift: Span,
  moved_from: Span? = none,  // what a canceled cover's taker may still be counting on
}

pub fn NamedTimes.spans(self) -> List<Span> {
  if @moved_from is some(earlier) { [@shift, earlier] } else { [@shift] }
}

// Only the taker hears of a move, so everyone else goes by the times that were offered.
pub fn Opening.times_for(self, name: Str) -> NamedTimes {
  // A cancellation always names the times that its reader was last sent.
  claim if @status is :canceled and @award is some(award) {
    result.spans().has(if award.taker == name { award.last_sent } else { award.offered })
  }

  shift = @posting.shift
  award = @award else return NamedTimes { shift }
  if award.taker != name { return NamedTimes { shift: award.offered } }

  is_behind = @status is :canceled and award.last_sent != shift
  NamedTimes { shift, moved_from: if is_behind { award.last_sent } else { none } }
}

// Whether a message is still true and worth sending.
pub fn Opening.is_wanted(self, kind: Kind, name: Str, now: Moment) -> Bool {
  claim if kind is :moved {
    result == (@status == :filled(name) and now < @posting.shift.end)
  }

  offer = @offers[name]
  is_chosen = @status is :filled(chosen) and chosen == name
  knows_of_it = offer.delivery is :sent or offer.answer is :yes(_) | :passed_over
  @times_for(name).spans().any(shift => now < shift.end) and match kind {
    :offer => @status is :open and offer.answer is :awaited and now < offer.expires
    :chosen | :moved => is_chosen
    :not_chosen if @status is :open => offer.answer is :passed_over
    :not_chosen => knows_of_it and not is_chosen
    :canceled => knows_of_it
  }
}

// Those who may think that the shift could still be theirs.
pub fn Opening.hopefuls(self) -> List<Text> {
  match @status {
    :open => @offers.keys().filter(name => @offers[name].answer is :awaited | :yes(_))
    :filled(name) => [name]
    :unfilled | :canceled => []
  }
}

// Ends the offers whose time is up.
pub fn Opening.expire(edit self, now: Moment) {
  claim every name, offer in old @offers {
    if offer.answer is not :awaited or now < offer.expires { @offers.get(name) == offer }
  }

  claim if @status is :open {
    every _, offer in @offers { offer.answer is not :awaited or now < offer.expires }
  }

  if @status is not :open { return }
  for name in @offers.keys() {
    edit offer = @offers[name]
    if offer.answer is not :awaited or now < offer.expires { continue }
    offer.answer = :expired
    if offer.delivery is :sent { @note(:expired(name), now) }
  }
}

pub fn Opening.give_up(edit self, now: Moment) {
  require @status is :open

  @status = :unfilled
  @note(:left_unfilled, now)
}

pub fn Opening.cancel(edit self, now: Moment) {
  require @status is not :canceled

  shift = @posting.shift
  @worked = if @status is :filled(name) and now > shift.start {
    WorkedPart { name, hours: Span { start: shift.start, end: min(now, shift.end) } }
  } else {
    none
  }

  @status = :canceled
  @note(:canceled, now)
}

pub fn Opening.move(edit self, shift: Span, now: Moment) {
  require @status is :filled(_)

  @note(:moved(@posting.shift), now)
  if @posting.rota_of is not none { @posting.rota_times = @posting.rota_shift() }
  @posting.shift = shift
}

// Returns the hours of this opening that count toward this person's rest rules.
pub fn Opening.hours_of(self, name: Str) -> Span? {
  claim every hours: Span { (result == hours) == @counts_as_work(name, hours) }

  match @status {
    :filled(chosen) if chosen == name => @posting.shift
    :canceled if @worked is some(part) and part.name == name => part.hours
    else => none
  }
}

// Returns why this person can't answer now. An offer whose send failed can still be answered, since
// a command that timed out may have got it through.
pub fn Opening.refusal(self, name: Str, now: Moment) -> Refusal? {
  offer = @offers.get(name) else return :not_offered
  match @status {
    :filled(chosen) => if chosen == name { :already_chosen } else { :taken }
    :unfilled => :shift_began
    :canceled => :canceled
    :open if offer.answer is :yes(_) => none  // It came in time, and is waiting to be settled.
    :open if offer.answer is :expired or now >= offer.expires => :offer_expired
    :open => none
  }
}

// `obstacle` is what stops this person from working the shift, as things stand now.
pub fn Opening.accept(edit self, name: Str, obstacle: Obstacle?, now: Moment) {
  claim succeeds == ((old self).refusal(name, now) is none and obstacle is none)
  claim if succeeds { @has_yes_from(name) }
  claim every who, offer in @offers {
    if offer.answer is :yes(at) and (old @offers).get(who)?.answer != offer.answer {
      who == name and at == now
    }
  }

  if @refusal(name, now) is some(refusal) {
    // The manager may want to phone someone who was willing but late.
    event: Event = :yes_refused(name, refusal)
    is_news = refusal is not :already_chosen and not @history.any(entry => entry.event == event)
    if is_news and @offers.has(name) { @note(event, now) }
    fail refusal
  }

  if @offers[name].answer is not :yes(_) {
    @offers[name].answer = :yes(now)
    @note(:said_yes(name), now)
  }

  if obstacle is some(found) {
    @pass_over(name, found, now)
    fail found
  }
}

pub fn Opening.decline(edit self, name: Str, now: Moment) {
  if @refusal(name, now) is some(refusal) { fail refusal }
  if @offers[name].answer is :no { return }
  @offers[name].answer = :no
  @note(:said_no(name), now)
}

// Those who have said yes, in the order that they had in the rotation.
pub fn Opening.volunteers(self) -> List<Text> {
  claim result.is_empty() == every _, offer in @offers { offer.answer is not :yes(_) }
  claim if result.first() is some(first) { @is_best_yes(first) }

  @offers.keys()
    .filter(name => @offers[name].answer is :yes(_))
    .sorted_by(name => @offers[name].place)
}

// Returns when the volunteers stop waiting for anyone ahead of them, or none if there aren't any.
// That's early enough for the decision to come before the shift.
pub fn Opening.settles_at(self, tie_window: Duration) -> Moment? {
  times = @offers.values().filter_map(offer => if offer.answer is :yes(at) { at } else { none })
  min((try times.min()) + tie_window, @posting.shift.start - tie_window)
}

pub spec fn Opening.has_yes_from(self, name: Str) -> Bool {
  @offers.get(name) is some(offer) and offer.answer is :yes(_)
}

// Nobody who was earlier in the rotation has a yes that stands.
pub spec fn Opening.is_best_yes(self, name: Str) -> Bool {
  @has_yes_from(name) and every _, other in @offers {
    if other.answer is :yes(_) { @offers[name].place <= other.place }
  }
}

// This person's yes has nothing to wait for: the tie window has closed, or would reach the shift,
// or nobody who was earlier in the rotation has yet to answer, whatever became of their send.
pub spec fn Opening.is_yes_due(self, name: Str, tie_window: Duration, now: Moment) -> Bool {
  if @status is not :open or now >= @posting.shift.start or not @has_yes_from(name) { return false }
  (any _, other in @offers { other.answer is :yes(at) and now >= at + tie_window })
    or now >= @posting.shift.start - tie_window
    or every _, other in @offers {
      if other.answer is :awaited { @offers[name].place <= other.place }
    }
}

// Returns the volunteer who should get the shift, once nobody can still come ahead of them.
pub fn Opening.winner(self, tie_window: Duration, now: Moment) -> Text? {
  claim match result {
    some(name) => @is_best_yes(name) and @is_yes_due(name, tie_window, now)
    none => every name, _ in @offers { not @is_yes_due(name, tie_window, now) }
  }

  if @status is not :open or now >= @posting.shift.start { return none }
  volunteers = @volunteers()
  best = try volunteers.first()

  // A send that failed may have got through, so that person is waited for too.
  has_rival = @offers.any((_, it) => it.answer is :awaited and it.place < @offers[best].place)
  if has_rival and now < (try @settles_at(tie_window)) { none } else { best }
}

pub fn Opening.pass_over(edit self, name: Str, obstacle: Obstacle, now: Moment) {
  require @status is :open

  @offers[name].answer = :passed_over
  @last_skips[name] = obstacle
  @note(:passed_over(name, obstacle), now)
}

pub fn Opening.fill(edit self, name: Str, now: Moment) {
  require @status is :open and @offers.get(name)?.answer is some(:yes(_))
  claim every who: Text { @times_for(who).shift == @posting.shift }
  claim @award?.last_sent == @posting.shift

  @status = :filled(name)
  @award = Award { taker: name, offered: @posting.shift, last_sent: @posting.shift }
  @note(:chosen(name, @volunteers().filter(other => other != name)), now)
}
