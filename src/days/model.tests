// The rules in NOTES.md, worked out plainly for the drawn days. These read the board's fields, and
// call none of the code that they judge.
import ../bench { Bench }
import ../board { Board }
import ../openings { Offer, Opening }
import ../spans { Span }
import ../staff { Obstacle }
import ./ledger { Ledger }

// Every shift in the drawn days begins where a block does, though one that's canceled may end
// inside another.
const block = 6h

fn busiest_week(work: [Span], shift: Span) -> Duration {
  var blocks = Map<Moment, Duration>()
  for span in work + [shift] {
    var start = span.start
    while start < span.end {
      blocks[start] = max(blocks.get(start) else 0s, min(block, span.end - start))
      start += block
    }
  }

  var most = 0s, from = shift.start - 168h
  while from < shift.end {
    var total = 0s
    for start, worked in blocks {
      if from <= start < from + 168h { total += worked }
    }

    most = max(most, total)
    from += block
  }

  most
}

fn was_chosen(opening: Opening, name: Str) -> Bool {
  opening.history.any(it => it.event is :chosen(who, _) and who == name)
}

// What an opening's history says that this person has worked of it, or is going to.
pub fn hours_given(opening: Opening, name: Str) -> Span? {
  if not was_chosen(opening, name) { return none }
  shift = opening.posting.shift
  canceled_at = opening.history.first_where(it => it.event is :canceled)?.at else return shift
  if canceled_at <= shift.start { return none }
  if canceled_at < shift.end { Span { start: shift.start, end: canceled_at } } else { shift }
}

pub fn share_time(one: Span, other: Span) -> Bool {
  max(one.start, other.start) < min(one.end, other.end)
}

pub fn absences(board: Board, name: Str) -> Set<Span> {
  Set.of(board.sickness.get(name)?.absences else [])
}

pub fn is_off_sick(board: Board, name: Str, id: Int) -> Bool {
  absences(board, name).any(away => share_time(away, board.openings[id].posting.shift))
}

// The shifts that the ward lists for this person, less those that are released.
pub fn rota(board: Board, name: Str) -> Set<Span> {
  listed = Set.of(board.ward.staff.get(name)?.shifts else [])
  sickness = board.sickness.get(name) else return listed
  listed.difference(sickness.released_shifts).difference(sickness.released_covers)
}

pub fn can_work(board: Board, name: Str, id: Int) -> Bool {
  can_work_at(board, name, id, board.openings[id].posting.shift)
}

// Whether this person could work an opening if it had these times.
pub fn can_work_at(board: Board, name: Str, id: Int, shift: Span) -> Bool {
  not absences(board, name).any(away => share_time(away, shift))
    and could_work_if_well(board, name, id, shift, [])
}

pub fn could_work_if_well(
  board: Board,
  name: Str,
  id: Int,
  shift: Span,
  more_work: [Span],
) -> Bool {
  person = board.ward.staff.get(name) else return false
  posting = board.openings[id].posting
  rest = board.ward.rest.between_shifts

  var work = rota(board, name).keys() + more_work
  for other_id, other in board.openings {
    if other_id != id and hours_given(other, name) is some(hours) { work.push(hours) }
  }

  person.roles.has(posting.role)
    and person.leave.all(away => away.end <= shift.start or shift.end <= away.start)
    and work.all(other => other.end + rest <= shift.start or shift.end + rest <= other.start)
    and busiest_week(work, shift) <= (board.ward.rest.weekly_limit else 168h)
}

// The times that someone has to be given when they're told that an opening isn't theirs. Whoever
// had it gets its latest, and then the last that reached them if those differ.
pub fn times_to_name(bench: Bench, ledger: Ledger, name: Text, id: Int) -> List<Span> {
  opening = bench.board.openings[id]
  latest = opening.posting.shift
  var offered = latest
  for entry in reverse opening.history {
    if entry.event is :moved(from) { offered = from }
  }

  if not was_chosen(opening, name) { return [offered] }
  known = ledger.confirmed.get((id, name)) else offered
  if known == latest { [latest] } else { [latest, known] }
}

// The shifts that this person has during those times. A rota shift is taken to be a canceled cover
// of theirs if they had begun to work it, or if it has just those times and wasn't given back.
pub fn work_during(bench: Bench, ledger: Ledger, name: Text, id: Int) -> List<Span> {
  board = bench.board
  named = times_to_name(bench, ledger, name, id)
  var work = List<Span>()
  for other in rota(board, name) {
    is_this_cover = was_chosen(board.openings[id], name)
      and named.has(other)
      and not ledger.given_back.has((name, other))
    was_begun = board.openings.any((_, it) => {
      it.status is :canceled and it.posting.shift == other and hours_given(it, name) is not none
    })

    if not is_this_cover and not was_begun { work.push(other) }
  }

  for _, other in board.openings {
    if other.status == :filled(name) { work.push(other.posting.shift) }
  }

  work.filter(other => named.any(shift => share_time(other, shift)))
}

pub fn is_in_time(opening: Opening, name: Str, now: Moment) -> Bool {
  opening.status is :open and opening.offers.get(name) is some(offer) and now < offer.expires
}

fn is_awaited(offer: Offer, now: Moment) -> Bool {
  offer.answer is :awaited and offer.delivery is :queued | :sent and now < offer.expires
}

// Whether this person's yes still has to wait for someone who is earlier in the rotation.
pub fn has_to_wait(opening: Opening, name: Str, tie_window: Duration, now: Moment) -> Bool {
  var has_rival = false
  for other, offer in opening.offers {
    if offer.answer is :yes(at) and now - at >= tie_window { return false }
    may_yet_answer = offer.answer is :awaited and is_in_time(opening, other, now)
    if offer.place < opening.offers[name].place and may_yet_answer { has_rival = true }
  }

  has_rival and opening.posting.shift.start - now > tie_window
}

// How many of the ward's stages are over. Once they all are, it's time to ask everyone.
fn stages_over(board: Board, id: Int, at: Moment) -> Int {
  start = board.openings[id].posting.shift.start
  board.ward.ladder.stages.count(stage => at >= start - stage.until)
}

// Returns none when there's no limit.
pub fn round_limit(board: Board, id: Int, now: Moment) -> Int? {
  board.ward.ladder.stages.get(stages_over(board, id, now))?.ask
}

// How many people have been asked in the round that's going on, if one is.
pub fn asked_in_round(board: Board, id: Int, now: Moment) -> Int {
  opening = board.openings[id]
  round = opening.round else return 0
  offers = opening.offers.values()
    .filter(offer => offer.round == round.number and offer.delivery is :queued | :sent)
  is_going_on = stages_over(board, id, round.began) == stages_over(board, id, now)
    and offers.any(offer => is_awaited(offer, now))
  if is_going_on { offers.size } else { 0 }
}

// Whether this person's last offer for the opening, if any, leaves them free to get another. A yes
// is no bar, since it may be passed over, and until then nobody is asked.
pub fn is_due_an_offer(board: Board, name: Str, id: Int, now: Moment) -> Bool {
  offer = board.openings[id].offers.get(name) else return true
  if offer.answer is :no or is_awaited(offer, now) { return false }
  match offer.delivery {
    :queued => false
    :sent if offer.answer is :passed_over => true
    :sent => stages_over(board, id, offer.made_at) < stages_over(board, id, now)
    :failed(retry_at) => retry_at <= now
    :dropped => true
  }
}

// When this person was last tried, if that failed and its round isn't over.
fn failed_at(bench: Bench, ledger: Ledger, name: Text, id: Int) -> Moment? {
  Bench { board, now } = bench
  tried = try ledger.last_tries.get((id, name))
  round = try board.openings[id].round
  asked = board.openings[id].offers.values()
    .filter(offer => offer.round == round.number and offer.delivery is :queued | :sent)
  is_over = stages_over(board, id, round.began) != stages_over(board, id, now)
    or (asked.size > 0 and not asked.any(offer => is_awaited(offer, now)))
  if is_over or tried.round != round.number or tried.delivery is :sent { return none }
  tried.made_at
}

pub fn goes_before(bench: Bench, ledger: Ledger, id: Int, one: Text, other: Text) -> Bool {
  match (failed_at(bench, ledger, one, id), failed_at(bench, ledger, other, id)) {
    (none, some(_)) => true
    (some(_), none) => false
    (some(first), some(second)) if first != second => first < second
    else => bench.board.rotation.places[one] < bench.board.rotation.places[other]
  }
}

// Those who could be asked now, in the order of their turns.
pub fn left_to_ask(bench: Bench, ledger: Ledger, id: Int) -> List<Text> {
  board = bench.board
  var names = board.ward.staff.keys()
    .filter(name => is_due_an_offer(board, name, id, bench.now) and can_work(board, name, id))
  names.sort_with((one, other) => goes_before(bench, ledger, id, one, other))
  names
}

pub fn is_being_offered(board: Board, name: Str) -> Bool {
  board.outbox.messages.any(message => message.kind is :offer and message.name == name)
}

// What the history last gave as the reason for skipping this person, or passing them over.
pub fn last_reason(opening: Opening, name: Str) -> Obstacle? {
  for entry in reverse opening.history {
    if entry.event is :skipped(who, reason) | :passed_over(who, reason) and who == name {
      return reason
    }
  }

  none
}
