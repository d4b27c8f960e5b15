// The rules in NOTES.md, worked out plainly for the drawn days. These read the board's fields, and
// call none of the code that they judge.
import ./board { Board }
import ./openings { Offer, Opening }
import ./spans { Span }

// Every shift in the drawn days is made of whole blocks.
const block = 6h

fn busiest_week(work: [Span], shift: Span) -> Duration {
  var blocks = List<Moment>()
  for span in work + [shift] {
    for at in 0..(span.end - span.start) / block { blocks.push_unique(span.start + block * at) }
  }

  var most = 0, from = shift.start - 168h
  while from < shift.end {
    most = max(most, blocks.count(start => from <= start < from + 168h))
    from += block
  }

  block * most
}

pub fn can_work(board: Board, name: Str, id: Int) -> Bool {
  person = board.ward.staff.get(name) else return false
  posting = board.openings[id].posting
  shift = posting.shift
  rest = board.ward.rest.between_shifts

  var work = person.shifts
  for other_id, other in board.openings {
    if other_id != id and other.status == :filled(name) { work.push(other.posting.shift) }
  }

  person.roles.has(posting.role)
    and person.leave.all(away => away.end <= shift.start or shift.end <= away.start)
    and work.all(other => other.end + rest <= shift.start or shift.end + rest <= other.start)
    and busiest_week(work, shift) <= (board.ward.rest.weekly_limit else 168h)
}

pub fn is_in_time(opening: Opening, name: Str, now: Moment) -> Bool {
  opening.status is :open and opening.offers.get(name) is some(offer) and now < offer.expires
}

fn is_awaited(offer: Offer, now: Moment) -> Bool {
  offer.answer is :awaited and offer.delivery is :queued | :sent and now < offer.expires
}

// Whether this person's yes still has to wait for someone who is earlier in the rotation.
pub fn has_to_wait(opening: Opening, name: Str, tie_window: Duration, now: Moment) -> Bool {
  var has_rival = false
  for _, offer in opening.offers {
    if offer.answer is :yes(at) and now - at >= tie_window { return false }
    if offer.place < opening.offers[name].place and is_awaited(offer, now) { has_rival = true }
  }

  has_rival and opening.posting.shift.start - now > tie_window
}
