// Takes one step of a drawn day, and checks the rules in NOTES.md against the models.
import zone { Zone }
import ../bench { Bench }
import ../board { Board }
import ../helpers { hour }
import ../history { Refusal }
import ../letters
import ../outbox { Message }
import ../reminders
import ../reports
import ../schedule { next_deadline }
import ../spans { Span }
import ../times
import ./ledger { Ledger }
import ./model
import ./sick_model
import ./steps { Reply, Run, Step }

fn check_new_cover(before: Bench, after: Bench, id: Int, name: Str) {
  opening = after.board.openings[id]
  shift = opening.posting.shift
  offer = opening.offers[name]
  expect before.status(id) is :open and after.now < shift.start
  expect offer.answer is :yes(at) and at < offer.expires
  expect model.can_work(after.board, name, id)
  expect after.board.outbox.messages.any(
    it => it.kind is :chosen and it.opening == id and it.name == name
  )
}

// The winner has waited as long as they had to, and no yes from ahead of them was overlooked.
fn check_winner(before: Bench, after: Bench, id: Int, name: Str) {
  opening = before.board.openings[id]
  expect not model.has_to_wait(opening, name, before.board.ward.tie_window, before.now)
  for other, offer in opening.offers {
    if other != name and offer.answer is :yes(_) and model.can_work(after.board, other, id) {
      expect opening.offers[name].place < offer.place
    }
  }
}

// A yes from someone who can work the shift only leaves it open while a tie is still possible.
fn check_still_open(before: Bench, after: Bench, id: Int) {
  opening = after.board.openings[id]
  for name, offer in before.board.openings[id].offers {
    if offer.answer is :yes(_) and model.can_work(after.board, name, id) {
      expect opening.offers[name] == offer
      expect model.has_to_wait(opening, name, after.board.ward.tie_window, after.now)
    }
  }
}

// A reply that comes in time is taken, and a yes only if that person can work the shift.
fn check_reply(before: Bench, after: Bench, reply: Reply) {
  opening = before.board.openings[reply.id]
  if not model.is_in_time(opening, reply.name, before.now) { return }

  earlier = opening.offers[reply.name].answer
  answer = after.board.openings[reply.id].offers[reply.name].answer
  if not reply.is_yes {
    expect answer is :no
  } else if model.can_work(before.board, reply.name, reply.id) {
    expect answer == if earlier is :yes(_) { earlier } else { :yes(before.now) }
    check_gets_filled(after, reply)
  } else {
    expect answer is :passed_over
  }
}

// If nothing else happens, and the daemon wakes only at its deadlines, the opening is filled within
// the tie window. The one way out is that the person is first given a shift that rules this one
// out.
fn check_gets_filled(take bench: Bench, yes: Reply) {
  latest = bench.now + bench.board.ward.tie_window
  bench.wait(0s)
  while next_deadline(bench.board, bench.now) is some(deadline) and deadline <= latest {
    bench.wait(deadline - bench.now)
  }

  expect bench.status(yes.id) is :filled(_) or not model.can_work(bench.board, yes.name, yes.id)
}

// The round had room for this person, and whoever was ahead of them either can't be asked or is
// being sent another offer.
fn check_new_offer(before: Bench, after: Bench, ledger: Ledger, id: Int, name: Str) {
  Bench { board, now } = after
  places = board.rotation.places
  expect model.can_work(board, name, id)
  expect model.is_due_an_offer(before.board, name, id, now)
  expect board.openings[id].offers[name].place == places[name]
  if model.round_limit(board, id, now) is some(limit) {
    expect model.asked_in_round(board, id, now) <= limit
  }

  for other in model.left_to_ask(after, ledger, id) {
    expect model.goes_before(after, ledger, id, name, other) or model.is_being_offered(board, other)
  }
}

// The manager can see why each person who is ahead of this one, and due an offer, wasn't asked.
fn check_skips(bench: Bench, ledger: Ledger, id: Int, asked: Str) {
  Bench { board, now } = bench
  opening = board.openings[id]
  for name, _ in board.ward.staff {
    if model.goes_before(bench, ledger, id, name, asked)
        and model.is_due_an_offer(board, name, id, now)
        and not model.can_work(board, name, id) {
      expect model.last_reason(opening, name) == board.obstacle(name, opening.posting)
    }
  }
}

// Someone is only left unasked if the round is full, counting the room that's kept for those ahead
// of them. So in the last stage, nobody is.
fn check_round_is_full(bench: Bench, ledger: Ledger, id: Int) {
  Bench { board, now } = bench
  if board.openings[id].offers.any((_, offer) => offer.answer is :yes(_)) { return }
  for ahead, name in model.left_to_ask(bench, ledger, id) {
    if model.is_being_offered(board, name) { continue }
    expect model.round_limit(board, id, now) is some(limit)
      and model.asked_in_round(board, id, now) + ahead >= limit
  }
}

// Nobody is let through who can't work a shift, and nobody is turned away who can.
fn check_eligibility(board: Board, id: Int) {
  for who in steps.Who.all {
    obstacle = board.obstacle(who.name, board.openings[id].posting)
    expect (obstacle is none) == model.can_work(board, who.name, id)
  }

  // No round or tie waits for someone who is off sick.
  for name, offer in board.openings[id].offers {
    expect offer.answer is not :awaited | :yes(_) or not model.is_off_sick(board, name, id)
  }
}

fn check_advance(before: Bench, after: Bench, ledger: Ledger) {
  expect after.queue() == before.queue()
  for id, opening in after.board.openings {
    if opening.status is :open {
      check_eligibility(after.board, id)
      check_still_open(before, after, id)
      check_round_is_full(after, ledger, id)
    }

    if opening.status is :filled(name) and before.status(id) != opening.status {
      check_new_cover(before, after, id, name)
      check_winner(before, after, id, name)
    }
  }

  for message in after.board.outbox.messages {
    if message.kind is :offer and not before.board.outbox.messages.has(message) {
      check_new_offer(before, after, ledger, message.opening, message.name)
      check_skips(after, ledger, message.opening, message.name)
      check_cost(after, message)
    }
  }
}

// Even someone who leaves the staff keeps their place, and a newcomer is behind them all.
fn check_places_kept(before: Board, after: Board) {
  for name, place in before.rotation.places {
    expect after.rotation.places[name] == place
    for other, _ in after.ward.staff {
      expect before.rotation.places.has(other) or after.rotation.places[other] > place
    }
  }
}

// Sending a new offer would put its person behind everyone, and failing to would move nobody.
fn check_cost(bench: Bench, offer: Message) {
  var sent = copy bench.board, failed = copy bench.board
  sent.record_send(offer, :sent(sent.openings[offer.opening].posting.shift), bench.now)
  for name, place in bench.board.rotation.places {
    expect sent.rotation.places[offer.name] > place
    expect name == offer.name or sent.rotation.places[name] == place
  }

  failed.record_send(offer, :failed("no signal"), bench.now)
  check_places_kept(bench.board, failed)
}

// Any notice may be the last that someone reads, so it has to say rightly whether they're working.
fn check_notices(bench: Bench, ledger: Ledger) {
  Bench { board, now } = bench
  for message in board.outbox.messages {
    if message.kind is :offer or not board.is_wanted(message, hour(0)) { continue }
    opening = board.openings[message.opening]
    if opening.status != :filled(message.name) {
      check_bad_news(bench, ledger, message)
    } else if board.is_wanted(message, now) {
      text = letters.write(board, message, Zone.new_utc()).text
      expect text.starts_with(if message.kind is :moved { "Changed:" } else { "Confirmed:" })
      expect text.contains(in_words(opening.posting.shift))
    }
  }
}

fn in_words(shift: Span) -> Text { times.format_span(shift, Zone.new_utc()) }

fn check_bad_news(bench: Bench, ledger: Ledger, notice: Message) {
  Bench { board, now } = bench
  named = model.times_to_name(bench, ledger, notice.name, notice.opening)
  expect board.is_wanted(notice, now) == named.any(it => now < it.end)
  if not board.is_wanted(notice, now) { return }

  whole = letters.write(board, notice, Zone.new_utc()).text
  (text, moved_from) = whole.cut_text(" It was moved from ")
  expect text.contains(", {in_words(named[0])}.")
  expect (moved_from else "") == named[1..].map(it => "{in_words(it)}.").join("")

  // A sick call's notice only reminds them of work during times that they aren't off sick for.
  away = if notice.is_sick_call { model.absences(board, notice.name) } else { Set<Span>() }
  well = named.filter(shift => not away.any(it => model.share_time(it, shift)))
  work = model.work_during(bench, ledger, notice.name, notice.opening)
    .filter(other => well.any(shift => model.share_time(other, shift)))
  if not work.is_empty() {
    expect work.any(it => text.starts_with("You are still working {in_words(it)}."))
  } else if notice.is_sick_call {
    expect text.starts_with("You are not working") and text.ends_with("You are off sick.")
  } else {
    expect text.starts_with("You are not working") or text.starts_with("Canceled:")
  }
}

// Anyone who was offered an opening can still reply, and the refusal reminds them in the same way.
pub fn check_reminders(bench: Bench, ledger: Ledger) {
  for id, opening in bench.board.openings {
    for name, _ in opening.offers {
      if opening.status is :open or opening.status == :filled(name) { continue }
      work = model.work_during(bench, ledger, name, id)
      refusal: Refusal = if opening.status is :canceled { :canceled } else { :taken }
      kept = reminders.for_refusal(bench.board, name, id, refusal)
      expect if kept is some(shift) { work.has(shift) } else { work.is_empty() }
    }
  }
}

// A move is done just when it may be, and changes nothing but the times, the history and the
// outbox.
fn check_move(before: Bench, after: Bench, id: Int, shift: Span) {
  Bench { board, now } = before
  was = board.openings[id].posting
  name = if before.status(id) is :filled(taker) { taker } else { "nobody" }
  if now >= min(was.shift.start, shift.start)
      or shift == was.shift
      or not model.can_work_at(board, name, id, shift) {
    expect after.board == board
    return
  }

  opening = after.board.openings[id]
  expect opening.status == :filled(name) and opening.posting.shift == shift
  expect opening.posting.role == was.role and opening.history.last()?.event == :moved(was.shift)
  expect after.board.ward == board.ward and after.board.rotation == board.rotation
  for other, earlier in board.openings {
    expect other == id or after.board.openings[other] == earlier
  }

  added = after.board.outbox.messages[board.outbox.messages.size..]
  expect added.map(it => (it.kind, it.opening, it.name)) == [(:moved, id, name)]
}

// Whoever has a cover that was moved has been told since, or is still going to be.
fn check_moves_are_told(board: Board, now: Moment) {
  for id, opening in board.openings {
    :filled(name) = opening.status else continue
    last = opening.history.last_where(it => it.event is :moved(_) | :told(_, :moved)) else continue
    if last.event is :told(_, _) or now >= opening.posting.shift.end { continue }
    expect board.outbox.messages.any(
      it => it.kind is :moved and it.opening == id and it.name == name and board.is_wanted(it, now)
    )
  }
}

// The manager is warned once of each shift that may have two people, and of no others.
fn check_doubles_are_warned_of(bench: Bench, ledger: Ledger) {
  given = reports.all_warnings(bench.board, Zone.new_utc(), bench.now)
    .map(it => "{it.name} {it.problem}")
    .filter(line => line.ends_with("may already cover"))
  due = sick_model.doubled_shifts(bench, ledger).map(((name, shift, id)) => {
    "{name} has {in_words(shift)} on the rota, which opening {id} may already cover"
  })

  expect given.sorted() == due.sorted()
}

pub fn check_step(edit run: Run, step: Step) {
  before = copy run.bench
  ledger_before = copy run.ledger
  run.take_step(step)
  ledger = run.ledger
  edit bench = run.bench
  if steps.reply_in(before, step) is some(reply) { check_reply(before, bench, reply) }
  if step is :move(at, to) {
    check_move(before, bench, steps.opening_id(before, at), to.span())
  }

  match step {
    :sick(who, absence) => sick_model.check_call(before, bench, who.name, absence.span())
    :back(who) => sick_model.check_return(before, bench, ledger_before, who.name)
    else => expect bench.board.sickness == before.board.sickness
  }

  stepped = copy bench
  bench.wait(0s)
  check_advance(stepped, bench, ledger)
  check_notices(bench, ledger)
  check_moves_are_told(bench.board, bench.now)
  check_doubles_are_warned_of(bench, ledger)

  if step is not :send_one(_, true) | :send_all { check_places_kept(before.board, bench.board) }

  for id, opening in before.board.openings {
    if opening.status is not :open {
      expect bench.status(id) == opening.status or bench.status(id) is :canceled
    }
  }

  // The daemon sleeps until the deadline, so nothing may be due any sooner.
  var idle = copy bench
  idle.wait((next_deadline(bench.board, bench.now) else hour(9999)) - 1us - bench.now)
  expect idle.board == bench.board
}
