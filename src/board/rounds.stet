// Whose turn it is to be offered an opening, and making those offers.
part of board

// Picks as many people as this opening's round has room for, and returns whether it made an offer.
pub fn Board.ask(edit self, id: Int, now: Moment) -> Bool {
  claim only_changes(old self, self, id) and @openings[id].status == (old @openings)[id].status

  // Each person whose turn it is gets an offer, and nobody else does.
  spec turns = whose_turn(old self, id, now)
  claim offers_just(old self, self, id, turns, now)

  // After the last stage, that's everyone who can be asked.
  spec before = (old @openings)[id]
  claim if is_asking(before) and @ward.ladder.stage(before.posting.shift.start - now) is none {
    every name, _ in @ward.staff {
      if (old self).can_ask(before, name, now) { turns.has(name) }
    }
  }

  // The offers count toward the round that had room for them.
  spec next = before.next_round(old @ward.ladder, old @ward.staff.size, now).0
  claim @openings[id].round == if turns.is_empty() { before.round } else { next }

  opening = @openings[id]
  if opening.status is not :open or not opening.volunteers().is_empty() { return false }
  (round, room) = opening.next_round(@ward.ladder, @ward.staff.size, now)
  if room == 0 { return false }

  picked = @next_in_line(opening, round, room, now)
  if not picked.is_empty() { @openings[id].enter_round(round) }
  @note_skips(id, round, picked.get(room - 1), now)
  queued = @outbox.messages.size

  // If someone is being sent another offer, their room is kept until that ends. Only then is it
  // known whether it's still their turn.
  for done, name in picked {
    invariant only_changes(old self, self, id) and @openings[id].status is :open
    invariant @openings[id].round == if picked.is_empty() { before.round } else { round }
    invariant offers_just(old self, self, id, picked[..done], now)

    if not @rotation.is_sending(name) { @offer(id, name, round.number, now) }
  }

  @outbox.messages.size > queued
}

fn Board.can_ask(self, opening: Opening, name: Str, now: Moment) -> Bool {
  claim result
    == (opening.may_ask(name, @ward.ladder, now) and is_eligible(self, name, opening.posting))

  opening.may_ask(name, @ward.ladder, now) and @obstacle(name, opening.posting) is none
}

// A round asks from the lowest turn up. Those whose offer failed in it go last, and take turns
// among themselves, so that phones that hang can't keep its room.
fn Board.turn(self, opening: Opening, round: Round, name: Str) -> (Bool, Moment, Int) {
  failed_try = opening.failed_try(name, round.number)
  (failed_try is not none, failed_try else round.began, @rotation.place(name))
}

// Returns whose turn it is to be offered this opening.
fn Board.next_in_line(self, opening: Opening, round: Round, room: Size, now: Moment) -> List<Text> {
  claim result.size <= room and result.all_distinct(name => name)
  claim every name in result { @can_ask(opening, name, now) }
  claim every name in result { is_well_for(self, name, opening.posting.shift) }

  // Someone who can be asked is only left out if the round is full of people who are ahead of them.
  claim every other, _ in @ward.staff {
    if @can_ask(opening, other, now) and not result.has(other) {
      result.size == room and every name in result { goes_first(self, opening, round, name, other) }
    }
  }

  // Nobody is picked for another try in a round while someone is left waiting for a first.
  claim every name in result {
    if opening.offers.get(name) is some(last)
        and last.round == round.number
        and last.delivery is :failed(_) {
      every other, _ in @ward.staff {
        if @can_ask(opening, other, now) and opening.offers.get(other)?.round != round.number {
          result.has(other)
        }
      }
    }
  }

  claim if room >= @ward.staff.size {
    every name, _ in @ward.staff { result.has(name) == @can_ask(opening, name, now) }
  }

  var line = @ward.staff.keys()
    .filter(name => @can_ask(opening, name, now))
    .sorted_by(name => @turn(opening, round, name))
  line.truncate(room)
  line
}

// Only those whose turn it would have been count as skipped. `last` took the last of the round's
// room, if anyone did.
fn Board.note_skips(edit self, id: Int, round: Round, last: Text?, now: Moment) {
  proved require @openings.has(id)
  claim only_takes_notes(old self, self, id)

  opening = @openings[id]
  var names = @ward.staff.keys().filter(name => opening.may_ask(name, @ward.ladder, now))
  if last is some(picked) {
    reach = @turn(opening, round, picked)
    names.retain(name => @turn(opening, round, name) < reach)
  }

  for name in @rotation.in_order(names) {
    invariant only_takes_notes(old self, self, id)

    if @obstacle(name, @openings[id].posting) is some(obstacle) {
      @openings[id].skip(name, obstacle, now)
    }
  }
}

fn Board.offer(edit self, id: Int, name: Text, round: Int, now: Moment) {
  proved require not @rotation.is_sending(name)
  proved require @openings.get(id)?.round?.number == round
  claim only_changes(old self, self, id) and @openings[id].round == (old @openings)[id].round
  claim offers_just(old self, self, id, [name], now)

  expires = @ward.ladder.expiry(now, @openings[id].posting.shift.start)
  @openings[id].offer(name, @ward.staff[name].contact, round, @rotation.place(name), expires, now)
  @rotation.begin_send(name)
  @outbox.add(:offer, id, name)
}

spec fn whose_turn(board: Board, id: Int, now: Moment) -> [Text] {
  opening = board.openings.get(id) else return []
  (round, room) = opening.next_round(board.ward.ladder, board.ward.staff.size, now)
  if is_asking(opening) and room > 0 { board.next_in_line(opening, round, room, now) } else { [] }
}

// Nobody else is asked while a yes is waiting.
spec fn is_asking(opening: Opening) -> Bool {
  opening.status is :open and every _, offer in opening.offers { offer.answer is not :yes(_) }
}

// Those whose offer failed in this round go after the rest, the one who was tried longest ago
// first. Otherwise it goes by the rotation.
spec fn goes_first(board: Board, opening: Opening, round: Round, one: Str, other: Str) -> Bool {
  match (opening.failed_try(one, round.number), opening.failed_try(other, round.number)) {
    (none, some(_)) => true
    (some(_), none) => false
    (some(mine), some(theirs)) if mine != theirs => mine < theirs
    else => board.rotation.place(one) <= board.rotation.place(other)
  }
}

// Just these people have been offered the opening, apart from any who were being sent another
// offer.
spec fn offers_just(before: Board, after: Board, id: Int, names: [Text], now: Moment) -> Bool {
  earlier = before.openings.get(id) else return false
  opening = after.openings.get(id) else return false
  identical(after.rotation.places, before.rotation.places)
    and (every message in before.outbox.messages { after.outbox.messages.has(message) })
    and (every message in after.outbox.messages {
      before.outbox.messages.has(message)
        or (is_offer_of(message, id)
          and names.has(message.name)
          and not before.rotation.reserved.has(message.name))
    })
    and every name: Text {
      if names.has(name) and not before.rotation.reserved.has(name) {
        has_new_offer(before, after, id, name, now)
      } else {
        opening.offers.get(name) == earlier.offers.get(name)
          and after.rotation.reserved.get(name) == before.rotation.reserved.get(name)
      }
    }
}

// The offer waits to be sent, holds their place for a tie, and will move them to the back.
spec fn has_new_offer(before: Board, after: Board, id: Int, name: Str, now: Moment) -> Bool {
  opening = after.openings.get(id) else return false
  offer = opening.offers.get(name) else return false
  start = opening.posting.shift.start
  offer.made_at == now
    and (now >= start or now < offer.expires <= start)
    and offer.delivery is :queued
    and offer.answer is :awaited
    and opening.round?.number == offer.round
    and before.rotation.places.get(name) == offer.place
    and rotation.will_go_to_back(before.rotation, after.rotation, name)
    and any message in after.outbox.messages { is_offer_of(message, id) and message.name == name }
}

spec fn is_offer_of(message: Message, id: Int) -> Bool {
  message.kind is :offer and message.opening == id
}

spec fn only_takes_notes(before: Board, after: Board, id: Int) -> Bool {
  earlier = before.openings.get(id) else return false
  only_changes(before, after, id)
    and identical(after.rotation, before.rotation)
    and identical(after.outbox, before.outbox)
    and identical(after.openings[id].offers, earlier.offers)
    and after.openings[id].round == earlier.round
    and after.openings[id].status == earlier.status
}
