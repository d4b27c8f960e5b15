// The terms that the board's claims are stated in. None of this runs.
part of board

spec fn openings_follow(before: Board, after: Board) -> Bool {
  every id, opening in after.openings {
    match before.openings.get(id) {
      some(earlier) => openings.follows(earlier, opening)
      none => id >= before.next_id and opening.status is :open
    }
  }
}

spec fn cancels_nothing(before: Board, after: Board) -> Bool {
  every id, opening in after.openings {
    if opening.status is :canceled { before.openings.get(id)?.status == opening.status }
  }
}

spec fn moves_nothing(before: Board, after: Board) -> Bool {
  every id, opening in after.openings {
    if before.openings.get(id) is some(earlier) { opening.posting == earlier.posting }
  }
}

pub spec fn keeps_absences(before: Board, after: Board) -> Bool {
  every name, earlier in before.sickness {
    after.sickness.get(name) is some(sickness)
      and every away in earlier.absences { sickness.absences.has(away) }
  }
}

spec fn keeps_releases(before: Board, after: Board) -> Bool {
  every name: Text, shift: Span {
    if is_released(before, name, shift) { is_released(after, name, shift) }
  }
}

// A cover is new if it has just been filled, or has just been moved.
spec fn has_changed(before: Board, id: Int, opening: Opening) -> Bool {
  earlier = before.openings.get(id) else return true
  earlier.status != opening.status or earlier.posting.shift != opening.posting.shift
}

spec fn new_covers_leave_rest(before: Board, after: Board) -> Bool {
  every id, opening in after.openings {
    if opening.status is :filled(name) and has_changed(before, id, opening) {
      can_work(after, name, id)
    }
  }
}

// No absence of theirs overlaps this shift.
pub spec fn is_well_for(board: Board, name: Str, shift: Span) -> Bool {
  sickness = board.sickness.get(name) else return true
  every away in sickness.absences { away.end <= shift.start or shift.end <= away.start }
}

// They have the role and aren't away, and their rota and their other cover all leave them rest.
spec fn can_work(board: Board, name: Str, id: Int) -> Bool {
  person = board.ward.staff.get(name) else return false
  posting = board.openings.get(id)?.posting else return false
  rest = board.ward.rest.between_shifts
  person.roles.has(posting.role)
    and (every away in person.leave {
      away.end <= posting.shift.start or posting.shift.end <= away.start
    })
    and is_well_for(board, name, posting.shift)
    and (every shift in person.shifts {
      is_released(board, name, shift) or staff.leaves_rest(shift, posting.shift, rest)
    })
    and (every other_id, other in board.openings {
      if other_id != id and other.hours_of(name) is some(hours) {
        staff.leaves_rest(hours, posting.shift, rest)
      }
    })
}

spec fn new_covers_keep_weekly_limit(before: Board, after: Board) -> Bool {
  limit = after.ward.rest.weekly_limit else return true
  every id, opening in after.openings {
    if opening.status is :filled(name) and has_changed(before, id, opening) {
      spans.stays_within(all_work(after, name), opening.posting.shift, limit)
    }
  }
}

// What's left of their rota, and their cover on the board, each up to any cancellation.
spec fn all_work(board: Board, name: Str) -> [Span] {
  claim every shift: Span { result.has(shift) == has_shift(board, name, shift) }

  covered = board.openings.values().filter_map(it => it.hours_of(name))
  listed = board.ward.staff.get(name)?.shifts else []
  listed.filter(shift => not is_released(board, name, shift)) + covered
}

pub spec fn is_released(board: Board, name: Str, shift: Span) -> Bool {
  sickness = board.sickness.get(name) else return false
  sickness.released_shifts.has(shift) or sickness.released_covers.has(shift)
}

// The ward lists this shift for them, and it hasn't been released.
pub spec fn is_down_for(board: Board, name: Str, shift: Span) -> Bool {
  person = board.ward.staff.get(name) else return false
  person.shifts.has(shift) and not is_released(board, name, shift)
}

spec fn has_shift(board: Board, name: Str, shift: Span) -> Bool {
  is_down_for(board, name, shift)
    or any _, opening in board.openings { opening.counts_as_work(name, shift) }
}

// They have the role and aren't away, and this shift beside all their work breaks no rest rule.
pub spec fn is_eligible(board: Board, name: Str, posting: Posting) -> Bool {
  opaque
  fits(board, name, posting.role, posting.shift, all_work(board, name))
}

// The same goes for a cover's new times, beside all their work but that cover.
spec fn can_move(board: Board, name: Str, id: Int, shift: Span) -> Bool {
  opening = board.openings.get(id) else return false
  fits(board, name, opening.posting.role, shift, other_work(board, name, id))
}

spec fn other_work(board: Board, name: Str, id: Int) -> [Span] {
  claim every shift: Span {
    result.has(shift)
      == (is_down_for(board, name, shift) or any other, opening in board.openings {
        other != id and opening.counts_as_work(name, shift)
      })
  }

  covered = board.openings.keys()
    .filter_map(other => if other == id { none } else { board.openings.get(other)?.hours_of(name) })
  listed = board.ward.staff.get(name)?.shifts else []
  listed.filter(shift => not is_released(board, name, shift)) + covered
}

spec fn fits(board: Board, name: Str, role: Str, shift: Span, work: [Span]) -> Bool {
  person = board.ward.staff.get(name) else return false
  person.roles.has(role)
    and (every away in person.leave { away.end <= shift.start or shift.end <= away.start })
    and is_well_for(board, name, shift)
    and (every other in work {
      staff.leaves_rest(other, shift, board.ward.rest.between_shifts)
    })
    and match board.ward.rest.weekly_limit {
      some(limit) => spans.stays_within(work + [shift], shift, limit)
      none => true
    }
}

// This person is eligible, and their yes has waited as long as any yes has to.
pub spec fn is_owed_answer(board: Board, id: Int, name: Str, now: Moment) -> Bool {
  opening = board.openings.get(id) else return false
  some(:yes(at)) = opening.offers.get(name)?.answer else return false
  start = opening.posting.shift.start
  opening.status is :open
    and min(at + board.ward.tie_window, start - board.ward.tie_window) <= now < start
    and is_eligible(board, name, opening.posting)
}

spec fn new_covers_win_fairly(before: Board, after: Board) -> Bool {
  every id, opening in after.openings {
    if opening.status is :filled(name) and before.openings.get(id)?.status != opening.status {
      before.openings.get(id) is some(earlier) and earlier.is_best_yes(name)
    }
  }
}

// The ward, everyone's sickness and all of the other openings are as they were.
pub spec fn only_changes(before: Board, after: Board, id: Int) -> Bool {
  identical(after.ward, before.ward)
    and identical(after.sickness, before.sickness)
    and after.openings.has(id)
    and every other: Int {
      other == id or identical(after.openings.get(other), before.openings.get(other))
    }
}

spec fn only_changes_sickness(before: Board, after: Board, name: Str) -> Bool {
  identical(after.openings, before.openings) and every other: Text {
    other == name or identical(after.sickness.get(other), before.sickness.get(other))
  }
}

// This opening is for a rota shift of theirs, and none has been posted for that shift since.
pub spec fn is_latest_opening(board: Board, id: Int, name: Str) -> Bool {
  posting = board.openings.get(id)?.posting else return false
  posting.rota_of == name and every other, opening in board.openings {
    other <= id or not opening.posting.stands_for(name, posting.rota_shift())
  }
}

spec fn only_takes_notes(before: Board, after: Board, id: Int) -> Bool {
  earlier = before.openings.get(id) else return false
  only_changes(before, after, id)
    and identical(after.rotation, before.rotation)
    and identical(after.outbox, before.outbox)
    and identical(after.openings[id].offers, earlier.offers)
    and after.openings[id].round == earlier.round
    and after.openings[id].status == earlier.status
}

// Nobody else is asked while a yes is waiting.
spec fn is_asking(opening: Opening) -> Bool {
  opening.status is :open and every _, offer in opening.offers { offer.answer is not :yes(_) }
}

// Those whose offer failed in this round go after the rest, the one who was tried longest ago
// first. Otherwise it goes by the rotation.
spec fn goes_first(board: Board, opening: Opening, round: Round, one: Str, other: Str) -> Bool {
  match (opening.failed_try(one, round.number), opening.failed_try(other, round.number)) {
    (none, some(_)) => true
    (some(_), none) => false
    (some(mine), some(theirs)) if mine != theirs => mine < theirs
    else => board.rotation.place(one) <= board.rotation.place(other)
  }
}

spec fn whose_turn(board: Board, id: Int, now: Moment) -> [Text] {
  opening = board.openings.get(id) else return []
  (round, room) = opening.next_round(board.ward.ladder, board.ward.staff.size, now)
  if is_asking(opening) and room > 0 { board.next_in_line(opening, round, room, now) } else { [] }
}

// Just these people have been offered the opening, apart from any who were being sent another
// offer.
spec fn offers_just(before: Board, after: Board, id: Int, names: [Text], now: Moment) -> Bool {
  earlier = before.openings.get(id) else return false
  opening = after.openings.get(id) else return false
  identical(after.rotation.places, before.rotation.places)
    and (every message in before.outbox.messages { after.outbox.messages.has(message) })
    and (every message in after.outbox.messages {
      before.outbox.messages.has(message)
        or (is_offer_of(message, id)
          and names.has(message.name)
          and not before.rotation.reserved.has(message.name))
    })
    and every name: Text {
      if names.has(name) and not before.rotation.reserved.has(name) {
        has_new_offer(before, after, id, name, now)
      } else {
        opening.offers.get(name) == earlier.offers.get(name)
          and after.rotation.reserved.get(name) == before.rotation.reserved.get(name)
      }
    }
}

// The offer waits to be sent, holds their place for a tie, and will move them to the back.
spec fn has_new_offer(before: Board, after: Board, id: Int, name: Str, now: Moment) -> Bool {
  opening = after.openings.get(id) else return false
  offer = opening.offers.get(name) else return false
  start = opening.posting.shift.start
  offer.made_at == now
    and (now >= start or now < offer.expires <= start)
    and offer.delivery is :queued
    and offer.answer is :awaited
    and opening.round?.number == offer.round
    and before.rotation.places.get(name) == offer.place
    and rotation.will_go_to_back(before.rotation, after.rotation, name)
    and any message in after.outbox.messages { is_offer_of(message, id) and message.name == name }
}

spec fn is_offer_of(message: Message, id: Int) -> Bool {
  message.kind is :offer and message.opening == id
}

// This message tells whoever has the opening that it has been moved.
spec fn is_news_of_move(board: Board, message: Message, id: Int) -> Bool {
  message.kind is :moved
    and message.opening == id
    and board.openings.get(id)?.status == :filled(message.name)
}

pub spec fn has_news_of_move(board: Board, id: Int) -> Bool {
  any message in board.outbox.messages { is_news_of_move(board, message, id) }
}

spec fn queues_no_offer(before: Board, after: Board) -> Bool {
  every message in after.outbox.messages {
    message.kind is not :offer or before.outbox.messages.has(message)
  }
}

// A reply changes nobody else's offer and nobody's place for a tie, and a yes keeps its first time.
spec fn only_answers_for(before: Board, after: Board, id: Int, name: Str, now: Moment) -> Bool {
  earlier = before.openings.get(id) else return false
  only_changes(before, after, id) and every who, was in earlier.offers {
    after.openings[id].offers.get(who) is some(offer)
      and offer == openings.Offer { ..was, answer: offer.answer }
      and (offer.answer == was.answer
        or (who == name and is_fresh_answer(offer.answer, was.answer, now)))
  }
}

spec fn is_fresh_answer(answer: openings.Answer, earlier: openings.Answer, now: Moment) -> Bool {
  answer is :no | :passed_over or (answer == :yes(now) and earlier is not :yes(_))
}
