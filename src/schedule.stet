// What happens as time passes.
import ./board { Board, has_news_of_move, is_owed_answer }
import ./outbox { Message }

// Does everything that's due. The shift that begins soonest gets first call on people.
pub fn advance(edit board: Board, now: Moment) {
  // An eligible yes that has waited its time gets the opening filled, unless that person has just
  // been given another.
  claim every id: Int, name: Text {
    if is_owed_answer(old board, id, name, now) { is_answered(old board, board, id, name) }
  }

  ids = board.openings.keys()
    .filter(id => board.openings[id].status is :open)
    .sorted_by(id => board.openings[id].posting.shift.start)
  for done, id in ids {
    invariant keeps_closed(old board, board)
    invariant every other: Int, name: Text {
      if is_owed_answer(old board, other, name, now) {
        is_answered(old board, board, other, name)
          or (ids[done..].has(other) and is_owed_answer(board, other, name, now))
      }
    }

    decide(edit board, id, now)
  }

  // Someone who is asked again in a round counts toward it only once, so that leaves room to fill.
  for id in ids {
    while board.ask(id, now) {}
  }
}

spec fn is_answered(before: Board, after: Board, id: Int, name: Str) -> Bool {
  any other, opening in after.openings {
    before.openings.get(other)?.status == :open
      and opening.status is :filled(chosen)
      and (other == id or chosen == name)
  }
}

spec fn keeps_closed(before: Board, after: Board) -> Bool {
  (every id, _ in after.openings { before.openings.has(id) })
    and every id, opening in before.openings {
      opening.status is :open or after.openings.get(id)?.status == opening.status
    }
}

fn decide(edit board: Board, id: Int, now: Moment) {
  claim keeps_closed(old board, board)
  claim every other: Int, name: Text {
    if is_owed_answer(old board, other, name, now) {
      is_answered(old board, board, other, name)
        or (other != id and is_owed_answer(board, other, name, now))
    }
  }

  board.expire(id, now)
  loop {
    invariant keeps_closed(old board, board)
    invariant every other: Int, name: Text {
      if is_owed_answer(old board, other, name, now) {
        is_answered(old board, board, other, name) or is_owed_answer(board, other, name, now)
      }
    }

    if not board.settle(id, now) { return }
  }
}

// Advances the board, drops the messages that are out of date, and returns those that can be sent
// now. Each person gets one at a time, and `busy` are getting one now. A notice that has to be
// tried again may arrive after later ones.
pub fn dispatch(edit board: Board, busy: [Text], now: Moment) -> List<Message> {
  // The notice of a move isn't dropped while the cover stands and hasn't ended.
  claim keeps_news_of_moves(old board, board, now)

  loop {
    invariant keeps_news_of_moves(old board, board, now)

    advance(edit board, now)
    var ready = List<Message>(), taken = Set.of(busy), has_dropped = false
    for message in board.outbox.messages.filter(it => it.is_due(now)) {
      if taken.has(message.name) { continue }
      if board.is_wanted(message, now) {
        taken.add(message.name)
        ready.push(message)
      } else {
        board.record_send(message, :dropped, now)
        has_dropped = true
      }
    }

    // A dropped offer leaves room for another.
    if not has_dropped { return ready }
  }
}

spec fn keeps_news_of_moves(before: Board, after: Board, now: Moment) -> Bool {
  every id, opening in before.openings {
    if has_news_of_move(before, id) and now < opening.posting.shift.end {
      has_news_of_move(after, id) and after.openings.get(id)?.posting == opening.posting
    }
  }
}

// Returns the next time at which `advance` may have something to do, or a message falls due.
pub fn next_deadline(board: Board, now: Moment) -> Moment? {
  var times = board.outbox.messages.filter_map(message => message.retry_at)
  for _, opening in board.openings {
    if opening.status is not :open { continue }
    start = opening.posting.shift.start
    times.push(start)
    for stage in board.ward.ladder.stages { times.push(start - stage.until) }
    if opening.settles_at(board.ward.tie_window) is some(at) { times.push(at) }
    for _, offer in opening.offers {
      if offer.answer is :awaited { times.push(offer.expires) }
      if offer.delivery is :failed(retry_at) { times.push(retry_at) }
    }
  }

  times.filter(at => at > now).min()
}
