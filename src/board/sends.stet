// Queuing notices, and recording what became of each message.
part of board

fn Board.tell(edit self, names: [Text], kind: Kind, id: Int, is_sick_call: Bool = false) {
  proved require kind is not :offer

  for name in names { @outbox.add(kind, id, name, is_sick_call) }
}

pub fn Board.is_wanted(self, message: Message, now: Moment) -> Bool {
  opening = @openings[message.opening]
  if message.kind is :offer and @obstacle(message.name, opening.posting) is not none {
    return false
  }

  opening.is_wanted(message.kind, message.name, now)
}

// A notice is tried until it's sent. A failed offer isn't, since the round moves on without it.
pub fn Board.record_send(edit self, message: Message, outcome: SendOutcome, now: Moment) {
  // Only an offer that was sent costs a place, and only that of the person it was sent to.
  claim every name, place in (old self).rotation.places {
    @rotation.places.get(name) == place
      or (message.kind is :offer and outcome is :sent(_) and name == message.name)
  }

  // And it does cost them their place: they go to the one that was reserved when it was made.
  claim if message.kind is :offer and outcome is :sent(_) {
    @rotation.places.get(message.name) == (old @rotation).reserved.get(message.name)
      and @rotation.place(message.name) > (old @rotation).place(message.name)
  }

  // However an offer's send ends, that person is free for another, and nobody else's is touched.
  claim every name: Text {
    if message.kind is :offer and name == message.name {
      not @rotation.reserved.has(name)
    } else {
      @rotation.reserved.get(name) == (old @rotation).reserved.get(name)
    }
  }

  // A notice of a move is kept until it's sent or dropped, whatever becomes of other messages.
  claim every id: Int {
    if has_news_of_move(old self, id) {
      has_news_of_move(self, id)
        or (is_news_of_move(old self, message, id) and outcome is :sent(_) | :dropped)
    }
  }

  if message.kind is :offer {
    @outbox.remove(message)
    @rotation.end_send(message.name, was_sent: outcome is :sent(_))
    @openings[message.opening].record_delivery(message.name, outcome, now)
  } else {
    if outcome is :failed(_) { @outbox.retry_later(message, now) } else { @outbox.remove(message) }
    @openings[message.opening].record_notice(message, outcome, now)
  }
}
