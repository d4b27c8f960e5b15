// What the drawn days remember for themselves, so that the models needn't take it from the board.
import ../board { Board }
import ../openings { Offer }
import ../outbox { Message }
import ../spans { Span }

pub data Ledger {
  // By opening and name, each offer as its last send left it.
  last_tries: Map<(Int, Text), Offer> = Map(),
  // By opening and name, the times in the last message that said that it's theirs.
  confirmed: Map<(Int, Text), Span> = Map(),
  // The opening for each rota shift that's released.
  stand_ins: Map<(Text, Span), Int> = Map(),
  given_back: Set<(Text, Span)> = Set(),
}

// A shift that a sick call takes from someone.
pub data Release {
  shift: Span,
  cover: Int?,  // its old opening, unless it's only a rota shift
  posted_as: Int,
}

// The board has just been given the outcome of this message's send.
pub fn Ledger.note_send(edit self, board: Board, message: Message, works: Bool) {
  opening = board.openings[message.opening]
  key = (message.opening, message.name)
  if message.kind is :offer { @last_tries[key] = opening.offers[message.name] }
  if works and message.kind is :chosen | :moved { @confirmed[key] = opening.posting.shift }
}

pub fn Ledger.note_release(edit self, name: Text, release: Release) {
  if release.cover is none {
    @stand_ins[(name, release.shift)] = release.posted_as
    return
  }

  for key in @stand_ins.keys() {
    if release.cover == @stand_ins[key] { @stand_ins[key] = release.posted_as }
  }
}

pub fn Ledger.note_given_back(edit self, name: Text, shift: Span) {
  @given_back.add((name, shift))
  @stand_ins.swap_remove((name, shift))
}
