// Moving a cover.
part of board

pub type MoveRefusal = not_filled | has_begun | start_has_come | ineligible(name: Text, Obstacle)

// Gives a cover new times. That gives its taker a shift, so they have to be eligible for it.
pub fn Board.move(edit self, id: Int, shift: Span, now: Moment) {
  spec before = (old @openings)[id]
  claim succeeds
    == (before.status is :filled(taker)
      and now < before.posting.shift.start
      and now < shift.start
      and (shift == before.posting.shift or can_move(old self, taker, id, shift)))
  claim if fails or shift == before.posting.shift { identical(self, old self) }
  claim if succeeds { @openings[id].posting.shift == shift }

  // A move never changes who has the cover, or anyone's place.
  claim only_changes(old self, self, id) and @openings[id].status == before.status
  claim identical(@rotation, old @rotation)

  // Its taker gets a new notice, and nobody else gets anything.
  spec queued = (old @outbox).messages
  claim if succeeds and shift != before.posting.shift {
    @outbox.messages.size == queued.size + 1
      and is_news_of_move(self, @outbox.messages[queued.size], id)
  }

  opening = @openings[id]
  :filled(name) = opening.status else fail MoveRefusal.not_filled
  if opening.posting.shift.start <= now { fail MoveRefusal.has_begun }
  if shift.start <= now { fail MoveRefusal.start_has_come }
  if shift == opening.posting.shift { return }
  if @obstacle_to_move(name, id, shift) is some(obstacle) {
    fail MoveRefusal.ineligible(name, obstacle)
  }

  // An earlier move's notice can't stand in for this one, since it may be on its way already.
  @outbox.add(:moved, id, name)
  spec taker = name
  @openings[id].move(shift, now)
  proof moved_cover_is_safe(old self, self, id, taker)
}

// This message tells whoever has the opening that it has been moved.
spec fn is_news_of_move(board: Board, message: Message, id: Int) -> Bool {
  message.kind is :moved
    and message.opening == id
    and board.openings.get(id)?.status == :filled(message.name)
}

pub spec fn has_news_of_move(board: Board, id: Int) -> Bool {
  any message in board.outbox.messages { is_news_of_move(board, message, id) }
}
