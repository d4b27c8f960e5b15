// Taking replies, choosing among the yeses, and what happens when time runs out.
part of board

pub fn Board.accept(edit self, id: Int, name: Str, now: Moment) {
  claim only_answers_for(old self, self, id, name, now)

  // An eligible yes that's given in time is taken.
  spec before = (old @openings)[id]
  claim if before.status is :open
      and before.offers.get(name) is some(offer)
      and offer.answer is not :expired
      and now < offer.expires
      and is_eligible(old self, name, before.posting) {
    succeeds and @openings[id].has_yes_from(name) and @openings[id].status is :open
  }

  obstacle = @obstacle(name, @openings[id].posting)
  @openings[id].accept(name, obstacle, now)
}

pub fn Board.decline(edit self, id: Int, name: Str, now: Moment) {
  claim only_answers_for(old self, self, id, name, now)
  claim if succeeds { @openings[id].offers.get(name)?.answer == :no }

  @openings[id].decline(name, now)
}

// Decides about the best volunteer, and returns false if there's nothing to decide yet. They were
// eligible when they said yes, but may have been given another shift since.
pub fn Board.settle(edit self, id: Int, now: Moment) -> Bool {
  spec before = (old @openings)[id]
  claim result == any name, _ in before.offers { before.is_yes_due(name, @ward.tie_window, now) }
  claim if not result { identical(self, old self) }
  claim only_changes(old self, self, id)

  // An eligible yes stands until its opening is filled, or that person is given another shift.
  claim every other, opening in old @openings {
    every who, _ in opening.offers {
      if is_owed_answer(old self, other, who, now) {
        is_owed_answer(self, other, who, now)
          or (before.status is :open
            and @openings[id].status is :filled(chosen)
            and (other == id or chosen == who))
      }
    }
  }

  name = @openings[id].winner(@ward.tie_window, now) else return false
  match @obstacle(name, @openings[id].posting) {
    some(obstacle) => {
      @outbox.add(:not_chosen, id, name)
      @openings[id].pass_over(name, obstacle, now)
    }
    none => {
      @outbox.add(:chosen, id, name)
      @tell(@openings[id].hopefuls().filter(other => other != name), :not_chosen, id)
      @openings[id].fill(name, now)
      proof eligible_cover_is_safe(old self, self, id, name)
    }
  }

  proof stay_eligible(old self, self, id)
  true
}

pub fn Board.expire(edit self, id: Int, now: Moment) {
  claim only_changes(old self, self, id)

  // A yes outlasts its offer.
  claim every other, opening in old @openings {
    every who, _ in opening.offers {
      if is_owed_answer(old self, other, who, now) { is_owed_answer(self, other, who, now) }
    }
  }

  @openings[id].expire(now)
  if @openings[id].status is :open and now >= @openings[id].posting.shift.start {
    // A yes is only left unsettled if the daemon wasn't running.
    @tell(@openings[id].volunteers(), :not_chosen, id)
    @openings[id].give_up(now)
  }

  proof stay_eligible(old self, self, id)
}

// A reply changes nobody else's offer and nobody's place for a tie, and a yes keeps its first time.
spec fn only_answers_for(before: Board, after: Board, id: Int, name: Str, now: Moment) -> Bool {
  earlier = before.openings.get(id) else return false
  only_changes(before, after, id) and every who, was in earlier.offers {
    after.openings[id].offers.get(who) is some(offer)
      and offer == openings.Offer { ..was, answer: offer.answer }
      and (offer.answer == was.answer
        or (who == name and is_fresh_answer(offer.answer, was.answer, now)))
  }
}

spec fn is_fresh_answer(answer: openings.Answer, earlier: openings.Answer, now: Moment) -> Bool {
  answer is :no | :passed_over or (answer == :yes(now) and earlier is not :yes(_))
}

// This person is eligible, and their yes has waited as long as any yes has to.
pub spec fn is_owed_answer(board: Board, id: Int, name: Str, now: Moment) -> Bool {
  opening = board.openings.get(id) else return false
  some(:yes(at)) = opening.offers.get(name)?.answer else return false
  start = opening.posting.shift.start
  opening.status is :open
    and min(at + board.ward.tie_window, start - board.ward.tie_window) <= now < start
    and is_eligible(board, name, opening.posting)
}
