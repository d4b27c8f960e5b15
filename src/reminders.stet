// When someone is told "You are still working".
//
// News that an opening is gone or canceled could read as if its reader had those times off. So if
// they have other work during the times that it names, it reminds them of one such shift. That's a
// cover or an unreleased rota shift, unless the rota shift is only a canceled cover that the
// manager hasn't taken off yet.
import ./board { Board }
import ./history { Refusal }
import ./outbox { Message }
import ./spans { Span }

// A sick call's notice only looks at the times that they're well for, as when it's sent after
// they've come back, or names the times that a cover was moved from.
pub fn for_notice(board: Board, notice: Message) -> Span? {
  if notice.kind is not :not_chosen | :canceled { return none }
  sickness = board.sickness_of(notice.name)
  named = board.openings[notice.opening].times_for(notice.name)
  well = named.spans().filter(shift => not (notice.is_sick_call and sickness.is_off_for(shift)))
  work_during(board, notice.name, notice.opening, well)
}

pub fn for_refusal(board: Board, name: Str, id: Int, refusal: Refusal) -> Span? {
  if refusal is not :taken | :canceled { return none }
  work_during(board, name, id, board.openings[id].times_for(name).spans())
}

fn work_during(board: Board, name: Str, id: Int, times: [Span]) -> Span? {
  // No cover is overlooked, and nor is a rota shift, unless they've had a cover canceled that it
  // could be.
  claim if result is none {
    every named in times {
      (every shift in board.cover_times(name) { not shift.overlaps(named) })
        and every shift in board.rota(name) {
          not shift.overlaps(named) or may_be_canceled_cover(board, name, shift)
        }
    }
  }

  rota = board.rota(name).filter(shift => {
    not is_this_cover(board, name, id, shift) and not is_cover_canceled_late(board, name, shift)
  })

  work = board.cover_times(name) + rota
  for named in times {
    if work.first_where(shift => shift.overlaps(named)) is some(shift) { return shift }
  }

  none
}

// Whether a rota shift is taken to be the very cover whose cancellation they're being told of. If
// it has had an opening of its own and isn't released now, then it was given back.
fn is_this_cover(board: Board, name: Str, id: Int, shift: Span) -> Bool {
  opening = board.openings[id]
  opening.status is :canceled
    and opening.award?.taker == name
    and opening.times_for(name).spans().has(shift)
    and board.latest_opening(name, shift) is none
}

// Whether a rota shift is taken to be any cover of theirs that was canceled after it began. They
// may have been sent home, or may never have come.
fn is_cover_canceled_late(board: Board, name: Str, shift: Span) -> Bool {
  board.openings.any(
    (_, it) => it.posting.shift == shift and it.worked is some(part) and part.name == name
  )
}

// They had a cover that's now canceled, and these are its times or the last that they were sent.
spec fn may_be_canceled_cover(board: Board, name: Str, shift: Span) -> Bool {
  any _, opening in board.openings {
    (opening.worked?.name == name and opening.posting.shift == shift)
      or (opening.status is :canceled
        and opening.award is some(award)
        and award.taker == name
        and (opening.posting.shift == shift or award.last_sent == shift))
  }
}
