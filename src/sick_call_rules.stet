// The terms that the claims about sick calls are stated in. None of this runs.
part of sick_calls

spec fn has_absence(board: Board, name: Str, absence: Span) -> Bool {
  board.sickness.get(name) is some(sickness) and sickness.absences.has(absence)
}

// It's on their rota and hasn't been released, or it's a cover of theirs that stands.
spec fn holds(board: Board, name: Str, shift: Span) -> Bool {
  is_down_for(board, name, shift) or any _, opening in board.openings {
    opening.status is :filled(chosen) and chosen == name and opening.posting.shift == shift
  }
}

spec fn releases_just(before: Board, after: Board, name: Str, shifts: [Span]) -> Bool {
  (every shift in shifts { is_released(after, name, shift) }) and every shift: Span {
    holds(after, name, shift) == (holds(before, name, shift) and not shifts.has(shift))
  }
}

// The new openings are just `ids`, and there's one for each of the shifts.
spec fn posts_just(before: Board, after: Board, shifts: [Span], ids: [Int]) -> Bool {
  ids.size == shifts.size
    and (every id: Int {
      after.openings.has(id) == (before.openings.has(id) or ids.has(id))
    })
    and every at, id in ids {
      not before.openings.has(id) and after.openings.get(id)?.posting.shift == shifts[at]
    }
}

spec fn keeps_postings(before: Board, after: Board) -> Bool {
  every id, opening in before.openings { after.openings.get(id)?.posting == opening.posting }
}

spec fn cancels_just(before: Board, after: Board, ids: [Int]) -> Bool {
  every id, opening in before.openings {
    after.openings.get(id)?.status == if ids.has(id) { :canceled } else { opening.status }
  }
}
