// The terms of the claims on every method of the board, in the order of those claims, and then one
// that several parts share. None of this runs.
part of board

spec fn openings_follow(before: Board, after: Board) -> Bool {
  every id, opening in after.openings {
    match before.openings.get(id) {
      some(earlier) => openings.follows(earlier, opening)
      none => id >= before.next_id and opening.status is :open
    }
  }
}

spec fn cancels_nothing(before: Board, after: Board) -> Bool {
  every id, opening in after.openings {
    if opening.status is :canceled { before.openings.get(id)?.status == opening.status }
  }
}

spec fn moves_nothing(before: Board, after: Board) -> Bool {
  every id, opening in after.openings {
    if before.openings.get(id) is some(earlier) { opening.posting == earlier.posting }
  }
}

pub spec fn keeps_absences(before: Board, after: Board) -> Bool {
  every name, earlier in before.sickness {
    after.sickness.get(name) is some(sickness)
      and every away in earlier.absences { sickness.absences.has(away) }
  }
}

spec fn keeps_releases(before: Board, after: Board) -> Bool {
  every name: Text, shift: Span {
    if is_released(before, name, shift) { is_released(after, name, shift) }
  }
}

spec fn new_covers_leave_rest(before: Board, after: Board) -> Bool {
  every id, opening in after.openings {
    if opening.status is :filled(name) and has_changed(before, id, opening) {
      can_work(after, name, id)
    }
  }
}

// A cover is new if it has just been filled, or has just been moved.
spec fn has_changed(before: Board, id: Int, opening: Opening) -> Bool {
  earlier = before.openings.get(id) else return true
  earlier.status != opening.status or earlier.posting.shift != opening.posting.shift
}

// They have the role and aren't away, and their rota and their other cover all leave them rest.
spec fn can_work(board: Board, name: Str, id: Int) -> Bool {
  person = board.ward.staff.get(name) else return false
  posting = board.openings.get(id)?.posting else return false
  rest = board.ward.rest.between_shifts
  person.roles.has(posting.role)
    and (every away in person.leave {
      away.end <= posting.shift.start or posting.shift.end <= away.start
    })
    and is_well_for(board, name, posting.shift)
    and (every shift in person.shifts {
      is_released(board, name, shift) or staff.leaves_rest(shift, posting.shift, rest)
    })
    and (every other_id, other in board.openings {
      if other_id != id and other.hours_of(name) is some(hours) {
        staff.leaves_rest(hours, posting.shift, rest)
      }
    })
}

spec fn new_covers_keep_weekly_limit(before: Board, after: Board) -> Bool {
  limit = after.ward.rest.weekly_limit else return true
  every id, opening in after.openings {
    if opening.status is :filled(name) and has_changed(before, id, opening) {
      spans.stays_within(all_work(after, name), opening.posting.shift, limit)
    }
  }
}

spec fn new_covers_win_fairly(before: Board, after: Board) -> Bool {
  every id, opening in after.openings {
    if opening.status is :filled(name) and before.openings.get(id)?.status != opening.status {
      before.openings.get(id) is some(earlier) and earlier.is_best_yes(name)
    }
  }
}

spec fn queues_no_offer(before: Board, after: Board) -> Bool {
  every message in after.outbox.messages {
    message.kind is not :offer or before.outbox.messages.has(message)
  }
}

// The ward, everyone's sickness and all of the other openings are as they were.
pub spec fn only_changes(before: Board, after: Board, id: Int) -> Bool {
  identical(after.ward, before.ward)
    and identical(after.sickness, before.sickness)
    and after.openings.has(id)
    and every other: Int {
      other == id or identical(after.openings.get(other), before.openings.get(other))
    }
}
