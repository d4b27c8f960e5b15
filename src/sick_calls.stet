// What happens when someone calls in sick, and when they come back.
import ./board { Board, is_down_for, is_released, keeps_absences }
import ./openings { Opening, Posting }
import ./spans { Span }

part sick_call_rules

pub type CallRefusal = has_ended | not_on_staff | has_no_role

// Returns the openings that it posted.
pub fn call_in(edit board: Board, name: Str, absence: Span, now: Moment) -> List<Int> {
  claim succeeds
    == (now < absence.end and (old board).ward.staff.get(name) is some(it) and it.roles.size > 0)
  claim if fails { identical(board, old board) }
  claim if succeeds { has_absence(board, name, absence) }

  // They lose just the shifts that are due, and each gets exactly one new opening.
  spec due = shifts_to_release(old board, name, absence, now)
  claim if succeeds { releases_just(old board, board, name, due) }
  claim if succeeds { posts_just(old board, board, due, result) }

  // So a repeat, however much later, finds nothing to release.
  claim if succeeds {
    every shift: Span {
      not holds(board, name, shift) or shift.start <= now or not shift.overlaps(absence)
    }
  }

  if absence.end <= now { fail CallRefusal.has_ended }
  person = board.ward.staff.get(name) else fail CallRefusal.not_on_staff
  role = person.roles.first() else fail CallRefusal.has_no_role

  shifts = shifts_to_release(board, name, absence, now)
  begin_absence(edit board, name, absence, now)
  var ids = List<Int>()
  for done, shift in shifts {
    invariant has_absence(board, name, absence)
    invariant releases_just(old board, board, name, shifts[..done])
    invariant posts_just(old board, board, shifts[..done], ids)

    ids.push(release(edit board, name, role, shift, now))
  }

  ids
}

fn shifts_to_release(board: Board, name: Str, absence: Span, now: Moment) -> List<Span> {
  claim result.all_distinct(shift => shift)
  claim every shift: Span {
    result.has(shift)
      == (holds(board, name, shift)
        and now < shift.start < absence.end
        and absence.start < shift.end)
  }

  work = board.rota(name) + board.cover_times(name)
  spans.in_order(work.filter(shift => shift.overlaps(absence) and now < shift.start))
}

fn begin_absence(edit board: Board, name: Str, absence: Span, now: Moment) {
  claim has_absence(board, name, absence)
  claim releases_just(old board, board, name, []) and posts_just(old board, board, [], [])

  board.add_absence(name, absence)
  for id in board.openings.keys() {
    if board.openings[id].posting.shift.overlaps(absence) { board.excuse(id, name, now) }
  }
}

fn release(edit board: Board, name: Str, role: Str, shift: Span, now: Moment) -> Int {
  claim releases_just(old board, board, name, [shift])
  claim posts_just(old board, board, [shift], [result]) and keeps_postings(old board, board)
  claim keeps_absences(old board, board)

  posting = cancel_covers_at(edit board, name, shift, now)
  board.release(name, posting else Posting { role, shift, rota_of: name }, now)
}

// Returns the posting of the cover that it canceled, if they had one with these very times.
fn cancel_covers_at(edit board: Board, name: Str, shift: Span, now: Moment) -> Posting? {
  claim if result is some(posting) { posting.shift == shift }
  claim identical(board.ward, old board.ward) and identical(board.sickness, old board.sickness)
  claim posts_just(old board, board, [], []) and keeps_postings(old board, board)
  claim cancels_just(old board, board, covers_at(old board, name, shift))

  var posting: Posting? = none
  ids = covers_at(board, name, shift)
  for done, id in ids {
    invariant cancels_just(old board, board, ids[..done])

    posting = board.openings[id].posting
    _ = board.cancel(id, now, is_sick_call: true)
  }

  posting
}

fn covers_at(board: Board, name: Str, shift: Span) -> List<Int> {
  board.openings.keys().filter(
    id => board.openings[id].posting.shift == shift and board.openings[id].is_filled_by(name)
  )
}

// What coming back does with one released rota shift.
pub type BackDecision = working_again(Span) | still_released(shift: Span, opening: Int)

// Returns what became of each shift that it went through.
pub fn come_back(edit board: Board, name: Str, now: Moment) -> List<BackDecision> {
  claim succeeds == (old board).ward.staff.has(name)
  claim if fails { identical(board, old board) }

  person = board.ward.staff.get(name) else fail CallRefusal.not_on_staff
  sickness = board.sickness_of(name)
  released = sickness.released_shifts.difference(sickness.released_covers)
  shifts = spans.in_order(person.shifts.filter(shift => released.has(shift) and now < shift.end))

  board.end_absences(name)
  var decisions = List<BackDecision>()
  for shift in shifts {
    // Only a clock that ran ahead can have archived it, and it may have been filled.
    id = board.latest_opening(name, shift) else continue
    if board.give_back(name, id) {
      if board.openings[id].status is :open { _ = board.cancel(id, now) }
      decisions.push(:working_again(shift))
    } else {
      decisions.push(:still_released(shift, id))
    }
  }

  decisions
}
