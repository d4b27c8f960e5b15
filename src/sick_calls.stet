// What happens when someone calls in sick, and when they come back.
import ./board { Board }
import ./openings { Posting }
import ./spans { Span }

pub type CallRefusal = has_ended | not_on_staff | has_no_role

// Returns the openings that it posted.
pub fn call_in(edit board: Board, name: Str, absence: Span, now: Moment) -> List<Int> {
  if absence.end <= now { fail CallRefusal.has_ended }
  person = board.ward.staff.get(name) else fail CallRefusal.not_on_staff
  role = person.roles.first() else fail CallRefusal.has_no_role

  board.add_absence(name, absence)
  for id in board.openings.keys() {
    if board.openings[id].posting.shift.overlaps(absence) { board.excuse(id, name, now) }
  }

  var ids = List<Int>()
  for shift in shifts_to_release(board, name, absence, now) {
    ids.push(release(edit board, name, role, shift, now))
  }

  ids
}

fn shifts_to_release(board: Board, name: Str, absence: Span, now: Moment) -> List<Span> {
  work = board.rota(name) + board.covers(name)
  spans.in_order(work.filter(shift => shift.overlaps(absence) and now < shift.start))
}

fn release(edit board: Board, name: Str, role: Str, shift: Span, now: Moment) -> Int {
  var posting = Posting { role, shift, rota_of: name }
  for id in board.openings.keys() {
    opening = board.openings[id]
    if opening.posting.shift == shift and opening.status == :filled(name) {
      posting = opening.posting
      _ = board.cancel(id, now, is_sick_call: true)
    }
  }

  board.release(name, posting, now)
}

pub type Outcome = working_again(Span) | still_released(shift: Span, opening: Int)

// Returns what became of each shift that it went through.
pub fn come_back(edit board: Board, name: Str, now: Moment) -> List<Outcome> {
  person = board.ward.staff.get(name) else fail CallRefusal.not_on_staff
  released = board.sickness_of(name).released_shifts
  shifts = spans.in_order(person.shifts.filter(shift => released.has(shift) and now < shift.end))

  board.end_absences(name)
  var outcomes = List<Outcome>()
  for shift in shifts {
    // Only a clock that ran ahead can have archived it, and it may have been filled.
    id = board.latest_opening(name, shift) else continue
    if board.give_back(name, id) {
      if board.openings[id].status is :open { _ = board.cancel(id, now) }
      outcomes.push(:working_again(shift))
    } else {
      outcomes.push(:still_released(shift, id))
    }
  }

  outcomes
}
