// What happens when someone calls in sick.
import ./board { Board }
import ./spans { Span }

pub type CallRefusal = has_ended | not_on_staff | has_no_role

pub fn call_in(edit board: Board, name: Str, absence: Span, now: Moment) {
  if absence.end <= now { fail CallRefusal.has_ended }
  person = board.ward.staff.get(name) else fail CallRefusal.not_on_staff
  if person.roles.is_empty() { fail CallRefusal.has_no_role }

  board.add_absence(name, absence)
  for id in board.openings.keys() {
    if board.openings[id].posting.shift.overlaps(absence) { board.excuse(id, name, now) }
  }
}
