// What `sick` and `back` have to do, worked out plainly for the drawn days.
import ../bench { Bench }
import ../outbox { Kind }
import ../spans { Span }
import ./ledger { Ledger, Release }
import ./model { share_time }

fn is_refused(bench: Bench, name: Text, absence: Span) -> Bool {
  roles = bench.board.ward.staff.get(name)?.roles else []
  roles.is_empty() or bench.now >= absence.end
}

// What a sick call has to release, in the order that it has to post them.
pub fn releases(bench: Bench, name: Text, absence: Span) -> List<Release> {
  if is_refused(bench, name, absence) { return [] }
  Bench { board, now } = bench

  // Each of this person's shifts, with its opening if it's a cover.
  var lost = Map<Span, Int?>()
  for shift in model.rota(board, name) { lost[shift] = none }
  for id, opening in board.openings {
    if opening.status == :filled(name) { lost[opening.posting.shift] = id }
  }

  lost.retain((shift, _) => share_time(shift, absence) and shift.start > now)
  var due = List<Release>()
  for at, shift in lost.keys().sorted_by(shift => shift.start) {
    due.push(Release { shift, cover: lost[shift], posted_as: board.openings.size + 1 + at })
  }

  due
}

pub fn check_call(before: Bench, after: Bench, name: Text, absence: Span) {
  board = before.board
  if is_refused(before, name, absence) {
    expect after.board == board
    return
  }

  expect model.absences(after.board, name) == model.absences(board, name).union(Set.of([absence]))
  for id, _ in board.openings { check_old_opening(before, after, id, name, absence) }

  due = releases(before, name, absence)
  lost = Set.of(due.map(release => release.shift))
  expect model.rota(after.board, name) == model.rota(board, name).difference(lost)
  expect after.board.openings.size == board.openings.size + due.size

  first_role = board.ward.staff[name].roles[0]
  for release in due {
    posting = after.board.openings[release.posted_as].posting
    if release.cover is some(id) {
      expect posting == board.openings[id].posting
    } else {
      expect posting.shift == release.shift and posting.role == first_role and posting.note is none
    }
  }
}

fn check_old_opening(before: Bench, after: Bench, id: Int, name: Text, absence: Span) {
  earlier = before.board.openings[id]
  opening = after.board.openings[id]
  is_missed =
    share_time(earlier.posting.shift, absence) and earlier.posting.shift.start > before.now
  answer = earlier.offers.get(name)?.answer

  var notices = List<(Kind, Text, Bool)>()
  if is_missed and earlier.status == :filled(name) {
    expect opening.status is :canceled
    notices.push((:canceled, name, true))
  } else if is_missed and earlier.status is :open and answer is some(:awaited | :yes(_)) {
    expect opening.status is :open and opening.offers[name].answer is :passed_over
    if answer != :awaited { notices.push((:not_chosen, name, true)) }
  } else {
    expect opening == earlier
  }

  added = after.board.outbox.messages[before.board.outbox.messages.size..]
  expect added.filter(it => it.opening == id).map(it => (it.kind, it.name, it.is_sick_call))
    == notices
}

pub fn shifts_to_give_back(bench: Bench, ledger: Ledger, name: Text) -> List<Span> {
  Bench { board, now } = bench
  person = board.ward.staff.get(name) else return []

  var given = List<Span>()
  for shift in Set.of(person.shifts).keys().sorted_by(shift => shift.start) {
    id = ledger.stand_ins.get((name, shift)) else continue
    if board.sickness[name].released_covers.has(shift) { continue }
    if now >= shift.end or bench.status(id) is :filled(_) { continue }
    var more_work = copy given
    if model.hours_given(board.openings[id], name) is some(worked) { more_work.push(worked) }
    if model.could_work_if_well(board, name, id, shift, more_work) { given.push(shift) }
  }

  given
}

// The ledger is as it was before this person came back.
pub fn check_return(before: Bench, after: Bench, ledger: Ledger, name: Text) {
  board = before.board
  if not board.ward.staff.has(name) {
    expect after.board == board
    return
  }

  given = shifts_to_give_back(before, ledger, name)
  canceled =
    given.map(shift => ledger.stand_ins[(name, shift)]).filter(id => before.status(id) is :open)
  expect model.absences(after.board, name).is_empty()
  expect model.rota(after.board, name) == model.rota(board, name).union(Set.of(given))
  for id, opening in after.board.openings {
    expect if canceled.has(id) {
      opening.status is :canceled
    } else {
      opening == board.openings[id]
    }
  }
}

// The rota shifts that someone else may be covering under the times that they had when released.
pub fn doubled_shifts(bench: Bench, ledger: Ledger) -> List<(Text, Span, Int)> {
  var found = List<(Text, Span, Int)>()
  for (name, released), id in ledger.stand_ins {
    listed = Set.of(bench.board.ward.staff.get(name)?.shifts else [])
    if listed.has(released) or bench.status(id) is :canceled | :unfilled { continue }
    for shift in listed {
      if share_time(shift, released) and shift.end > bench.now { found.push((name, shift, id)) }
    }
  }

  found
}
