// What `sick` and `back` have to do, worked out plainly for the drawn days. These keep their own
// record of which opening stands for each released rota shift.
import ../bench { Bench }
import ./model { share_time }
import ../outbox { Kind }
import ../spans { Span }

pub fn check_call(before: Bench, edit after: Bench, name: Text, absence: Span) {
  Bench { board, now, .. } = before
  roles = board.ward.staff.get(name)?.roles else []
  if roles.is_empty() or now >= absence.end {
    expect after.board == board
    return
  }

  expect model.absences(after.board, name) == model.absences(board, name).union(Set.of([absence]))

  // Each of her shifts, with its opening if it's a cover.
  var lost = Map<Span, Int?>()
  for shift in model.rota(board, name) { lost[shift] = none }
  for id, opening in board.openings {
    if opening.status == :filled(name) { lost[opening.posting.shift] = id }
    check_old_opening(before, after, id, name, absence)
  }

  lost.retain((shift, _) => share_time(shift, absence) and shift.start > now)
  expect model.rota(after.board, name) == model.rota(board, name).difference(Set.of(lost.keys()))
  expect after.board.openings.size == board.openings.size + lost.size

  for at, shift in lost.keys().sorted_by(shift => shift.start) {
    id = board.openings.size + 1 + at
    posting = after.board.openings[id].posting
    if lost[shift] is some(cover) {
      expect posting == board.openings[cover].posting
      for key, stand_in in before.stand_ins {
        if stand_in == cover { after.stand_ins[key] = id }
      }
    } else {
      expect posting.shift == shift and posting.role == roles[0] and posting.note is none
      after.stand_ins[(name, shift)] = id
    }
  }
}

fn check_old_opening(before: Bench, after: Bench, id: Int, name: Text, absence: Span) {
  earlier = before.board.openings[id]
  opening = after.board.openings[id]
  is_missed =
    share_time(earlier.posting.shift, absence) and earlier.posting.shift.start > before.now
  answer = earlier.offers.get(name)?.answer

  var notices = List<(Kind, Text, Bool)>()
  if is_missed and earlier.status == :filled(name) {
    expect opening.status is :canceled
    notices.push((:canceled, name, true))
  } else if is_missed and earlier.status is :open and answer is some(:awaited | :yes(_)) {
    expect opening.status is :open and opening.offers[name].answer is :passed_over
    if answer != :awaited { notices.push((:not_chosen, name, true)) }
  } else {
    expect opening == earlier
  }

  added = after.board.outbox.messages[before.board.outbox.messages.size..]
  expect added.filter(it => it.opening == id).map(it => (it.kind, it.name, it.is_sick_call))
    == notices
}

pub fn check_return(before: Bench, edit after: Bench, name: Text) {
  Bench { board, now, .. } = before
  person = board.ward.staff.get(name) else {
    expect after.board == board
    return
  }

  var given = List<Span>(), canceled = List<Int>()
  for shift in Set.of(person.shifts).keys().sorted_by(shift => shift.start) {
    id = before.stand_ins.get((name, shift)) else continue
    if board.sickness[name].released_covers.has(shift) { continue }
    if now >= shift.end or before.status(id) is :filled(_) { continue }
    var more_work = copy given
    if model.hours_given(board.openings[id], name) is some(worked) { more_work.push(worked) }
    if not model.could_work_if_well(board, name, id, shift, more_work) { continue }

    given.push(shift)
    after.given_back.add((name, shift))
    after.stand_ins.swap_remove((name, shift))
    if before.status(id) is :open { canceled.push(id) }
  }

  expect model.absences(after.board, name).is_empty()
  expect model.rota(after.board, name) == model.rota(board, name).union(Set.of(given))
  for id, opening in after.board.openings {
    expect if canceled.has(id) {
      opening.status is :canceled
    } else {
      opening == board.openings[id]
    }
  }
}

// The rota shifts that someone else may be covering under the times that they had when released.
pub fn doubled_shifts(bench: Bench) -> List<(Text, Span, Int)> {
  var found = List<(Text, Span, Int)>()
  for (name, released), id in bench.stand_ins {
    listed = Set.of(bench.board.ward.staff.get(name)?.shifts else [])
    if listed.has(released) or bench.status(id) is :canceled | :unfilled { continue }
    for shift in listed {
      if share_time(shift, released) and shift.end > bench.now { found.push((name, shift, id)) }
    }
  }

  found
}
