// What counts as someone's work, and whether they can take a shift beside it.
part of board

// The shifts on this person's rota that haven't been released.
pub fn Board.rota(self, name: Str) -> List<Span> {
  claim every shift: Span { result.has(shift) == is_down_for(self, name, shift) }

  @sickness_of(name).unreleased(@ward.staff.get(name)?.shifts else [])
}

// The shifts that this person has been given, and still has.
pub fn Board.cover_times(self, name: Str) -> List<Span> {
  claim every _, opening in @openings {
    if opening.status is :filled(chosen) and chosen == name { result.has(opening.posting.shift) }
  }

  claim every shift in result {
    any _, opening in @openings {
      opening.status is :filled(chosen) and chosen == name and opening.posting.shift == shift
    }
  }

  var shifts = List<Span>()
  for _, opening in @openings {
    if opening.is_filled_by(name) { shifts.push(opening.posting.shift) }
  }

  shifts
}

// What doesn't count as someone's work when a shift is judged beside it.
type LeftOut = nothing | opening(Int) | shifts_at(Span)

// Returns why someone can't be offered or given a new shift. All of their work counts.
pub fn Board.obstacle(self, name: Str, posting: Posting) -> Obstacle? {
  claim (result is none) == is_eligible(self, name, posting)
  claim if result is none { is_well_for(self, name, posting.shift) }

  @obstacle_without(:nothing, name, posting.role, posting.shift)
}

// Returns why a cover can't have new times. Only its own hours make way. A rota shift with its very
// same times still counts, since that stays where it is.
fn Board.obstacle_to_move(self, name: Str, id: Int, shift: Span) -> Obstacle? {
  proved require @openings.has(id)
  claim (result is none) == can_move(self, name, id, shift)

  @obstacle_without(:opening(id), name, @openings[id].posting.role, shift)
}

// Returns why someone can't work a cover that they already have, as may happen when a new ward is
// loaded. Here a rota shift with its very same times is taken to be that cover.
pub fn Board.obstacle_to_keep(self, name: Str, posting: Posting) -> Obstacle? {
  @obstacle_without(:shifts_at(posting.shift), name, posting.role, posting.shift)
}

fn Board.obstacle_without(self, left_out: LeftOut, name: Str, role: Str, shift: Span) -> Obstacle? {
  spec counted = work_without(self, left_out, name)
  claim (result is none) == fits(self, name, role, shift, counted)
  claim (result is none | some(:over_weekly_limit(_))) == is_free(self, name, role, shift, counted)

  person = @ward.staff.get(name) else return :not_on_staff
  if person.obstacle(role, shift, @sickness_of(name)) is some(obstacle) { return obstacle }

  work = @work(left_out, name)

  // The two lists hold the same shifts, so they have the same weekly totals.
  prove every it in counted + [shift] { (work + [shift]).has(it) }
  prove every it in work + [shift] { (counted + [shift]).has(it) }
  proof spans.fewer_shifts_stay_within(counted + [shift], work + [shift], shift)
  proof spans.fewer_shifts_stay_within(work + [shift], counted + [shift], shift)
  @ward.rest.obstacle(work, shift)
}

// What counts toward this person's rest and weekly limit.
fn Board.work(self, left_out: LeftOut, name: Str) -> List<Span> {
  claim every shift: Span {
    result.has(shift) == work_without(self, left_out, name).has(shift)
  }

  var work = @rota(name)
  work.extend(@hours_covered(name, apart_from: if left_out is :opening(id) { id } else { none }))
  if left_out is :shifts_at(times) { work.filter(shift => shift != times) } else { work }
}

// The hours of this person's covers, including the part of any that was canceled after it began.
fn Board.hours_covered(self, name: Str, apart_from: Int?) -> List<Span> {
  claim every hours: Span {
    result.has(hours)
      == any id, opening in @openings { apart_from != id and opening.counts_as_work(name, hours) }
  }

  var covered = List<Span>()
  for id, opening in @openings {
    if opening.hours_of(name) is some(hours) and apart_from != id { covered.push(hours) }
  }

  covered
}

spec fn work_without(board: Board, left_out: LeftOut, name: Str) -> [Span] {
  match left_out {
    :nothing => all_work(board, name)
    :opening(id) => other_work(board, name, id)
    :shifts_at(times) => all_work(board, name).filter(shift => shift != times)
  }
}

// They have the role and aren't away, and this shift beside all their work breaks no rest rule.
pub spec fn is_eligible(board: Board, name: Str, posting: Posting) -> Bool {
  opaque
  fits(board, name, posting.role, posting.shift, all_work(board, name))
}

// The same goes for a cover's new times, beside all their work but that cover.
spec fn can_move(board: Board, name: Str, id: Int, shift: Span) -> Bool {
  opening = board.openings.get(id) else return false
  fits(board, name, opening.posting.role, shift, other_work(board, name, id))
}

spec fn fits(board: Board, name: Str, role: Str, shift: Span, work: [Span]) -> Bool {
  is_free(board, name, role, shift, work) and match board.ward.rest.weekly_limit {
    some(limit) => spans.stays_within(work + [shift], shift, limit)
    none => true
  }
}

// Nothing but the weekly limit could rule this shift out.
spec fn is_free(board: Board, name: Str, role: Str, shift: Span, work: [Span]) -> Bool {
  person = board.ward.staff.get(name) else return false
  person.roles.has(role)
    and (every away in person.leave { away.end <= shift.start or shift.end <= away.start })
    and is_well_for(board, name, shift)
    and (every other in work {
      staff.leaves_rest(other, shift, board.ward.rest.between_shifts)
    })
}

// What's left of their rota, and their cover on the board, each up to any cancellation.
spec fn all_work(board: Board, name: Str) -> [Span] {
  claim every shift: Span { result.has(shift) == has_shift(board, name, shift) }

  covered = board.openings.values().filter_map(it => it.hours_of(name))
  listed = board.ward.staff.get(name)?.shifts else []
  listed.filter(shift => not is_released(board, name, shift)) + covered
}

spec fn other_work(board: Board, name: Str, id: Int) -> [Span] {
  claim every shift: Span {
    result.has(shift)
      == (is_down_for(board, name, shift) or any other, opening in board.openings {
        other != id and opening.counts_as_work(name, shift)
      })
  }

  covered = board.openings.keys()
    .filter_map(other => if other == id { none } else { board.openings.get(other)?.hours_of(name) })
  listed = board.ward.staff.get(name)?.shifts else []
  listed.filter(shift => not is_released(board, name, shift)) + covered
}

spec fn has_shift(board: Board, name: Str, shift: Span) -> Bool {
  is_down_for(board, name, shift)
    or any _, opening in board.openings { opening.counts_as_work(name, shift) }
}

// The ward lists this shift for them, and it hasn't been released.
pub spec fn is_down_for(board: Board, name: Str, shift: Span) -> Bool {
  person = board.ward.staff.get(name) else return false
  person.shifts.has(shift) and not is_released(board, name, shift)
}
