// What counts as someone's work, and whether they can take a shift beside it.
part of board

// The shifts on this person's rota that haven't been released.
pub fn Board.rota(self, name: Str) -> List<Span> {
  @sickness_of(name).unreleased(@ward.staff.get(name)?.shifts else [])
}

// The shifts that this person has been given, and still has.
pub fn Board.cover_times(self, name: Str) -> List<Span> {
  claim every _, opening in @openings {
    if opening.status is :filled(chosen) and chosen == name { result.has(opening.posting.shift) }
  }

  claim every shift in result {
    any _, opening in @openings {
      opening.status is :filled(chosen) and chosen == name and opening.posting.shift == shift
    }
  }

  var shifts = List<Span>()
  for _, opening in @openings {
    if opening.is_filled_by(name) { shifts.push(opening.posting.shift) }
  }

  shifts
}

// The cover that counts toward this person's rest, including the part of any that was canceled
// after it began.
fn Board.hours_covered(self, name: Str) -> List<Span> {
  claim every hours: Span {
    result.has(hours) == any _, opening in @openings { opening.counts_as_work(name, hours) }
  }

  var covered = List<Span>()
  for _, opening in @openings {
    if opening.hours_of(name) is some(hours) { covered.push(hours) }
  }

  covered
}

pub fn Board.obstacle(self, name: Str, posting: Posting) -> Obstacle? {
  claim (result is none) == is_eligible(self, name, posting)
  claim if result is none { is_well_for(self, name, posting.shift) }

  person = @ward.staff.get(name) else return :not_on_staff
  spec checked =
    @sickness_of(name).unreleased(person.shifts) + @hours_covered(name) + [posting.shift]
  spec work = all_work(self, name) + [posting.shift]
  prove every shift in work { checked.has(shift) }
  prove every shift in checked { work.has(shift) }
  proof spans.fewer_shifts_stay_within(work, checked, posting.shift)
  proof spans.fewer_shifts_stay_within(checked, work, posting.shift)
  person.obstacle(posting.role, posting.shift, @hours_covered(name), @ward.rest, @sickness_of(name))
}

// Only the cover's own hours make way. Unlike in `clash`, a rota shift with its very same times
// counts, since that stays where it is.
fn Board.obstacle_to_move(self, name: Str, id: Int, shift: Span) -> Obstacle? {
  proved require @openings.has(id)
  claim (result is none) == can_move(self, name, id, shift)

  person = @ward.staff.get(name) else return :not_on_staff
  other_covers = @openings.keys()
    .filter(other => other != id)
    .filter_map(other => @openings[other].hours_of(name))
  spec checked = @sickness_of(name).unreleased(person.shifts) + other_covers + [shift]
  spec work = other_work(self, name, id) + [shift]
  prove every it in work { checked.has(it) }
  prove every it in checked { work.has(it) }
  proof spans.fewer_shifts_stay_within(work, checked, shift)
  proof spans.fewer_shifts_stay_within(checked, work, shift)
  person.obstacle(@openings[id].posting.role, shift, other_covers, @ward.rest, @sickness_of(name))
}

// Returns why someone can't work a cover that they already have, as may happen when a new ward is
// loaded. A shift on their rota with the very same times is taken to be that cover.
pub fn Board.clash(self, name: Str, posting: Posting) -> Obstacle? {
  var person = copy (@ward.staff.get(name) else return :not_on_staff)
  person.shifts.retain(shift => shift != posting.shift)
  other_covers = @hours_covered(name).filter(shift => shift != posting.shift)
  person.obstacle(posting.role, posting.shift, other_covers, @ward.rest, @sickness_of(name))
}

// They have the role and aren't away, and this shift beside all their work breaks no rest rule.
pub spec fn is_eligible(board: Board, name: Str, posting: Posting) -> Bool {
  opaque
  fits(board, name, posting.role, posting.shift, all_work(board, name))
}

// The same goes for a cover's new times, beside all their work but that cover.
spec fn can_move(board: Board, name: Str, id: Int, shift: Span) -> Bool {
  opening = board.openings.get(id) else return false
  fits(board, name, opening.posting.role, shift, other_work(board, name, id))
}

spec fn fits(board: Board, name: Str, role: Str, shift: Span, work: [Span]) -> Bool {
  person = board.ward.staff.get(name) else return false
  person.roles.has(role)
    and (every away in person.leave { away.end <= shift.start or shift.end <= away.start })
    and is_well_for(board, name, shift)
    and (every other in work {
      staff.leaves_rest(other, shift, board.ward.rest.between_shifts)
    })
    and match board.ward.rest.weekly_limit {
      some(limit) => spans.stays_within(work + [shift], shift, limit)
      none => true
    }
}

// What's left of their rota, and their cover on the board, each up to any cancellation.
spec fn all_work(board: Board, name: Str) -> [Span] {
  claim every shift: Span { result.has(shift) == has_shift(board, name, shift) }

  covered = board.openings.values().filter_map(it => it.hours_of(name))
  listed = board.ward.staff.get(name)?.shifts else []
  listed.filter(shift => not is_released(board, name, shift)) + covered
}

spec fn other_work(board: Board, name: Str, id: Int) -> [Span] {
  claim every shift: Span {
    result.has(shift)
      == (is_down_for(board, name, shift) or any other, opening in board.openings {
        other != id and opening.counts_as_work(name, shift)
      })
  }

  covered = board.openings.keys()
    .filter_map(other => if other == id { none } else { board.openings.get(other)?.hours_of(name) })
  listed = board.ward.staff.get(name)?.shifts else []
  listed.filter(shift => not is_released(board, name, shift)) + covered
}

spec fn has_shift(board: Board, name: Str, shift: Span) -> Bool {
  is_down_for(board, name, shift)
    or any _, opening in board.openings { opening.counts_as_work(name, shift) }
}

// The ward lists this shift for them, and it hasn't been released.
pub spec fn is_down_for(board: Board, name: Str, shift: Span) -> Bool {
  person = board.ward.staff.get(name) else return false
  person.shifts.has(shift) and not is_released(board, name, shift)
}
