// The steps that src/sick_calls.stet makes a sick call and a return out of.
part of board

const never_sick = Sickness {}

pub fn Board.sickness_of(self, name: Str) -> read Sickness { @sickness.get(name) else never_sick }

pub fn Board.add_absence(edit self, name: Str, absence: Span) {
  @sickness.get_or_insert(name, never_sick).absences.push_unique(absence)
}

// Passes over the unanswered offer or the waiting yes of someone who is off sick, if they have one.
pub fn Board.excuse(edit self, id: Int, name: Str, now: Moment) {
  claim only_changes(old self, self, id) and @openings[id].status == (old @openings)[id].status

  opening = @openings[id]
  answer = opening.offers.get(name)?.answer else return
  if opening.status is not :open or answer is not :awaited | :yes(_) { return }
  if answer is :yes(_) { @outbox.add(:not_chosen, id, name, is_sick_call: true) }
  @openings[id].pass_over(name, :off_sick, now)
}

// Stops counting a shift as this person's, and returns the opening that it's posted as.
pub fn Board.release(edit self, name: Str, posting: Posting, now: Moment) -> Int {
  edit sickness = @sickness.get_or_insert(name, never_sick)
  if posting.stands_for(name, posting.shift) {
    sickness.released_shifts.add(posting.shift)
  } else {
    sickness.released_covers.add(posting.shift)
  }

  @open(posting, :released(name), now)
}

pub fn Board.end_absences(edit self, name: Str) {
  claim every shift: Span { is_well_for(self, name, shift) }
  claim only_changes_sickness(old self, self, name)
  claim every shift: Span {
    is_down_for(self, name, shift) == is_down_for(old self, name, shift)
  }

  listed = @ward.staff[name].shifts
  edit sickness = @sickness.get(name) else return
  sickness.absences.clear()

  // If the manager lists a released cover's times only after this, she means it to be worked.
  sickness.released_covers.retain(shift => listed.has(shift))
}

// Returns the opening for this person's released rota shift, or its latest replacement.
pub fn Board.latest_opening(self, name: Str, shift: Span) -> Int? {
  claim match result {
    some(id) => is_latest_opening(self, id, name) and @openings[id].posting.rota_shift() == shift
    none => every _, it in @openings { not it.posting.stands_for(name, shift) }
  }

  @openings.keys().filter(id => @openings[id].posting.stands_for(name, shift)).max()
}

// Makes the released rota shift of this opening theirs again, or returns false if it can't be.
pub fn Board.give_back(edit self, name: Str, id: Int) -> Bool {
  proved require is_latest_opening(self, id, name)

  spec before = (old @openings)[id]
  spec shift = before.posting.rota_shift()
  claim result
    == (before.status is not :filled(_)
      and is_eligible(old self, name, Posting { ..before.posting, shift }))
  claim only_changes_sickness(old self, self, name)
  claim every other: Span {
    is_released(self, name, other)
      == if result and other == shift {
        (old self).sickness_of(name).released_covers.has(other)
      } else {
        is_released(old self, name, other)
      }
  }

  // Coming back never breaks their rest or the weekly limit.
  claim if result {
    every other in all_work(old self, name) {
      staff.leaves_rest(other, shift, @ward.rest.between_shifts)
    }
  }

  claim if result and @ward.rest.weekly_limit is some(limit) {
    spans.stays_within(all_work(self, name), shift, limit)
  }

  opening = @openings[id]
  on_rota = Posting { ..opening.posting, shift: opening.posting.rota_shift() }
  if opening.status is :filled(_) or @obstacle(name, on_rota) is not none { return false }

  @sickness[name].released_shifts.swap_remove(on_rota.shift)
  proof eligible_shift_is_safe(old self, self, name, on_rota)
  true
}

// No absence of theirs overlaps this shift.
pub spec fn is_well_for(board: Board, name: Str, shift: Span) -> Bool {
  sickness = board.sickness.get(name) else return true
  every away in sickness.absences { away.end <= shift.start or shift.end <= away.start }
}

pub spec fn is_released(board: Board, name: Str, shift: Span) -> Bool {
  sickness = board.sickness.get(name) else return false
  sickness.released_shifts.has(shift) or sickness.released_covers.has(shift)
}

// This opening is for a rota shift of theirs, and none has been posted for that shift since.
pub spec fn is_latest_opening(board: Board, id: Int, name: Str) -> Bool {
  posting = board.openings.get(id)?.posting else return false
  posting.rota_of == name and every other, opening in board.openings {
    other <= id or not opening.posting.stands_for(name, posting.rota_shift())
  }
}

spec fn only_changes_sickness(before: Board, after: Board, name: Str) -> Bool {
  identical(after.openings, before.openings) and every other: Text {
    other == name or identical(after.sickness.get(other), before.sickness.get(other))
  }
}
