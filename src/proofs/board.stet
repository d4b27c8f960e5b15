// How a change to one opening bears on who may work the others.
part of board

proof fn same_work_is_eligible(before: Board, after: Board, name: Str, posting: Posting) {
  require identical(after.ward, before.ward), identical(after.sickness, before.sickness)
  require is_eligible(before, name, posting)
  require every shift in all_work(after, name) { has_shift(before, name, shift) }
  claim is_eligible(after, name, posting)

  shift = posting.shift
  spans.fewer_shifts_stay_within(
    all_work(after, name) + [shift],
    all_work(before, name) + [shift],
    shift,
  )
}

proof fn stay_eligible(before: Board, after: Board, id: Int) {
  require only_changes(before, after, id)
  require openings_follow(before, after),
    cancels_nothing(before, after),
    moves_nothing(before, after)
  claim every name: Text, posting: Posting {
    if is_eligible(before, name, posting) and after.openings[id].status != :filled(name) {
      is_eligible(after, name, posting)
    }
  } by {
    same_work_is_eligible(before, after, name, posting)
  }
}

proof fn eligible_cover_is_safe(before: Board, after: Board, id: Int, name: Str) {
  require only_changes(before, after, id), before.openings.has(id)
  require after.openings[id].posting == before.openings[id].posting
  require after.openings[id].status is :filled(_)
  require is_eligible(before, name, before.openings[id].posting)

  spec shift = before.openings[id].posting.shift
  claim can_work(after, name, id)
  claim if after.ward.rest.weekly_limit is some(limit) {
    spans.stays_within(all_work(after, name), shift, limit)
  }

  prove every worked in all_work(after, name) { worked == shift or has_shift(before, name, worked) }
  spans.fewer_shifts_stay_within(all_work(after, name), all_work(before, name) + [shift], shift)
}

proof fn moved_cover_is_safe(before: Board, after: Board, id: Int, name: Str) {
  require only_changes(before, after, id), before.openings.has(id)
  require after.openings[id].posting.role == before.openings[id].posting.role
  require after.openings[id].status is :filled(_)

  spec shift = after.openings[id].posting.shift

  require can_move(before, name, id, shift)

  claim can_work(after, name, id)
  claim if after.ward.rest.weekly_limit is some(limit) {
    spans.stays_within(all_work(after, name), shift, limit)
  }

  prove every worked in all_work(after, name) {
    worked == shift or other_work(before, name, id).has(worked)
  }

  spans.fewer_shifts_stay_within(
    all_work(after, name),
    other_work(before, name, id) + [shift],
    shift,
  )
}

proof fn eligible_shift_is_safe(before: Board, after: Board, name: Str, posting: Posting) {
  spec shift = posting.shift

  require is_eligible(before, name, posting)
  require every it in all_work(after, name) { it == shift or has_shift(before, name, it) }

  claim every other in all_work(before, name) {
    staff.leaves_rest(other, shift, before.ward.rest.between_shifts)
  }

  claim if before.ward.rest.weekly_limit is some(limit) {
    spans.stays_within(all_work(after, name), shift, limit)
  }

  spans.fewer_shifts_stay_within(all_work(after, name), all_work(before, name) + [shift], shift)
}
