// The ward's staff, and who may work a shift.
import ./sickness { Sickness }
import ./spans { Span }

pub data Person {
  name: Text,
  contact: Text,  // Only the send command knows what this means.
  roles: List<Text>,
  shifts: List<Span> = [],  // These come from the rota, and don't include cover.
  leave: List<Span> = [],
}

pub data RestRules { between_shifts: Duration, weekly_limit: Duration? = none }
  where between_shifts >= 0s

// Why someone may not work a shift.
pub type Obstacle =
  | not_on_staff
  | wrong_role
  | on_leave
  | off_sick
  | working(Span)
  | too_little_rest(Span)
  | over_weekly_limit(Duration)

// Whichever of the two shifts comes first, the rest is over before the other begins.
pub spec fn leaves_rest(one: Span, other: Span, rest: Duration) -> Bool {
  if one.start <= other.start {
    other.start - one.end >= rest
  } else {
    one.start - other.end >= rest
  }
}

// Returns why this person may not work a shift whatever else they work, or none if they may.
pub fn Person.obstacle(self, role: Str, shift: Span, sickness: Sickness) -> Obstacle? {
  claim (result is none)
    == (@roles.has(role)
      and (every away in @leave { away.end <= shift.start or shift.end <= away.start })
      and (every away in sickness.absences { away.end <= shift.start or shift.end <= away.start }))
  claim result is not some(:over_weekly_limit(_))

  if not @roles.has(role) { return :wrong_role }
  if @leave.any(away => away.overlaps(shift)) { return :on_leave }
  if sickness.is_off_for(shift) { :off_sick } else { none }
}

// Returns the rule that someone would break by adding `shift` to their `work`, if there is one.
pub fn RestRules.obstacle(self, work: [Span], shift: Span) -> Obstacle? {
  spec is_rested = every other in work { leaves_rest(other, shift, @between_shifts) }
  claim (result is none | some(:over_weekly_limit(_))) == is_rested
  claim if @weekly_limit is none { (result is none) == is_rested }

  // Exactly reaching the limit is allowed, and a refusal gives the total of the busiest week.
  claim if @weekly_limit is some(limit) {
    (result is none) == (is_rested and spans.stays_within(work + [shift], shift, limit))
  }

  claim if result is some(:over_weekly_limit(total)) {
    spans.stays_within(work + [shift], shift, total) and spans.reaches(work + [shift], shift, total)
  }

  if work.first_where(other => other.overlaps(shift)) is some(other) { return :working(other) }
  if work.first_where(other => not other.is_apart_from(shift, @between_shifts)) is some(other) {
    return :too_little_rest(other)
  }

  limit = try @weekly_limit
  busiest = spans.busiest_week(work, shift)
  if busiest > limit { :over_weekly_limit(busiest) } else { none }
}
