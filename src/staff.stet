// The ward's staff, and who may work a shift.
import ./sickness { Sickness }
import ./spans { Span }

pub data Person {
  name: Text,
  contact: Text,  // Only the send command knows what this means.
  roles: List<Text>,
  shifts: List<Span> = [],  // These come from the rota, and don't include cover.
  leave: List<Span> = [],
}

pub data RestRules { between_shifts: Duration, weekly_limit: Duration? = none }
  where between_shifts >= 0s

// Why someone may not work a shift.
pub type Obstacle =
  | not_on_staff
  | wrong_role
  | on_leave
  | off_sick
  | working(Span)
  | too_little_rest(Span)
  | over_weekly_limit(Duration)

// Whichever of the two shifts comes first, the rest is over before the other begins.
pub spec fn leaves_rest(one: Span, other: Span, rest: Duration) -> Bool {
  if one.start <= other.start {
    other.start - one.end >= rest
  } else {
    one.start - other.end >= rest
  }
}

// Returns why this person may not work `shift`, or none if they may. `covers` are the other
// openings that they've been given.
pub fn Person.obstacle(
  self,
  role: Str,
  shift: Span,
  covers: [Span],
  rules: RestRules,
  sickness: Sickness = Sickness {},
) -> Obstacle? {
  spec rota = sickness.unreleased(@shifts)
  spec is_free = @roles.has(role)
    and (every away in @leave { away.end <= shift.start or shift.end <= away.start })
    and (every away in sickness.absences { away.end <= shift.start or shift.end <= away.start })
    and (every other in rota { leaves_rest(other, shift, rules.between_shifts) })
    and (every other in covers { leaves_rest(other, shift, rules.between_shifts) })
  claim (result is none | some(:over_weekly_limit(_))) == is_free
  claim if rules.weekly_limit is none { (result is none) == is_free }

  // Exactly reaching the limit is allowed, and a refusal gives the total of the busiest week.
  spec work = rota + covers + [shift]
  claim if rules.weekly_limit is some(limit) {
    (result is none) == (is_free and spans.stays_within(work, shift, limit))
  }

  claim if result is some(:over_weekly_limit(total)) {
    spans.stays_within(work, shift, total) and spans.reaches(work, shift, total)
  }

  if not @roles.has(role) { return :wrong_role }
  if @leave.any(away => away.overlaps(shift)) { return :on_leave }
  if sickness.is_off_for(shift) { return :off_sick }

  worked = sickness.unreleased(@shifts) + covers
  if worked.first_where(other => other.overlaps(shift)) is some(other) { return :working(other) }
  if worked.first_where(other => not other.is_apart_from(shift, rules.between_shifts))
      is some(other) {
    return :too_little_rest(other)
  }

  limit = try rules.weekly_limit
  busiest = spans.busiest_week(worked, shift)
  if busiest > limit { :over_weekly_limit(busiest) } else { none }
}
