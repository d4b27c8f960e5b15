// Stretches of time, such as shifts and leave, and the arithmetic of rest.
part proofs/spans

pub const week = 168h

// A span includes its start but not its end.
pub data Span { start: Moment, end: Moment } where start < end

pub fn Span.overlaps(self, other: Span) -> Bool { @start < other.end and other.start < @end }

pub fn Span.is_apart_from(self, other: Span, gap: Duration) -> Bool {
  other.start - @end >= gap or @start - other.end >= gap
}

// Returns each of the spans once, by start and then by end.
pub fn in_order(spans: [Span]) -> List<Span> {
  claim every span: Span { result.has(span) == spans.has(span) }
  claim result.all_distinct(span => span)

  Set.of(spans).keys().sorted_by(span => (span.start, span.end))
}

// The claims count time in microseconds since 1970, one microsecond at a time.
pub spec fn is_working(shifts: [Span], at: Int) -> Bool {
  any shift in shifts { shift.start.micros() <= at < shift.end.micros() }
}

pub spec fn time_worked(shifts: [Span], from: Int, to: Int) -> Int {
  decreases to - from

  if to <= from { return 0 }
  time_worked(shifts, from, to - 1) + Int(is_working(shifts, to - 1))
}

pub spec fn week_total(shifts: [Span], from: Int) -> Int {
  time_worked(shifts, from, from + week.micros())
}

pub spec fn week_touches(from: Int, shift: Span) -> Bool {
  from < shift.end.micros() and shift.start.micros() < from + week.micros()
}

// No seven days that touch `shift` hold more than `most` of these shifts.
pub spec fn stays_within(shifts: [Span], shift: Span, most: Duration) -> Bool {
  every from: Int {
    if week_touches(from, shift) { week_total(shifts, from) <= most.micros() }
  }
}

// Some seven days that touch `shift` hold just this much of them.
pub spec fn reaches(shifts: [Span], shift: Span, total: Duration) -> Bool {
  any from: Int {
    week_touches(from, shift) and week_total(shifts, from) == total.micros()
  }
}

// Joins the spans that overlap, so that a shift that's listed twice is only counted once.
fn merged(take spans: List<Span>) -> List<Span> {
  claim are_separate(result)
  claim every at: Int { is_working(result, at) == is_working(old spans, at) }

  spans.sort_by(span => span.start)
  var joined = List<Span>()
  for done, span in spans {
    invariant every earlier in joined {
      every later in spans[done..] { earlier.start <= later.start }
    }

    invariant every at: Int { is_working(joined, at) == is_working(spans[..done], at) }

    if joined.last() is some(last) and span.start <= last.end {
      if span.end > last.end {
        joined[joined.size - 1] = Span { start: last.start, end: span.end }
      }
    } else {
      joined.push(span)
    }
  }

  joined
}

fn worked_in_week(shifts: [Span], from: Moment) -> Duration {
  proved require are_separate(shifts)
  claim result.micros() == week_total(shifts, from.micros())

  var worked = 0s
  for done, shift in shifts {
    // The shifts are separate, so adding up their parts counts no moment twice.
    invariant worked.micros() == week_total(shifts[..done], from.micros())

    proof next_shift_adds(shifts, done, from.micros(), from.micros() + week.micros())
    proof never_more_than_all(shifts[..done + 1], from.micros(), from.micros() + week.micros())
    part = min(shift.end, from + week) - max(shift.start, from)
    if part > 0s { worked += part }
  }

  worked
}

// Returns the most that someone would work in any seven days that touch `extra`, if they worked it
// as well as `shifts`.
pub fn busiest_week(shifts: [Span], extra: Span) -> Duration {
  claim stays_within(shifts + [extra], extra, result)
  claim reaches(shifts + [extra], extra, result)

  earliest = extra.start - week
  near = merged(shifts.filter(it => it.end > earliest and it.start < extra.end + week) + [extra])

  // Sliding a week to the start of a shift never loses any work, so only those weeks can be the
  // busiest, apart from the earliest one.
  var most = worked_in_week(near, earliest)
  spec var best = earliest
  for done, shift in near {
    invariant earliest <= best <= extra.start and week_total(near, best.micros()) == most.micros()
    invariant week_total(near, earliest.micros()) <= most.micros()
    invariant every tried in near[..done] {
      if earliest < tried.start <= extra.start {
        week_total(near, tried.start.micros()) <= most.micros()
      }
    }

    if earliest < shift.start <= extra.start {
      spec best = if week_total(near, shift.start.micros()) > most.micros() {
        shift.start
      } else {
        best
      }

      most = max(most, worked_in_week(near, shift.start))
    }
  }

  proof is_busiest(shifts + [extra], near, extra, most, best)
  most
}
