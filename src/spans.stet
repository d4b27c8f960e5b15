// Stretches of time, such as shifts and leave, and the arithmetic of rest.

pub const week = 168h

// A span includes its start but not its end.
pub data Span { start: Moment, end: Moment } where start < end

pub fn Span.overlaps(self, other: Span) -> Bool { @start < other.end and other.start < @end }

pub fn Span.is_apart_from(self, other: Span, gap: Duration) -> Bool {
  other.start - @end >= gap or @start - other.end >= gap
}

// Joins the spans that overlap, so that a shift that's listed twice is only counted once.
fn merged(take spans: List<Span>) -> List<Span> {
  spans.sort_by(span => span.start)
  var joined = List<Span>()
  for span in spans {
    if joined.last() is some(last) and span.start <= last.end {
      if span.end > last.end {
        joined[joined.size - 1] = Span { start: last.start, end: span.end }
      }
    } else {
      joined.push(span)
    }
  }

  joined
}

fn worked_in_week(shifts: [Span], from: Moment) -> Duration {
  var worked = 0s
  for shift in shifts {
    part = min(shift.end, from + week) - max(shift.start, from)
    if part > 0s { worked += part }
  }

  worked
}

// Returns the most that someone would work in any seven days that touch `extra`, if they worked it
// as well as `shifts`.
pub fn busiest_week(shifts: [Span], extra: Span) -> Duration {
  earliest = extra.start - week
  near = merged(shifts.filter(it => it.end > earliest and it.start < extra.end + week) + [extra])

  // Sliding a week to the start of a shift never loses any work, so only those weeks can be the
  // busiest, apart from the earliest one.
  var most = worked_in_week(near, earliest)
  for shift in near {
    if earliest < shift.start <= extra.start { most = max(most, worked_in_week(near, shift.start)) }
  }

  most
}
