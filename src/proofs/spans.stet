// Why `busiest_week` only has to try a few weeks.
part of spans

spec fn are_separate(spans: [Span]) -> Bool {
  every later in 0..spans.size {
    every earlier in 0..later { spans[earlier].end < spans[later].start }
  }
}

proof fn never_more_than_all(shifts: [Span], from: Int, to: Int) {
  require from <= to
  claim 0 <= time_worked(shifts, from, to) <= to - from
}

proof fn next_shift_adds(shifts: [Span], done: Int, from: Int, to: Int) {
  require are_separate(shifts), 0 <= done < shifts.size

  spec part = min(shifts[done].end.micros(), to) - max(shifts[done].start.micros(), from)
  claim time_worked(shifts[..done + 1], from, to)
    == time_worked(shifts[..done], from, to) + max(part, 0)

  decreases to - from

  if from < to { next_shift_adds(shifts, done, from, to - 1) }
}

proof fn week_slides(shifts: [Span], from: Int) {
  claim week_total(shifts, from + 1)
    == week_total(shifts, from)
      - Int(is_working(shifts, from))
      + Int(is_working(shifts, from + week.micros()))
}

// A week that begins during a shift loses nothing by beginning earlier in it.
proof fn earlier_in_shift(shifts: [Span], shift: Span, earlier: Int, from: Int) {
  require shifts.has(shift), shift.start.micros() <= earlier <= from < shift.end.micros()
  claim week_total(shifts, from) <= week_total(shifts, earlier)
  decreases from - earlier

  if earlier < from { earlier_in_shift(shifts, shift, earlier, from - 1) }
}

// A week that begins between shifts loses nothing by beginning later.
proof fn no_week_is_busier(near: [Span], extra: Span, most: Int, from: Int) {
  spec earliest = extra.start - week

  require are_separate(near), week_touches(from, extra)
  require every at in extra.start.micros()..extra.end.micros() { is_working(near, at) }
  require week_total(near, earliest.micros()) <= most
  require every shift in near {
    if earliest < shift.start <= extra.start { week_total(near, shift.start.micros()) <= most }
  }

  claim week_total(near, from) <= most

  decreases extra.end.micros() - from

  if near.first_where(it => it.start.micros() <= from < it.end.micros()) is some(shift) {
    prove not is_working(near, shift.start.micros() - 1)
    earlier_in_shift(near, shift, max(shift.start, earliest).micros(), from)
  } else {
    no_week_is_busier(near, extra, most, from + 1)
  }
}

// The spans hold the same work as `shifts`, in each week that touches `extra`.
spec fn agree_near(near: [Span], shifts: [Span], extra: Span) -> Bool {
  every at in extra.start.micros() - week.micros()..extra.end.micros() + week.micros() {
    is_working(near, at) == is_working(shifts, at)
  }
}

proof fn is_busiest(shifts: [Span], near: [Span], extra: Span, most: Duration, best: Moment) {
  spec earliest = extra.start - week

  require are_separate(near), shifts.has(extra), agree_near(near, shifts, extra)
  require earliest <= best <= extra.start, week_total(near, best.micros()) == most.micros()
  require week_total(near, earliest.micros()) <= most.micros()
  require every shift in near {
    if earliest < shift.start <= extra.start {
      week_total(near, shift.start.micros()) <= most.micros()
    }
  }

  claim stays_within(shifts, extra, most) and reaches(shifts, extra, most)

  prove every from: Int {
    if week_touches(from, extra) { week_total(shifts, from) <= most.micros() }
  } by {
    no_week_is_busier(near, extra, most.micros(), from)
  }

  // The earliest week ends just as `extra` begins, but the one a microsecond later is as busy.
  week_slides(near, best.micros())
}

pub proof fn fewer_shifts_stay_within(fewer: [Span], more: [Span], extra: Span) {
  require every shift in fewer { more.has(shift) }
  claim every most: Duration {
    if stays_within(more, extra, most) { stays_within(fewer, extra, most) }
  }
}
