// What sick calls have recorded about one person. It's kept apart from the ward, which each load
// replaces.
import ./spans { Span }

pub data Sickness {
  absences: List<Span> = [],
  released_shifts: Set<Span> = Set(),  // from their rota
  released_covers: Set<Span> = Set(),
}

pub fn Sickness.is_off_for(self, shift: Span) -> Bool { @absences.any(it => it.overlaps(shift)) }

// A rota shift with a cover's very same times is taken to be that cover.
pub fn Sickness.has_released(self, shift: Span) -> Bool {
  @released_shifts.has(shift) or @released_covers.has(shift)
}

pub fn Sickness.unreleased(self, shifts: [Span]) -> List<Span> {
  claim every shift: Span {
    result.has(shift) == (shifts.has(shift) and not @has_released(shift))
  }

  // Each round asks this of everyone, and most have released nothing.
  if @released_shifts.is_empty() and @released_covers.is_empty() { return shifts }
  shifts.filter(shift => not @has_released(shift))
}
