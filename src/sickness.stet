// What sick calls have recorded about one person. It's kept apart from the ward, which each load
// replaces.
import ./spans { Span }

pub data Sickness { absences: List<Span> = [] }

pub fn Sickness.is_off_for(self, shift: Span) -> Bool { @absences.any(it => it.overlaps(shift)) }
