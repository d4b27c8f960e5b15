// Values that the tests share. Times are counted in hours from Monday 2027-03-01 00:00 UTC.
import ./spans { Span }
import ./staff { Person }

pub fn hour(count: Int) -> Moment { Moment.from_seconds(1_803_859_200) + 1h * count }

pub fn hours(from: Int, to: Int) -> Span { Span { start: hour(from), end: hour(to) } }

pub fn nurse(name: Str) -> Person { Person { name, contact: "{name}@ward", roles: ["nurse"] } }
