// Values that the tests share. Times are counted in hours from Monday 2027-03-01 00:00 UTC.
import time
import ./spans { Span }
import ./staff { Person }

pub fn hour(count: Int) -> Moment { Moment.from_seconds(1_803_859_200) + 1h * count }

pub fn hours(from: Int, to: Int) -> Span { Span { start: hour(from), end: hour(to) } }

// Reads a day and a time in March 2031, such as "03T15:00".
pub fn in_march(text: Str) -> Moment {
  time.parse("2031-03-{text}:00Z") else panic("a test gives a real time")
}

pub fn nurse(name: Str) -> Person { Person { name, contact: "{name}@ward", roles: ["nurse"] } }

const word_breaks = ascii_set(" \n,:;()?")

// Returns the lengths of time in a text that people read, and expects each to be in hours and
// minutes, with no part that's zero.
pub fn read_lengths(text: Str) -> List<Duration> {
  var lengths = List<Duration>()
  for part in text.split_in(word_breaks) {
    word = part.trim_suffix(".")
    if word.to_int() is not none { continue }
    length = time.parse_duration(word) else continue
    parts = ["{length / 1h}h", "{length % 1h / 1m}m"]
    expect word == parts.filter(it => not it.starts_with("0")).join("")
    lengths.push(length)
  }

  lengths
}
