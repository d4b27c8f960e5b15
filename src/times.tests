import ./helpers { hour, hours }

fn london() -> Zone {
  zone.parse_posix("GMT0BST,M3.5.0/1,M10.5.0") else panic("that's a zone")
}

test "a night when the clocks change is an hour shorter or longer" {
  spring = parse_span("2027-03-27T20:00", "2027-03-28 08:00", london())
  autumn = parse_span("2027-10-30T20:00", "2027-10-31T08:00", london())
  expect spring.end - spring.start == 11h and autumn.end - autumn.start == 13h
}

test "a time that the clocks skip or repeat needs an offset" {
  expect parse_moment(each("2027-03-28T01:30", "2027-10-31T01:30"), london()) fails BadInput { .. }
  expect "{parse_moment("2027-10-31T01:30+01:00", london())}" == "2027-10-31T00:30:00.000Z"
}

test "a span has to end at a time of day after its start" {
  expect parse_span(
    "2027-03-01T07:00",
    each("2027-03-01T07:00", "soon", "", "2027-03-02"),
    london(),
  ) fails BadInput { .. }
}

test "a span names its last day only if that's another day" {
  expect parse_moment("2027-03-01T07:00", london()) == hour(7)
  expect format_span(hours(7, 19), london()) == "Mon 1 Mar 2027 07:00 to 19:00"
  expect format_span(hours(19, 31), london()) == "Mon 1 Mar 2027 19:00 to Tue 2 Mar 07:00"
}

test "a span that ends in another year names that year" {
  expect format_span(parse_span("2027-03-05T19:00", "2028-03-06T07:00", london()), london())
    == "Fri 5 Mar 2027 19:00 to Mon 6 Mar 2028 07:00"
}

test "spans that end on different days never read the same" {
  // That's long enough for each date to fall on the same weekday again.
  texts = List.filled_by(366 * 12, day => format_span(hours(7, 19 + 24 * day), london()))
  expect Set.of(texts).size == texts.size
}

test format_duration {
  1us       => "1m"
  59m + 1us => "1h"
  48h       => "48h"
  48h + 1us => "48h1m"
  45h + 30m => "45h30m"
  168h      => "168h"
}
