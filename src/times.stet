// Times as the ward writes and reads them, in its own time zone.
import zone { Zone }
import ./spans { Span }

// Something that a person wrote can't be used, and the message tells them why.
pub data BadInput { message: Text }

pub fn parse_moment(text: Str, local: Zone) -> Moment {
  // A date alone would mean its first moment, and so leave the last day out of someone's leave.
  found = if text.contains(":") { zone.parse_iso8601(text) } else { none }
  parsed = found else fail BadInput { message: "\"{text}\" isn't a time such as 2027-03-01T19:30" }

  // Guessing at either of these could take an hour off someone's rest.
  match parsed.moment_in(local) {
    :unique(moment) => moment
    :ambiguous(_, _) => fail BadInput {
      message: "{text} happens twice as the clocks go back, so add its offset, such as +01:00",
    }
    :skipped(_, _) => fail BadInput { message: "{text} is skipped as the clocks go forward" }
  }
}

pub fn parse_span(start_text: Str, end_text: Str, local: Zone) -> Span {
  start = parse_moment(start_text, local)
  end = parse_moment(end_text, local)
  if end <= start {
    fail BadInput { message: "the end, {end_text}, isn't after the start, {start_text}" }
  }

  Span { start, end }
}

pub fn format_moment(moment: Moment, local: Zone) -> Text {
  local.format("%a %-d %b %H:%M", moment)
}

fn format_with_year(moment: Moment, local: Zone) -> Text {
  local.format("%a %-d %b %Y %H:%M", moment)
}

// The year is there so that a mistyped one is noticed.
pub fn format_span(span: Span, local: Zone) -> Text {
  first_day = local.to_local(span.start).date
  last_day = local.to_local(span.end).date
  end = if last_day == first_day {
    local.format("%H:%M", span.end)
  } else if last_day.year == first_day.year {
    format_moment(span.end, local)
  } else {
    format_with_year(span.end, local)
  }

  "{format_with_year(span.start, local)} to {end}"
}

// Writes a length as the ward file does, such as 50h, 45h30m or 45m. It's rounded up, so that
// someone who is over a limit never looks within it.
pub fn format_duration(length: Duration) -> Text {
  rounded = length.round_up(1m)
  hours = rounded / 1h
  minutes = rounded % 1h / 1m
  if hours == 0 { "{minutes}m" } else if minutes == 0 { "{hours}h" } else { "{hours}h{minutes}m" }
}
