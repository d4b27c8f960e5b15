// What the staff are told.
import zone { Zone }
import ./board { Board }
import ./openings { Opening, Posting }
import ./outbox { Message }
import ./reminders
import ./spans { Span }
import ./times

pub data Letter {
  contact: Text,
  text: Text,
  shift: Span,  // the times that it gives for the opening
}

pub fn describe(posting: Posting, local: Zone) -> Text {
  text = "{posting.role}, {times.format_span(posting.shift, local)}"
  if posting.note is some(note) { "{text} ({note})" } else { text }
}

pub fn confirmation(posting: Posting, local: Zone) -> Text {
  "Confirmed: you are working {describe(posting, local)}."
}

pub fn write(board: Board, message: Message, local: Zone) -> Letter {
  opening = board.openings[message.opening]
  offer = opening.offers[message.name]
  id = message.opening
  named = opening.times_for(message.name)
  posting = Posting { ..opening.posting, shift: named.shift }
  job = describe(posting, local)
  var text = match message.kind {
    :offer => "Can you cover {job}? Reply YES {id} or NO {id} by {times.format_moment(offer.expires, local)}."
    :chosen => confirmation(posting, local)
    :moved => "Changed: you are now working {job}."
    // The times alone wouldn't tell this opening from the shift that they do have.
    _ if reminders.for_notice(board, message) is some(kept) => {
      news = if message.kind is :canceled { "is canceled" } else { "isn't yours" }
      "You are still working {times.format_span(kept, local)}. A separate opening, {id}, {news}: {job}."
    }
    :not_chosen | :canceled if message.is_sick_call =>
      "You are not working {job}. You are off sick."
    :not_chosen => "You are not working {job}. {why_not(opening, message.name)}"
    :canceled => "Canceled: cover is no longer needed for {job}."
  }

  if named.moved_from is some(earlier) {
    text += " It was moved from {times.format_span(earlier, local)}."
  }

  contact = board.ward.staff.get(message.name)?.contact else offer.contact
  Letter { contact, text, shift: named.shift }
}

fn why_not(opening: Opening, name: Str) -> Text {
  if opening.offers[name].answer is :passed_over { return "It doesn't fit your rota or your rest." }
  if opening.status is :filled(_) {
    "It has gone to someone else."
  } else {
    "The offer has closed."
  }
}
