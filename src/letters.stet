// What the staff are told.
import zone { Zone }
import ./board { Board }
import ./openings { Opening, Posting }
import ./outbox { Message }
import ./times

pub data Letter { contact: Text, text: Text }

pub fn describe(posting: Posting, local: Zone) -> Text {
  text = "{posting.role}, {times.format_span(posting.shift, local)}"
  if posting.note is some(note) { "{text} ({note})" } else { text }
}

pub fn confirmation(posting: Posting, local: Zone) -> Text {
  "Confirmed: you are working {describe(posting, local)}."
}

pub fn write(board: Board, message: Message, local: Zone) -> Letter {
  opening = board.openings[message.opening]
  offer = opening.offers[message.name]
  id = message.opening
  shift = describe(opening.posting, local)
  text = match message.kind {
    :offer => "Can you cover {shift}? Reply YES {id} or NO {id} by {times.format_moment(offer.expires, local)}."
    :chosen => confirmation(opening.posting, local)
    :moved => "Changed: you are now working {shift}."
    :not_chosen | :canceled if says_off_sick(board, message) =>
      "You are not working {shift}. You are off sick."
    // The times alone wouldn't tell this opening from the shift that they do have.
    :not_chosen | :canceled if board.kept_shift(message.name, id) is some(kept) => {
      news = if message.kind is :canceled { "is canceled" } else { "isn't yours" }
      "You are still working {times.format_span(kept, local)}. A separate opening, {id}, {news}: {shift}."
    }
    :not_chosen => "You are not working {shift}. {why_not(opening, message.name)}"
    :canceled => "Canceled: cover is no longer needed for {shift}."
  }

  Letter { contact: board.ward.staff.get(message.name)?.contact else offer.contact, text }
}

// A notice that's sent late mustn't undo a shift that they've been given since they came back.
fn says_off_sick(board: Board, notice: Message) -> Bool {
  notice.is_sick_call
    and (board.sickness_of(notice.name).is_off_for(board.openings[notice.opening].posting.shift)
      or board.kept_shift(notice.name, notice.opening) is none)
}

fn why_not(opening: Opening, name: Str) -> Text {
  if opening.offers[name].answer is :passed_over { return "It doesn't fit your rota or your rest." }
  if opening.status is :filled(_) {
    "It has gone to someone else."
  } else {
    "The offer has closed."
  }
}
