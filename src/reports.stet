// What the manager sees.
import unicode
import zone { Zone }
import ./board { Board }
import ./history { Event }
import ./letters
import ./openings { Opening, Posting }
import ./outbox { Kind }
import ./reasons
import ./spans
import ./times

pub fn list(board: Board, local: Zone, now: Moment) -> Text {
  on_rota = rota_warnings(board, local, now)
  if board.openings.is_empty() { return with_warnings("There are no openings.", on_rota) }

  var rows = List<List<Text>>(), problems = List<Warning>()
  for id in board.openings.keys().sorted_by(id => board.openings[id].posting.shift.start) {
    opening = board.openings[id]
    rows.push(["{id}", letters.describe(opening.posting, local), standing(opening)])
    problems.extend(warnings(board, id, local, now))
  }

  with_warnings(unicode.format_table(rows, [:right]).trim_end(), problems + on_rota)
}

pub fn title(id: Int, posting: Posting, local: Zone) -> Text {
  "Opening {id}: {letters.describe(posting, local)}"
}

pub fn show(id: Int, opening: Opening, problems: [Warning], local: Zone) -> Text {
  heading = "{title(id, opening.posting, local)}\n{standing(opening)}"
  rows: List<List<Text>> = opening.history.map(entry => [
    times.format_moment(entry.at, local),
    describe(entry.event, local),
  ])
  "{with_warnings(heading, problems)}\n\n{unicode.format_table(rows, []).trim_end()}"
}

pub fn rotation(board: Board) -> Text {
  names = board.ward.staff.keys()
  if names.is_empty() { return "There are no staff." }
  board.rotation.in_order(names).join("\n")
}

// What the manager has to put right herself.
pub data Warning { name: Text, problem: Text }

pub fn with_warnings(text: Str, problems: [Warning]) -> Text {
  "{text}{problems.map(it => "\nWarning: {it.name} {it.problem}").join("")}"
}

pub fn all_warnings(board: Board, local: Zone, now: Moment) -> List<Warning> {
  board.openings.keys().flat_map(id => warnings(board, id, local, now))
    + rota_warnings(board, local, now)
}

pub fn warnings(board: Board, id: Int, local: Zone, now: Moment) -> List<Warning> {
  var found = List<Warning>()
  opening = board.openings[id]
  if now < opening.posting.shift.end
      and opening.status is :filled(name)
      and board.obstacle_to_keep(name, opening.posting) is some(obstacle) {
    problem = "can no longer work opening {id}: {reasons.of_obstacle(obstacle, local)}"
    found.push(Warning { name, problem })
  }

  for message in board.outbox.messages {
    if message.opening == id and message.failures > 0 and board.is_wanted(message, now) {
      problem = "hasn't been told {news(message.kind)} (opening {id})"
      warning = Warning { name: message.name, problem }

      // Each move has a notice of its own, but one warning does for them all.
      if message.kind is :moved { found.push_unique(warning) } else { found.push(warning) }
    }
  }

  found
}

// A rota shift with a cover's very same times is that cover, which has a warning of its own.
fn rota_warnings(board: Board, local: Zone, now: Moment) -> List<Warning> {
  var found = List<Warning>()
  for name, _ in board.ward.staff {
    sickness = board.sickness.get(name) else continue
    missed = board.rota(name).filter(shift => now < shift.end and sickness.is_off_for(shift))
    for shift in spans.in_order(missed) {
      if board.cover_times(name).has(shift) { continue }
      problem = "is off sick, but is down to work {times.format_span(shift, local)}"
      found.push(Warning { name, problem })
    }

    found.extend(corrected_shift_warnings(board, name, local, now))
  }

  found
}

// A released shift that's loaded with other times looks like a new one, so two people may have it.
pub fn corrected_shift_warnings(
  board: Board,
  name: Str,
  local: Zone,
  now: Moment,
) -> List<Warning> {
  var found = List<Warning>()
  listed = board.ward.staff[name].shifts
  for released in board.sickness_of(name).released_shifts {
    if listed.has(released) { continue }
    for shift in spans.in_order(listed.filter(it => it.overlaps(released) and now < it.end)) {
      id = board.latest_opening(name, released) else continue
      if board.openings[id].status is not :open | :filled(_) { continue }
      hours = times.format_span(shift, local)
      problem = "has {hours} on the rota, which opening {id} may already cover"
      found.push(Warning { name, problem })
    }
  }

  found
}

fn standing(opening: Opening) -> Text {
  match opening.status {
    :open => "Open: {progress(opening)}"
    :filled(name) => "Filled by {name}"
    :unfilled => "Unfilled"
    :canceled => "Canceled"
  }
}

fn progress(opening: Opening) -> Text {
  volunteers = opening.volunteers()
  if not volunteers.is_empty() {
    return "about to settle, after a yes from {volunteers.join(", ")}"
  }

  names = opening.offers.keys()
  awaited = names.filter(name => opening.offers[name].is_awaited())
  if not awaited.is_empty() { return "waiting for {awaited.join(", ")}" }

  unreached = names.filter(name => opening.offers[name].is_unreached())
  if unreached.is_empty() {
    "nobody can be asked now"
  } else {
    "can't reach {unreached.join(", ")}"
  }
}

table news(kind: Kind) -> Str {
  :offer      => "of the opening"
  :chosen     => "that the shift is theirs"
  :not_chosen => "that the shift isn't theirs"
  :canceled   => "that it's canceled"
  :moved      => "that it's moved"
}

fn describe(event: Event, local: Zone) -> Text {
  match event {
    :posted => "posted"
    :released(name) => "posted, since {name} is off sick"
    :round_began(number, size) => "round {number}, for up to {size.with_noun("person", "people")}"
    :skipped(name, obstacle) => "skipped {name}: {reasons.of_obstacle(obstacle, local)}"
    :asked(name, expires) =>
      "asked {name}: next in the rotation, and has until {times.format_moment(expires, local)}"
    :not_asked(name, reason) => "couldn't ask {name}, who keeps their place: {reason}"
    :expired(name) => "{name} didn't answer in time"
    :said_yes(name) => "{name} said yes"
    :said_no(name) => "{name} said no"
    :yes_refused(name, refusal) => "{name} said yes, but {reasons.of_refusal(refusal)}"
    :passed_over(name, obstacle) => "passed over {name}: {reasons.of_obstacle(obstacle, local)}"
    :chosen(name, []) => "chose {name}: the only yes that stood"
    :chosen(name, others) => "chose {name}: earlier in the rotation than {others.join(", ")}"
    :told(name, kind) => "told {name} {news(kind)}"
    :not_told(name, kind, reason) => "couldn't tell {name} {news(kind)}: {reason}"
    :moved(from) => "moved from {times.format_span(from, local)}"
    :canceled => "canceled"
    :left_unfilled => "the shift began without cover"
  }
}
