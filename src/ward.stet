// What the manager says about the ward, and the JSON file that she says it in.
import json { Json }
import time
import unicode
import zone { Zone }
import ./ladder { Ladder, RoundSize, Stage }
import ./staff { Person, RestRules }
import ./times { BadInput }

pub data Ward {
  staff: Map<Text, Person>,  // by name, in the file's order
  rest: RestRules,
  ladder: Ladder = Ladder.usual(),
  tie_window: Duration = usual_tie_window,  // Replies this close together are simultaneous.
}

const usual_tie_window = 30s

data WardFile is Json {
  min_rest: Text,
  weekly_limit: Text?,
  tie_window: Text?,
  rounds: List<StageEntry>?,
  staff: List<PersonEntry>,
}

data StageEntry { until: Text, ask: RoundSize, open_for: Text }

data PersonEntry {
  name: Text,
  contact: Text,
  roles: List<Text>,
  shifts: List<(Text, Text)> = [],
  leave: List<(Text, Text)> = [],
}

pub fn parse(text: Str, local: Zone) -> Ward {
  // Strictly, since a misspelled rule would otherwise be no rule at all.
  file = json.decode_strict<WardFile>(text) catch e { fail BadInput { message: "{e}" } }

  var rest = RestRules { between_shifts: parse_duration("min_rest", file.min_rest) }
  if file.weekly_limit is some(limit) { rest.weekly_limit = parse_duration("weekly_limit", limit) }

  var ward = Ward { staff: parse_staff(file.staff, local), rest }
  if file.rounds is some(rounds) { ward.ladder = parse_ladder(rounds) }
  if file.tie_window is some(window) { ward.tie_window = parse_duration("tie_window", window) }
  ward
}

fn parse_duration(field: Str, text: Str) -> Duration {
  claim if succeeds { result >= 0s }

  if time.parse_duration(text) is some(duration) and duration >= 0s { return duration }
  fail BadInput { message: "{field} has to be a length of time, such as 11h or 37h30m" }
}

fn parse_ladder(entries: [StageEntry]) -> Ladder {
  var stages = List<Stage>()
  for entry in entries {
    open_for = parse_duration("open_for", entry.open_for)
    if open_for == 0s { fail BadInput { message: "open_for can't be zero" } }
    stages.push(Stage { until: parse_duration("until", entry.until), ask: entry.ask, open_for })
  }

  if not ladder.is_widening(stages) {
    fail BadInput {
      message: "each of the rounds has to be nearer the shift than the last, and no smaller",
    }
  }

  Ladder { stages }
}

fn parse_staff(entries: [PersonEntry], local: Zone) -> Map<Text, Person> {
  var people = Map<Text, Person>(), seen = Set<Text>()
  for entry in entries {
    check_label("a name", entry.name)

    // Two entries for one person would each have their own rest.
    if not seen.add(unicode.name_key(entry.name)) {
      fail BadInput { message: "{entry.name} is listed twice" }
    }

    people[entry.name] = parse_person(entry, local) catch e {
      fail BadInput { message: "{entry.name}: {e.message}" }
    }
  }

  people
}

fn parse_person(entry: PersonEntry, local: Zone) -> Person {
  check_label("a contact", entry.contact)
  for role in entry.roles { check_label("a role", role) }

  Person {
    name: entry.name,
    contact: entry.contact,
    roles: entry.roles,
    shifts: entry.shifts.map(((start, end)) => times.parse_span(start, end, local)),
    leave: entry.leave.map(((start, end)) => times.parse_span(start, end, local)),
  }
}

// Labels end up on the manager's terminal, and in the send command's environment.
pub fn check_label(what: Str, text: Str) {
  if text.is_blank() or text.char_list().any(char => char.is_unsafe_to_print()) {
    fail BadInput { message: "{what} has to be one line of plain text" }
  }
}
