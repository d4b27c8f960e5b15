// Answers the requests that come through the socket.
import io
import json
import zone { Zone }
import ./board { Board }
import ./folders { Replaced }
import ./history { Refusal }
import ./letters
import ./openings { Posting }
import ./protocol { From, Post, Reply, Request }
import ./reasons
import ./reminders
import ./reports
import ./schedule
import ./sick_calls { CallRefusal }
import ./spans { Span }
import ./staff { Obstacle }
import ./store { Store }
import ./times { BadInput }
import ./ward { Ward }

pub fn answer(edit store: Store, line: [u8], local: Zone, now: Moment) -> Reply {
  request = json.decode_strict<Request>(line) catch e {
    return Reply { result: :invalid, text: "that isn't a request: {e}" }
  }

  carry_out(edit store, request, local, now) catch e {
    match e {
      BadInput(bad) => Reply { result: :invalid, text: bad.message }
      io.Error(cause) => Reply { result: :failed, text: "the daemon's disk failed: {cause}" }
      Replaced(replaced) => fail replaced
    }
  }
}

fn carry_out(edit store: Store, request: Request, local: Zone, now: Moment) -> Reply {
  match request {
    :load(given) => {
      loaded = ward.parse(given.ward_file, local)
      change(edit store, now, (edit board) => load(edit board, loaded, local, now))
    }
    :post(given) => {
      posting = parse_posting(given, local)
      change(edit store, now, (edit board) => post(edit board, posting, given.another, local, now))
    }
    :move(given) => {
      shift = times.parse_span(given.start, given.end, local)
      change(edit store, now, (edit board) => move(edit board, given.opening, shift, local, now))
    }
    :cancel(about) =>
      change(edit store, now, (edit board) => cancel(edit board, about.opening, now))
    :sick(given) => {
      absence = times.parse_span(given.start, given.end, local)
      change(edit store, now, (edit board) => sick(edit board, given.name, absence, local, now))
    }
    :back(given) =>
      change(edit store, now, (edit board) => back(edit board, given.name, local, now))
    :accept(from) => change(edit store, now, (edit board) => accept(edit board, from, local, now))
    :decline(from) => change(edit store, now, (edit board) => decline(edit board, from, local, now))
    :list => done(reports.list(store.board, local, now))
    :show(about) => show(store, about.opening, local, now)
    :rotation => done(reports.rotation(store.board))
  }
}

// Whatever fell due before a request arrived happens before it.
fn change(edit store: Store, now: Moment, update: fn(edit Board) -> Reply) -> Reply {
  count = store.board.openings.size
  reply = store.change((edit board) => {
    schedule.advance(edit board, now)
    update(edit board)
  })

  // Only a posting makes the board grow. It also shows that the clock hasn't jumped past that
  // shift, and a jump far ahead would make cover that's still to come look old.
  if store.board.openings.size > count {
    store.archive_old(now) catch io.Error(e) { Log.line("can't archive old openings yet: {e}") }
  }

  reply
}

fn done(take text: Text) -> Reply { Reply { result: :done, text } }
fn refused(take text: Text) -> Reply { Reply { result: :refused, text } }

fn load(edit board: Board, loaded: Ward, local: Zone, now: Moment) -> Reply {
  board.load(loaded)
  problems = reports.all_warnings(board, local, now)
  done(reports.with_warnings("Loaded {loaded.staff.size.with_noun("person", "people")}.", problems))
}

fn parse_posting(given: Post, local: Zone) -> Posting {
  if given.note is some(note) { ward.check_label("a note", note) }
  Posting {
    role: given.role,
    shift: times.parse_span(given.start, given.end, local),
    note: given.note,
  }
}

fn post(edit board: Board, posting: Posting, is_another: Bool, local: Zone, now: Moment) -> Reply {
  id = board.post(posting, is_another, now) catch refusal {
    return refused(match refusal {
      :has_begun => "that shift has begun, so post the part of it that's still to come"
      :unknown_role => "nobody on the staff has the role \"{posting.role}\""
      :duplicate(other) => "opening {other} is for that shift, so add --another if you need two"
    })
  }

  Reply { result: :done, text: reports.title(id, posting, local), opening: id }
}

fn no_such_opening(id: Int) -> Reply { refused("opening {id} isn't on the board") }

fn show(store: Store, id: Int, local: Zone, now: Moment) -> Reply {
  if store.board.openings.get(id) is some(opening) {
    return done(reports.show(id, opening, reports.warnings(store.board, id, local, now), local))
  }

  archived = store.archived(id) else return no_such_opening(id)
  done(reports.show(id, archived, [], local))
}

fn move(edit board: Board, id: Int, shift: Span, local: Zone, now: Moment) -> Reply {
  if not board.openings.has(id) { return no_such_opening(id) }
  board.move(id, shift, now) catch refusal {
    return refused(match refusal {
      :not_filled => "opening {id} isn't filled, so there's no cover to move"
      :has_begun => "opening {id} has begun"
      :start_has_come => "the new start has come"
      :ineligible(name, obstacle) => {
        reason = reasons.of_obstacle(obstacle, local)
        "{name} can't work those times: {reason}{rota_hint(board, name, id, obstacle)}"
      }
    })
  }

  Reply { result: :done, text: reports.title(id, board.openings[id].posting, local), opening: id }
}

// Without this, a cover that's also on the rota would seem to be in its own way.
fn rota_hint(board: Board, name: Str, id: Int, obstacle: Obstacle) -> Str {
  is_about_work = obstacle is :working(_) | :too_little_rest(_) | :over_weekly_limit(_)
  if is_about_work and board.rota(name).has(board.openings[id].posting.shift) {
    " (this cover is also on their rota, where it counts until you take it off)"
  } else {
    ""
  }
}

fn cancel(edit board: Board, id: Int, now: Moment) -> Reply {
  if not board.openings.has(id) { return no_such_opening(id) }
  done(
    if board.cancel(id, now) {
      "Opening {id} is canceled."
    } else {
      "Opening {id} was already canceled."
    }
  )
}

fn refuse_call(name: Str, refusal: CallRefusal) -> Reply {
  refused(match refusal {
    :has_ended => "that absence has ended"
    :not_on_staff => "nobody on the staff is called \"{name}\""
    :has_no_role => "{name} has no role to find cover for"
  })
}

fn sick(edit board: Board, name: Str, absence: Span, local: Zone, now: Moment) -> Reply {
  ids = sick_calls.call_in(edit board, name, absence, now) catch e { return refuse_call(name, e) }
  var lines: List<Text> = ["{name} is off sick {times.format_span(absence, local)}."]
  for id in ids {
    lines.push(reports.title(id, board.openings[id].posting, local))
  }

  problems = reports.all_warnings(board, local, now).filter(warning => warning.name == name)
  done(reports.with_warnings(lines.join("\n"), problems))
}

fn back(edit board: Board, name: Str, local: Zone, now: Moment) -> Reply {
  decisions = sick_calls.come_back(edit board, name, now) catch e { return refuse_call(name, e) }
  var lines: List<Text> = ["{name} is back."]
  for decision in decisions {
    lines.push(match decision {
      :working_again(shift) => "Working again: {times.format_span(shift, local)}"
      :still_released(shift, id) =>
        "Still released: {times.format_span(shift, local)} (opening {id})"
    })
  }

  problems = reports.corrected_shift_warnings(board, name, local, now)
  done(reports.with_warnings(lines.join("\n"), problems))
}

fn refuse_reply(board: Board, from: From, refusal: Refusal, local: Zone) -> Reply {
  reason = reasons.of_refusal(refusal)
  if reminders.for_refusal(board, from.name, from.opening, refusal) is some(kept) {
    return refused("{reason}, but you are still working {times.format_span(kept, local)}")
  }

  refused(reason)
}

fn accept(edit board: Board, from: From, local: Zone, now: Moment) -> Reply {
  id = from.opening
  if not board.openings.has(id) { return no_such_opening(id) }
  board.accept(id, from.name, now) catch e {
    match e {
      Refusal(:already_chosen) => {}  // A repeated yes gets the same answer.
      Refusal(refusal) => return refuse_reply(board, from, refusal, local)
      Obstacle(obstacle) => return refused(reasons.of_obstacle(obstacle, local))
    }
  }

  schedule.advance(edit board, now)
  opening = board.openings[id]
  match opening.refusal(from.name, now) {
    some(:already_chosen) => Reply {
      result: :chosen,
      text: letters.confirmation(opening.posting, local),
    }
    some(refusal) => refuse_reply(board, from, refusal, local)
    none => Reply {
      result: :pending,
      text: "Noted, but not confirmed yet. A message will follow shortly.",
    }
  }
}

fn decline(edit board: Board, from: From, local: Zone, now: Moment) -> Reply {
  if not board.openings.has(from.opening) { return no_such_opening(from.opening) }
  board.decline(from.opening, from.name, now) catch refusal {
    return refuse_reply(board, from, refusal, local)
  }

  done("Noted. You won't be asked about this opening again.")
}
