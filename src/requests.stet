// Answers the requests that come through the socket.
import io
import json
import zone { Zone }
import ./board { Board }
import ./letters
import ./openings { Posting }
import ./protocol { Post, Reply, Request }
import ./schedule
import ./store { Store }
import ./times { BadInput }
import ./ward { Ward }

pub fn answer(edit store: Store, line: [u8], local: Zone, now: Moment) -> Reply {
  request = json.decode_strict<Request>(line) catch e {
    return Reply { result: :invalid, text: "that isn't a request: {e}" }
  }

  carry_out(edit store, request, local, now) catch e {
    match e {
      BadInput(bad) => Reply { result: :invalid, text: bad.message }
      io.Error(cause) => Reply { result: :failed, text: "the daemon's disk failed: {cause}" }
    }
  }
}

fn carry_out(edit store: Store, request: Request, local: Zone, now: Moment) -> Reply {
  match request {
    :load(given) => {
      loaded = ward.parse(given.ward_file, local)
      change(edit store, now, (edit board) => load(edit board, loaded))
    }
    :post(given) => {
      posting = parse_posting(given, local)
      change(edit store, now, (edit board) => post(edit board, posting, given.another, local, now))
    }
  }
}

// Whatever fell due before a request arrived happens before it.
fn change(edit store: Store, now: Moment, update: fn(edit Board) -> Reply) -> Reply {
  store.change((edit board) => {
    schedule.advance(edit board, now)
    update(edit board)
  })
}

fn done(take text: Text) -> Reply { Reply { result: :done, text } }
fn refused(take text: Text) -> Reply { Reply { result: :refused, text } }

fn load(edit board: Board, loaded: Ward) -> Reply {
  board.load(loaded)
  done("Loaded {loaded.staff.size.with_noun("person", "people")}.")
}

fn parse_posting(given: Post, local: Zone) -> Posting {
  if given.note is some(note) { ward.check_label("a note", note) }
  Posting {
    role: given.role,
    shift: times.parse_span(given.start, given.end, local),
    note: given.note,
  }
}

fn post(edit board: Board, posting: Posting, is_another: Bool, local: Zone, now: Moment) -> Reply {
  id = board.post(posting, is_another, now) catch refusal {
    return refused(match refusal {
      :has_begun => "that shift has begun, so post the part of it that's still to come"
      :unknown_role => "nobody on the staff has the role \"{posting.role}\""
      :duplicate(other) => "opening {other} is for that shift, so add --another if you need two"
    })
  }

  text = "Opening {id}: {letters.describe(posting, local)}"
  Reply { result: :done, text, opening: id }
}
