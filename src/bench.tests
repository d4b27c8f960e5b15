// A board with a clock and a send command, for tests of the rules.
import ./board { Board }
import ./helpers { hour, nurse }
import ./openings { Posting, Status }
import ./outbox { Message, SendOutcome }
import ./schedule
import ./spans { Span }
import ./staff { RestRules }
import ./ward { Ward }

pub fn ward_of(names: [Str]) -> Ward {
  Ward {
    staff: Map.of(names, name => ("{name}", nurse(name))),
    rest: RestRules { between_shifts: 11h },
  }
}

pub data Bench { board: Board, now: Moment }

pub fn Bench.new(ward: Ward) -> Bench {
  var board = Board.new()
  board.load(ward)
  Bench { board, now: hour(0) }
}

pub fn Bench.wait(edit self, time: Duration) {
  @now += time
  schedule.advance(edit @board, @now)
}

pub fn Bench.post(edit self, shift: Span, role: Str = "nurse") -> Int {
  id = @board.post(Posting { role, shift }, is_another: true, now: @now)
  @wait(0s)
  id
}

pub fn Bench.accept(edit self, id: Int, name: Str) {
  @board.accept(id, name, @now)
  @wait(0s)
}

pub fn Bench.decline(edit self, id: Int, name: Str) {
  @board.decline(id, name, @now)
  @wait(0s)
}

// This person takes the opening, and everyone is told.
pub fn Bench.give(edit self, id: Int, name: Str) {
  _ = @send()
  @accept(id, name)
  @wait(@board.ward.tie_window)
  _ = @send()
  expect @status(id) == :filled(name)
}

pub fn Bench.status(self, id: Int) -> Status { @board.openings[id].status }

pub fn Bench.end_send(edit self, message: Message, works: Bool) {
  shift = @board.openings[message.opening].posting.shift
  outcome: SendOutcome = if works { :sent(shift) } else { :failed("no signal") }
  @board.record_send(message, outcome, @now)
}

pub fn Bench.next_message(edit self) -> Message? {
  copy schedule.dispatch(edit @board, [], @now).first()
}

// Tries every message that's due, and returns those that were sent, as in "offer 1 ann".
pub fn Bench.send(edit self, unreachable: [Str] = []) -> Text {
  var sent = List<Text>()
  while @next_message() is some(message) {
    works = not unreachable.has(message.name)
    if works {
      sent.push("{message.kind.name} {message.opening} {message.name}")
    }

    @end_send(message, works)
  }

  sent.join(", ")
}

pub fn Bench.queue(self) -> Text {
  names = @board.ward.staff.keys()
  @board.rotation.in_order(names).join(" ")
}
