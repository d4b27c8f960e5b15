// Runs a small ward through random days, and checks the rules in NOTES.md after every step.
import ./bench { Bench }
import ./days { Start, Step }
import ./helpers { hour }
import ./model

fn check_new_cover(before: Bench, after: Bench, id: Int, name: Str) {
  opening = after.board.openings[id]
  shift = opening.posting.shift
  offer = opening.offers[name]
  expect before.status(id) is :open and after.now < shift.start
  expect offer.answer is :yes(at) and at < offer.expires
  expect model.can_work(after.board, name, id)
  expect after.board.outbox.messages.any(
    it => it.kind is :chosen and it.opening == id and it.name == name
  )
}

// Whoever was ahead of this person, and had no offer for the shift, either couldn't work it or was
// being sent something else.
fn check_new_offer(after: Bench, id: Int, name: Str) {
  board = after.board
  opening = board.openings[id]
  expect model.can_work(board, name, id)
  for other, _ in board.ward.staff {
    if board.rotation.place(other) < board.rotation.place(name) and not opening.offers.has(other) {
      expect not model.can_work(board, other, id) or board.rotation.is_sending(other)
    }
  }
}

// Nobody is let through who can't work a shift, and nobody is turned away who can.
fn check_eligibility(board: Board, id: Int) {
  for who in days.Who.all {
    obstacle = board.obstacle(who.name, board.openings[id].posting)
    expect (obstacle is none) == model.can_work(board, who.name, id)
  }
}

fn check_advance(before: Bench, after: Bench) {
  expect after.queue() == before.queue()
  for id, opening in after.board.openings {
    if opening.status is :open { check_eligibility(after.board, id) }
    if opening.status is :filled(name) and before.status(id) != opening.status {
      check_new_cover(before, after, id, name)
    }
  }

  for message in after.board.outbox.messages {
    if message.kind is :offer and not before.board.outbox.messages.has(message) {
      check_new_offer(after, message.opening, message.name)
    }
  }
}

// Even someone who leaves the staff keeps their place, and a newcomer is behind them all.
fn check_places_kept(before: Board, after: Board) {
  for name, place in before.rotation.places {
    expect after.rotation.places[name] == place
    for other, _ in after.ward.staff {
      expect before.rotation.places.has(other) or after.rotation.places[other] > place
    }
  }
}

test "the rules hold whatever happens" (start: Start, steps: List<Step>) {
  var bench = days.begin(start)
  for step in steps {
    before = copy bench
    days.take_step(edit bench, step)
    stepped = copy bench
    bench.wait(0s)
    check_advance(stepped, bench)

    if step is not :send_one(_, true) | :send_all { check_places_kept(before.board, bench.board) }

    for id, opening in before.board.openings {
      if opening.status is not :open {
        expect bench.status(id) == opening.status or bench.status(id) is :canceled
      }
    }

    // The daemon sleeps until the deadline, so nothing may be due any sooner.
    var idle = copy bench
    idle.wait((next_deadline(bench.board, bench.now) else hour(9999)) - 1us - bench.now)
    expect idle.board == bench.board
  }
}
