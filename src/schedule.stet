// What happens as time passes.
import ./board { Board }

// Does everything that's due. The shift that begins soonest gets first call on people.
pub fn advance(edit board: Board, now: Moment) {
  ids = board.openings.keys()
    .filter(id => board.openings[id].status is :open)
    .sorted_by(id => board.openings[id].posting.shift.start)
  for id in ids {
    board.expire(id, now)
    while board.settle(id, now) {}
  }

  for id in ids { board.ask(id, now) }
}
