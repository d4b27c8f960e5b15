// Runs a small ward through random days, and checks the rules in NOTES.md after every step.
import ./bench { Bench, ward_of }
import ./helpers { hour, hours }
import ./outbox { Outcome }
import ./spans { Span }

type Who = ann | bo | cy | di
type Few = Int where 0 <= it <= 3

// Twelve-hour shifts that begin six hours apart, so that most pairs of them clash.
type Slot = Int where 0 <= it <= 7

fn slot_span(slot: Slot) -> Span { hours(40 + 6 * slot, 52 + 6 * slot) }

type Step =
  | post(Slot)
  | accept(Few, Who)
  | decline(Few, Who)
  | cancel(Few)
  | send_one(Few, works: Bool)
  | send_all
  | set_rota(Who, Slot)
  | wait_for_deadline
  | sleep_through(Slot)

fn Bench.take_step(edit self, step: Step) {
  count = @board.openings.size
  match step {
    :post(slot) => _ = @post(slot_span(slot)) catch :has_begun { 0 }
    :accept(at, who) => @board.accept(at % count + 1, who.name, @now) catch _ {}
    :decline(at, who) => @board.decline(at % count + 1, who.name, @now) catch _ {}
    :cancel(at) => _ = @board.cancel(at % count + 1, @now)
    :send_one(at, works) => {
      message = copy (@board.outbox.messages.get(at) else return)
      outcome: Outcome = if works { :sent } else { :failed("no signal") }
      @board.record_send(message, outcome, @now)
    }
    :send_all => _ = @send()
    :set_rota(who, slot) => {
      var ward = @board.ward
      ward.staff[who.name].shifts = [slot_span(slot)]
      @board.load(ward)
    }
    :wait_for_deadline => @now = next_deadline(@board, @now) else @now
    :sleep_through(slot) => @now += 3h * slot
  }
}

fn check_new_cover(before: Bench, after: Bench, id: Int, name: Str) {
  opening = after.board.openings[id]
  shift = opening.posting.shift
  offer = opening.offers[name]
  expect before.status(id) is :open and after.now < shift.start
  expect offer.answer is :yes(at) and at < offer.expires

  var others = after.board.ward.staff[name].shifts
  for other_id, other in after.board.openings {
    if other_id != id and other.status == opening.status { others.push(other.posting.shift) }
  }

  for other in others {
    expect other.end + 11h <= shift.start or shift.end + 11h <= other.start
  }

  expect after.board.outbox.messages.any(
    it => it.kind is :chosen and it.opening == id and it.name == name
  )
}

// Whoever was ahead of this person, and had no offer for the shift, either couldn't work it or was
// being sent something else.
fn check_new_offer(after: Bench, id: Int, name: Str) {
  board = after.board
  opening = board.openings[id]
  expect board.obstacle(name, opening.posting) is none
  for other, _ in board.ward.staff {
    if board.rotation.place(other) < board.rotation.place(name) and not opening.offers.has(other) {
      expect board.obstacle(other, opening.posting) is not none or board.rotation.is_sending(other)
    }
  }
}

fn check_advance(before: Bench, after: Bench) {
  expect after.queue() == before.queue()
  for id, opening in after.board.openings {
    if opening.status is :filled(name) and before.status(id) != opening.status {
      check_new_cover(before, after, id, name)
    }
  }

  for message in after.board.outbox.messages {
    if message.kind is :offer and not before.board.outbox.messages.has(message) {
      check_new_offer(after, message.opening, message.name)
    }
  }
}

test "the rules hold whatever happens" (steps: List<Step>) {
  var bench = Bench.new(ward_of(["ann", "bo", "cy", "di"]))
  for slot in [1, 2] { _ = bench.post(slot_span(slot)) }
  _ = bench.send()

  for step in steps {
    before = copy bench
    bench.take_step(step)
    stepped = copy bench
    bench.wait(0s)
    check_advance(stepped, bench)

    if step is not :send_one(_, true) | :send_all { expect bench.queue() == before.queue() }
    for id, opening in before.board.openings {
      if opening.status is not :open {
        expect bench.status(id) == opening.status or bench.status(id) is :canceled
      }
    }

    // The daemon sleeps until the deadline, so nothing may be due any sooner.
    var idle = copy bench
    idle.wait((next_deadline(bench.board, bench.now) else hour(9999)) - 1us - bench.now)
    expect idle.board == bench.board
  }
}
