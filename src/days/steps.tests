// What can happen to a small ward, for the tests that draw its days at random.
import ../bench { Bench, ward_of }
import ../helpers { hours, nurse }
import ../openings { Posting }
import ../outbox { Message }
import ../schedule
import ../sick_calls
import ../spans { Span }
import ../ward { Ward }
import ./ledger { Ledger }
import ./sick_model

pub data Run { bench: Bench, ledger: Ledger = Ledger {} }

fn Run.end_send(edit self, message: Message, works: Bool) {
  @bench.end_send(message, works)
  @ledger.note_send(@bench.board, message, works)
}

fn Run.send_all(edit self, unreachable: Who? = none) {
  while @bench.next_message() is some(message) {
    @end_send(message, works: unreachable?.name != message.name)
  }
}

pub type Who = ann | bo | cy | di | ed | flo
pub type Role = nurse | porter
pub type Few = Int where 0 <= it <= 3

// Twelve-hour shifts that begin six hours apart, so that most pairs of them clash.
pub type Slot = Int where 0 <= it <= 7

// A rota shift is among the openings, or far enough away that seven days may not hold both.
pub table Distance | in_hours: Int {
  near             | 0
  days_later       | 72
  week_later       | 156
  week_earlier     | -156
}

fn slot_span(slot: Slot, distance: Distance = :near) -> Span {
  start = 40 + 6 * slot + distance.in_hours
  hours(start, start + 12)
}

pub table Limit | length: Duration? {
  unlimited     | none
  one_shift     | 12h
  part_of_two   | 18h
  two_shifts    | 24h
}

pub type WardChange =
  | set_rota(Who, Slot, Distance)
  | add_to_rota(Who, Slot)
  | set_leave(Who, Slot)
  | set_roles(Who, Role, Role)
  | set_limit(Limit)
  | hire(Who)  // Someone who's on the staff already loses their rota and their leave.
  | dismiss(Who)
  | replace_with_flo(Who)

fn changed(take ward: Ward, change: WardChange) -> Ward {
  match change {
    :set_rota(who, slot, distance) => if edit ward.staff.get(who.name) is some(person) {
      person.shifts = [slot_span(slot, distance)]
    }
    :add_to_rota(who, slot) => if edit ward.staff.get(who.name) is some(person) {
      person.shifts.push(slot_span(slot))
    }
    :set_leave(who, slot) => if edit ward.staff.get(who.name) is some(person) {
      person.leave = [slot_span(slot)]
    }
    :set_roles(who, one, other) => if edit ward.staff.get(who.name) is some(person) {
      person.roles = [one.name, other.name]
    }
    :set_limit(limit) => ward.rest.weekly_limit = limit.length
    :hire(who) => ward.staff[who.name] = nurse(who.name)
    :dismiss(who) => _ = ward.staff.swap_remove(who.name)
    :replace_with_flo(who) => ward = changed(changed(ward, :dismiss(who)), :hire(:flo))
  }

  ward
}

pub table TieWindow  | length: Duration {
  usual              | 30s
  first_wins         | 0s
  longer_than_offers | 3h
}

// The days begin in each of the first opening's stages, or an hour before the second's first ends.
pub table Outset | at_hour: Int {
  early          | 0
  before_a_stage | 3
  same_day       | 36
  soon           | 43
  last_hour      | 45
}

pub data Start { limit: Limit, tie_window: TieWindow, outset: Outset, unreachable: Who? }

// Two openings that clash have had their first offers. Flo isn't on the staff yet.
pub fn begin(start: Start) -> Run {
  var ward = ward_of(["ann", "bo", "cy", "di", "ed"])
  ward.rest.weekly_limit = start.limit.length
  ward.tie_window = start.tie_window.length
  ward.staff["bo"].shifts = [slot_span(3, :days_later)]
  for name in ["cy", "ed"] { ward.staff[name].roles.push("porter") }

  var bench = Bench.new(ward)
  bench.wait(1h * start.outset.at_hour)
  for slot in [1, 2] { _ = bench.post(slot_span(slot)) }
  var run = Run { bench }
  run.send_all(start.unreachable)
  run
}

// These end inside the usual tie window, or on either side of its end.
pub table Pause | length: Duration {
  instant       | 1us
  half_window   | 15s
  nearly_window | 30s - 1us
}

pub data Absence { from: Slot, length: Few }

pub fn Absence.span(self) -> Span { hours(40 + 6 * @from, 46 + 6 * @from + 12 * @length) }

pub type Length = Int where 1 <= it <= 3  // in blocks of six hours

pub data NewTimes { from: Slot, distance: Distance, length: Length }

pub fn NewTimes.span(self) -> Span {
  start = slot_span(@from, @distance).start
  Span { start, end: start + 6h * @length }
}

pub type Step =
  | post(Slot, Role)
  | accept(Few, Who)
  | decline(Few, Who)
  | answer_offer(Few, holder: Few, is_yes: Bool)
  | move(Few, NewTimes)
  | cancel(Few)
  | sick(Who, Absence)
  | back(Who)
  | send_one(Few, works: Bool)
  | send_all
  | load(WardChange)
  | pause(Pause)
  | wait_for_deadline
  | sleep_through(Slot)

pub fn opening_id(bench: Bench, at: Few) -> Int { at % bench.board.openings.size + 1 }

pub data Reply { id: Int, name: Text, is_yes: Bool }

// A name that's drawn freely often has no offer, so `answer_offer` picks someone who is awaited.
pub fn reply_in(bench: Bench, step: Step) -> Reply? {
  match step {
    :accept(at, who) => Reply { id: opening_id(bench, at), name: who.name, is_yes: true }
    :decline(at, who) => Reply { id: opening_id(bench, at), name: who.name, is_yes: false }
    :answer_offer(at, holder, is_yes) => {
      id = opening_id(bench, at)
      offers = bench.board.openings[id].offers
      awaited = offers.keys().filter(name => offers[name].answer is :awaited).reversed()
      if awaited.is_empty() { return none }
      Reply { id, name: awaited[holder % awaited.size], is_yes }
    }
    else => none
  }
}

// The caller advances the board afterward, so that it can check that apart from the step.
pub fn Run.take_step(edit self, step: Step) {
  now = @bench.now
  match step {
    :post(slot, role) => {
      posting = Posting { role: role.name, shift: slot_span(slot) }
      _ = @bench.board.post(posting, is_another: true, now: now) catch :has_begun | :unknown_role {
        0
      }
    }
    :accept(_, _) | :decline(_, _) | :answer_offer(_, _, _) => {
      reply = reply_in(@bench, step) else return
      if reply.is_yes {
        @bench.board.accept(reply.id, reply.name, now) catch _ {}
      } else {
        @bench.board.decline(reply.id, reply.name, now) catch _ {}
      }
    }
    :move(at, to) => @bench.board.move(opening_id(@bench, at), to.span(), now) catch _ {}
    :cancel(at) => _ = @bench.board.cancel(opening_id(@bench, at), now)
    :sick(who, absence) => @call_in(who.name, absence.span())
    :back(who) => @come_back(who.name)
    :send_one(at, works) => {
      message = copy (@bench.board.outbox.messages.get(at) else return)
      @end_send(message, works)
    }
    :send_all => @send_all()
    :load(change) => @bench.board.load(changed(@bench.board.ward, change))
    :pause(pause) => @bench.now += pause.length
    :wait_for_deadline => @bench.now = schedule.next_deadline(@bench.board, now) else now
    :sleep_through(slot) => @bench.now += 3h * slot
  }
}

// In these two, the ledger goes by what the model expects, and not by what the board does.
fn Run.call_in(edit self, name: Text, absence: Span) {
  for release in sick_model.releases(@bench, name, absence) { @ledger.note_release(name, release) }
  _ = sick_calls.call_in(edit @bench.board, name, absence, @bench.now) catch _ { [] }
}

fn Run.come_back(edit self, name: Text) {
  shifts = sick_model.shifts_to_give_back(@bench, @ledger, name)
  for shift in shifts { @ledger.note_given_back(name, shift) }
  _ = sick_calls.come_back(edit @bench.board, name, @bench.now) catch _ { [] }
}
