// The ways of drawing days at random. Each after the first makes some rare situation common.
import ./checks { check_reminders, check_step }
import ./steps {
  Absence, Few, NewTimes, Pause, Run, Slot, Start, Step, Who, begin, opening_id, reply_in,
}

test "the rules hold whatever happens" (start: Start, steps: List<Step>) {
  set_time_limit(120s)  // A long search draws hundreds of postings.
  var run = begin(start)
  for step in steps { check_step(edit run, step) }
}

data QuickYes { opening: Few, holder: Few, then: Pause }

// Ties are rare among steps of every kind, so here a flurry of replies comes between them.
test "the rules hold when replies come together" (
  start: Start,
  first: [Step; 3],
  flurry: [QuickYes; 4],
  last: [Step; 3],
) {
  var run = begin(start)
  for step in first { check_step(edit run, step) }
  for yes in flurry {
    check_step(edit run, :answer_offer(yes.opening, yes.holder, true))
    check_step(edit run, :pause(yes.then))
  }

  for step in last { check_step(edit run, step) }
}

// These are counted from the start of a twelve-hour cover. One hour of it leaves just enough rest
// for a shift that begins when it would have ended, and six just fit a weekly limit of 18 hours.
table Cancellation | after: Duration {
  early            | -1us
  at_start         | 0s
  just_begun       | 1us
  just_rested      | 1h
  not_rested       | 1h + 1us
  at_limit         | 6h
  over_limit       | 6h + 1us
  at_end           | 12h
  late             | 17h
}

// It's rare too for a cover to be canceled once it has begun, with later shifts still to fill.
test "the rules hold whenever a cover is canceled" (
  start: Start,
  holder: Few,
  when: Cancellation,
  later: [Slot; 3],
  last: [Step; 4],
) {
  var run = begin(start)
  check_step(edit run, :answer_offer(0, holder, true))
  run.bench.wait(run.bench.board.ward.tie_window)
  run.bench.wait(
    max(run.bench.board.openings[1].posting.shift.start + when.after - run.bench.now, 0s)
  )
  check_step(edit run, :cancel(0))
  for slot in later { check_step(edit run, :post(slot, :nurse)) }
  for step in last { check_step(edit run, step) }
}

table Hang      | length: Duration {
  not_at_all    | 0s
  usual_timeout | 30s
  long_timeout  | 5m
}

data Failure { message: Few, after: Hang }
data Outage { failures: [Failure; 5], then: Step }

// Here the sends for a new opening keep failing, some so slowly that earlier ones are due again.
test "the rules hold when most sends fail" (start: Start, slot: Slot, outages: [Outage; 3]) {
  var run = begin(start)
  check_step(edit run, :post(slot, :nurse))
  for outage in outages {
    for failure in outage.failures {
      waiting = run.bench.board.outbox.messages.size
      if waiting == 0 { break }
      run.bench.now += failure.after.length
      check_step(edit run, :send_one(failure.message % waiting, false))
    }

    check_step(edit run, outage.then)
  }
}

type Hindrance = other_cover | leave | rota | role | dismissal

// Someone says yes to opening 2 while something rules them out, which then ends.
test "the rules hold when someone who was passed over is free again" (
  start: Start,
  holder: Few,
  hindrance: Hindrance,
  meanwhile: [Step; 2],
  last: [Step; 3],
) {
  var run = begin(start)
  yes = reply_in(run.bench, :answer_offer(1, holder, true)) else panic("offers have been made")
  who = Who.from_name(yes.name) else panic("only these people are on the staff")
  check_step(edit run, match hindrance {
    :other_cover => :accept(0, who)
    :leave => :load(:set_leave(who, 2))
    :rota => :load(:set_rota(who, 4, :near))
    :role => :load(:set_roles(who, :porter, :porter))
    :dismissal => :load(:dismiss(who))
  })

  check_step(edit run, :accept(1, who))
  for step in meanwhile { check_step(edit run, step) }
  check_step(edit run, if hindrance is :other_cover { :cancel(0) } else { :load(:hire(who)) })
  for step in last { check_step(edit run, step) }
}

type Twist =
  | is_taken
  | is_moved(NewTimes)
  | taker_falls_sick
  | ann_is_back
  | ann_is_sick(Absence)
  | ann_is_rescheduled(Slot)
  | other(Step)

data Turn { opening: Few, twist: Twist }

fn fill_opening(edit run: Run, opening: Few) {
  check_step(edit run, :send_all)
  check_step(edit run, :answer_offer(opening, 0, true))
  run.bench.wait(run.bench.board.ward.tie_window)
}

// Ann has shifts to lose here, and the openings for them are often taken and given up again.
test "the rules hold through sick calls and recoveries" (
  start: Start,
  has_cover: Bool,
  rota: [Slot; 2],
  absence: Absence,
  turns: [Turn; 4],
) {
  var run = begin(start)
  if has_cover { check_step(edit run, :accept(1, :ann)) }
  for slot in rota[..] + [absence.from] { check_step(edit run, :load(:add_to_rota(:ann, slot))) }
  check_step(edit run, :sick(:ann, absence))
  for turn in turns {
    match turn.twist {
      :is_taken => fill_opening(edit run, turn.opening)
      :is_moved(to) => {
        fill_opening(edit run, turn.opening)
        check_step(edit run, :move(turn.opening, to))
      }
      :taker_falls_sick => {
        fill_opening(edit run, turn.opening)
        :filled(name) = run.bench.status(opening_id(run.bench, turn.opening)) else continue
        who = Who.from_name(name) else panic("only these people are on the staff")
        check_step(edit run, :sick(who, absence))
      }
      :ann_is_back => check_step(edit run, :back(:ann))
      :ann_is_sick(again) => check_step(edit run, :sick(:ann, again))
      :ann_is_rescheduled(slot) => check_step(edit run, :load(:set_rota(:ann, slot, :near)))
      :other(step) => check_step(edit run, step)
    }
  }

  check_step(edit run, :back(:ann))
}

data Shuffle { opening: Few, to: NewTimes, then: Step }

// A move that's drawn freely seldom finds a cover, so here both openings are filled first.
test "the rules hold when covers are moved" (start: Start, shuffles: [Shuffle; 4]) {
  var run = begin(start)
  for opening in [0, 1] { fill_opening(edit run, opening) }
  for shuffle in shuffles {
    check_step(edit run, :move(shuffle.opening, shuffle.to))
    check_step(edit run, shuffle.then)
  }
}

// Opening 1 has the first of these times, and opening 2 the second.
table Hours   | slot: Slot {
  first       | 1
  overlapping | 2
  next_day    | 5
}

table Reader | who: Who {
  ann        | :ann
  bo         | :bo
}

type Mixup =
  | post(Hours)
  | accept(Few, Reader)
  | put_on_rota(Reader, Hours)
  | move(Hours)
  | cancel(Few)
  | sick(Reader, Hours)
  | back(Reader)
  | send_one(Few, works: Bool)
  | send_all
  | sleep_through(Slot)

fn Mixup.step(self) -> Step {
  match self {
    :post(hours) => :post(hours.slot, :nurse)
    :accept(at, reader) => :accept(at, reader.who)
    :put_on_rota(reader, hours) => :load(:add_to_rota(reader.who, hours.slot))
    :move(hours) => :move(0, NewTimes { from: hours.slot, distance: :near, length: 2 })
    :cancel(at) => :cancel(at)
    :sick(reader, hours) => :sick(reader.who, Absence { from: hours.slot, length: 0 })
    :back(reader) => :back(reader.who)
    :send_one(at, works) => :send_one(at, works)
    :send_all => :send_all
    :sleep_through(slot) => :sleep_through(slot)
  }
}

// Here a few people's rotas, covers, absences and openings keep having the very same times.
test "nobody is misled when shifts have the same times" (is_taken: Bool, mixups: [Mixup; 14]) {
  start = Start { limit: :unlimited, tie_window: :first_wins, outset: :early, unreachable: none }
  var run = begin(start)
  if is_taken { check_step(edit run, :accept(0, :ann)) }
  for mixup in mixups {
    check_step(edit run, mixup.step())
    check_reminders(run.bench, run.ledger)

    var canceled = copy run
    check_step(edit canceled, :cancel(0))
  }
}
