// The event loop. One task owns the board, so replies that arrive together are taken in turn.
import clock
import io
import serving
import system
import tasks
import zone { Zone }
import ./callers { Callers }
import ./letters
import ./protocol
import ./requests
import ./schedule
import ./sender { Sender }
import ./store { Store }

// How long the commands that are running get to finish when the daemon is stopped.
pub const shutdown_wait = 5s

type Daemon { store: Store, callers: Callers, sender: Sender, local: Zone, can_save: Bool = true }

// Runs until the task is canceled, or fails once its folder has been replaced.
pub fn run(folder: Path, send: sender.Options) {
  local = zone.local(system.time_zone())

  // From here on, a log that nobody reads loses lines, and doesn't hold up the daemon.
  _serving = serving.begin()
  var daemon = Daemon {
    store: Store.open(folder),
    callers: Callers.listen(protocol.socket_path(folder)),
    sender: Sender.new(send),
    local,
  }

  Log.line("ready")
  while not tasks.is_canceled() {
    began = Clock.monotonic()
    deadline = daemon.catch_up(Clock.now())
    spent = Clock.monotonic() - began
    daemon.wait(deadline)
    daemon.serve(spent)
  }

  daemon.shut_down()
}

// Records the sends that have ended, does what's due, and starts more. Returns when to do it again.
fn Daemon.catch_up(edit self, now: Moment) -> Moment? {
  // Nothing is sent, and no send's outcome is let go, until the board that led to it is saved.
  claim before Sender.start(_, _, _) { Store.change returned _ }
  claim before Sender.forget_ended(_) { Store.change returned _ }

  ready = @store.change((edit board) => {
    for (message, outcome) in @sender.ended { board.record_send(message, outcome, now) }
    schedule.dispatch(edit board, @sender.busy(), now)
  }) catch io.Error(e) {
    if @can_save and not tasks.is_canceled() {
      Log.line("can't save, so nothing is being sent: {e}")
    }

    @can_save = false
    return now + 1s
  }

  if not @can_save { Log.line("can save again") }
  @can_save = true
  @sender.forget_ended()
  for message in ready.first_items(@sender.room()) {
    @sender.start(message, letters.write(@store.board, message, @local))
  }

  schedule.next_deadline(@store.board, now)
}

fn Daemon.wait(edit self, deadline: Moment?) {
  tasks.cancel_when_with(
    edit @sender,
    () => tasks.cancel_when(() => @callers.wait(), () => sleep_until(deadline)),
    (edit running) => running.wait(),
  )
}

// A large request comes in many pieces, and catching up after each would multiply its cost by that
// of the board. So while one is arriving, callers get a `turn` as long as the last catching up.
fn Daemon.serve(edit self, turn: Duration) {
  turn_ends = Clock.monotonic() + turn
  loop {
    @callers.serve(line => requests.answer(edit @store, line, @local, Clock.now()))
    time_left = turn_ends - Clock.monotonic()
    if not @callers.has_partial_request() or time_left <= 0s or tasks.is_canceled() { return }
    tasks.limit_waits(time_left, () => @callers.wait())
  }
}

// Deadlines are on the wall clock, which may be set, and which runs on while the machine sleeps.
fn sleep_until(deadline: Moment?) {
  match deadline {
    some(at) => _ = clock.sleep_until(at, check_every: 1s)
    none => _ = tasks.sleep(forever)
  }
}

// A message whose outcome isn't saved is sent again at the next start.
fn Daemon.shut_down(edit self) {
  tasks.uncanceled(shutdown_wait, () => {
    while not @sender.busy().is_empty() and not tasks.is_canceled() { @sender.wait() }
  })

  @sender.stop()
  now = Clock.now()
  tasks.uncanceled(shutdown_wait, () => @store.change((edit board) => {
    for (message, outcome) in @sender.ended { board.record_send(message, outcome, now) }
  }))
}
