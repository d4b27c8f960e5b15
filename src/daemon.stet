// The event loop. One task owns the board, so replies that arrive together are taken in turn.
import error
import io
import system
import tasks
import zone
import ./callers { Callers }
import ./protocol
import ./requests
import ./store { Store }

// Runs until the task is canceled.
pub fn run(folder: Path) {
  local = zone.local(system.time_zone())
  io.make_private_folders(folder)

  // The system releases the lock however this process ends, so it's never left stale.
  _lock = io.lock("{folder}/lock", 0s) catch io.Error { reason: :busy, .. } {
    fail error.other("another daemon is using this folder")
  }

  var store = Store.open(folder), callers = Callers.listen(protocol.socket_path(folder))
  Log.line("ready")
  while not tasks.is_canceled() {
    callers.wait()
    callers.serve(line => requests.answer(edit store, line, local, Clock.now()))
  }
}
