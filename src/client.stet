// Sends one request to the daemon.
import json
import net
import streams
import system
import tasks
import ./protocol { Reply, Request }

pub fn call(socket: Path, request: Request) -> Reply {
  tasks.limit_waits(1m, () => {
    connection = net.connect_at(socket) catch e {
      return Reply { result: :failed, text: "can't reach the daemon: {e}" }
    }

    exchange(connection, request) else Reply {
      result: :failed,
      text: "the daemon didn't answer, and may or may not have done it",
    }
  })
}

fn exchange(connection: net.Conn, request: Request) -> Reply? {
  // The daemon may refuse a request before it has all of it, so there can still be a reply.
  connection.add("{json.encode(request)}\n") catch _ {}
  var lines = streams.LineReader.new(system.no_limit)
  has_line = connection.next_line(edit lines) catch _ { false }
  if has_line { json.try_decode<Reply>(try lines.line().utf8()) } else { none }
}
