// The Unix socket, and those who are connected to it.
import conns { Conns }
import json
import net
import sockets
import unix
import ./protocol { Reply }

pub type Callers {
  listener: net.Conn,
  connections: Conns<Int>,
  unfinished: Map<Int, List<u8>> = Map(),  // what has arrived of each request
  count: Int = 0,
}

pub fn Callers.listen(path: Path) -> Callers {
  limits = conns.Limits {
    max_unsent_bytes: 0,  // A connection only has one reply.
    max_connections: 256,
    idle_timeout: 30s,
    write_timeout: 30s,
  }

  Callers { listener: net.listen_at(path), connections: Conns<Int>.new(limits) }
}

// Waits for something to happen. Nothing is lost if it's canceled.
pub fn Callers.wait(edit self) { @connections.wait_and_accept([@listener.id()]) }

pub fn Callers.has_partial_request(self) -> Bool {
  @unfinished.any((_, request) => not request.is_empty())
}

// Answers the requests that have arrived, one at a time.
pub fn Callers.serve<E>(edit self, answer: fn([u8]) -> Reply fails E) {
  while @connections.next() is some(event) {
    match take event {
      :accepted(connection, _) => @admit(connection)
      :data(caller, bytes) => {
        edit request = @unfinished.get(caller) else continue
        (part, after) = bytes.cut('\n')
        request.extend(part)
        if request.size > protocol.max_request_bytes {
          @reply(caller, Reply { result: :invalid, text: "that request is too large" })
        } else if after is not none {
          @reply(caller, answer(request))
        }
      }
      // A request that was cut short isn't valid JSON, so the last newline can be left out.
      :read_closed(caller) => if @unfinished.get(caller) is some(request) {
        @reply(caller, answer(request))
      }
      :closed(caller, _) => _ = @unfinished.swap_remove(caller)
      :writable(_) => {}
    }
  }
}

// The folder's mode usually keeps other users out, but it may have been made with a wider one.
fn Callers.admit(edit self, take connection: net.Conn) {
  :known(peer) = Sockets.peer_credentials(connection) else return
  if peer.user != Process.user() and peer.user != 0 {
    Log.line("turned away user {peer.user}")
    return
  }

  @count += 1
  if @connections.add(@count, connection) { @unfinished[@count] = [] }
}

fn Callers.reply(edit self, caller: Int, reply: Reply) {
  @unfinished.swap_remove(caller)
  _ = @connections.send(caller, "{json.encode(reply)}\n")  // The caller may have gone.
  @connections.close(caller)
}
