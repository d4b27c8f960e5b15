// The messages that are waiting for the send command, or are with it now.

pub type Kind = offer

pub data Message { id: Int, kind: Kind, opening: Int, name: Text }

// How an attempt ended. A message is dropped if it's out of date by the time that its turn comes.
pub type Outcome = sent | failed(reason: Text) | dropped

pub type Outbox { pub readonly messages: List<Message> = [], next_id: Int = 1 }

pub fn Outbox.new() -> Outbox { Outbox {} }

pub fn Outbox.add(edit self, kind: Kind, opening: Int, name: Str) {
  @messages.push(Message { id: @next_id, kind, opening, name })
  @next_id += 1
}

pub fn Outbox.remove(edit self, message: Message) {
  @messages.remove(@messages.find(message) else panic("a message has only one outcome"))
}

pub table retry_delay(failures: Int) -> Duration {
  1    => 30s
  2    => 1m
  3    => 2m
  else => 5m
}
