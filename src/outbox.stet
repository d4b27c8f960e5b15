// The messages that are waiting for the send command, or are with it now.
import bytes { Bytes }
import ./spans { Span }

// Every kind but an offer is a *notice*, which tells someone how their offer turned out, or that
// their cover has changed.
pub type Kind = offer | chosen | not_chosen | canceled | moved

pub data Message {
  id: Int,
  kind: Kind,
  opening: Int,
  name: Text,
  failures: Int = 0,
  retry_at: Moment? = none,
  is_sick_call: Bool = false,  // They lost the shift by calling in sick.
}

pub fn Message.is_due(self, now: Moment) -> Bool { now >= (@retry_at else now) }

// How an attempt ended. A message is dropped if it's out of date by the time that its turn comes.
// One that was sent has the times that it gave, since its cover may have been moved meanwhile.
pub type SendOutcome = sent(shift: Span) | failed(reason: Text) | dropped

pub type Outbox { pub readonly messages: List<Message> = [], next_id: Int = 1 }

pub Outbox is Bytes

pub fn Outbox.new() -> Outbox { Outbox {} }

pub fn Outbox.add(edit self, kind: Kind, opening: Int, name: Str, is_sick_call: Bool = false) {
  @messages.push(Message { id: @next_id, kind, opening, name, is_sick_call })
  @next_id += 1
}

fn Outbox.position(self, message: Message) -> Size {
  @messages.find(message) else panic("an attempt has only one outcome")
}

pub fn Outbox.remove(edit self, message: Message) { @messages.remove(@position(message)) }

pub fn Outbox.retry_later(edit self, message: Message, now: Moment) {
  failures = message.failures + 1
  @messages[@position(message)] = Message {
    ..message,
    failures,
    retry_at: now + retry_delay(failures),
  }
}

pub table retry_delay(failures: Int) -> Duration {
  1    => 30s
  2    => 1m
  3    => 2m
  else => 5m
}
