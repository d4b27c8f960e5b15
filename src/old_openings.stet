// Openings as earlier releases saved them. They kept no Award, so it's worked out from the history.
part of openings

type OpeningV1 {
  posting: Posting,
  status: Status = :open,
  offers: Map<Text, Offer> = Map(),
  round: Round? = none,
  history: List<Entry> = [],
  last_skips: Map<Text, Obstacle> = Map(),
  worked: WorkedPart? = none,
}
  claim every _, offer in @offers {
    if offer.answer is :yes(at) { at < offer.expires }
  }
  claim if @status is :filled(name) { @offers.has(name) and @offers[name].answer is :yes(_) }

pub OpeningV1 is Bytes

fn from_version_1(take saved: OpeningV1) -> Opening {
  award = saved.award()
  OpeningV1 { posting, status, offers, round, history, last_skips, worked } = take saved
  Opening { posting, status, offers, round, history, last_skips, worked, award }
}

fn OpeningV1.taker(self) -> Text? {
  if @status is :filled(name) { return name }
  for entry in @history {
    if entry.event is :chosen(name, _) { return name }
  }

  none
}

// A notice is taken to have had the times that the cover had when its send ended.
fn OpeningV1.award(self) -> Award? {
  taker = try @taker()
  var shift = @posting.shift, last_sent: Span? = none
  for entry in reverse @history {
    if entry.event is :moved(from) { shift = from }
    if entry.event is :told(_, :chosen | :moved) and last_sent is none { last_sent = shift }
  }

  Award { taker, offered: shift, last_sent: last_sent else shift }
}
