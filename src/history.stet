// What has happened to an opening, for the manager to read. src/old_openings.stet also works out
// an old cover's taker and times from it, so `chosen`, `told` and `moved` have to keep their
// meaning.
import ./outbox { Kind }
import ./spans { Span }
import ./staff { Obstacle }

pub data Entry { at: Moment, event: Event }

pub type Event =
  | posted
  | released(name: Text)
  | round_began(number: Int, size: Int)
  | skipped(name: Text, obstacle: Obstacle)
  | asked(name: Text, expires: Moment)
  | not_asked(name: Text, reason: Text)
  | expired(name: Text)
  | said_yes(name: Text)
  | said_no(name: Text)
  | yes_refused(name: Text, refusal: Refusal)
  | passed_over(name: Text, obstacle: Obstacle)
  | chosen(name: Text, ahead_of: List<Text>)
  | told(name: Text, kind: Kind)
  | not_told(name: Text, kind: Kind, reason: Text)
  | moved(from: Span)
  | canceled
  | left_unfilled

// Why a reply to an offer didn't count.
pub type Refusal = not_offered | offer_expired | taken | canceled | shift_began | already_chosen
