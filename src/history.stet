// What has happened to an opening, for the manager to read. No decision depends on it.
import ./staff { Obstacle }

pub data Entry { at: Moment, event: Event }

pub type Event =
  | posted
  | round_began(number: Int, size: Int)
  | skipped(name: Text, obstacle: Obstacle)
  | asked(name: Text, expires: Moment)
  | not_asked(name: Text, reason: Text)
  | expired(name: Text)
  | left_unfilled
