// All of the daemon's state, and the changes that involve more than one opening or person. Nothing
// here reads a clock or sends anything.
import bytes { Bytes }
import ./history { Event }
import ./openings { Opening, Posting, Round }
import ./outbox { Kind, Message, Outbox, SendOutcome }
import ./rotation { Rotation }
import ./sickness { Sickness }
import ./spans { Span }
import ./staff { Obstacle, RestRules }
import ./ward { Ward }

// Each part ends with the terms that its own claims are stated in.
part board/eligibility, board/rounds, board/replies, board/moves, board/absences, board/sends
part board/rules, proofs/board

pub type Board {
  pub readonly ward: Ward,
  pub readonly rotation: Rotation,
  pub readonly openings: Map<Int, Opening> = Map(),
  pub readonly outbox: Outbox,
  next_id: Int = 1,
  pub readonly sickness: Map<Text, Sickness> = Map(),  // by name
}
  claim every id, _ in @openings { id < @next_id }
  claim every name, _ in @ward.staff { @rotation.places.has(name) }
  // An opening goes to at most one person, and its number is never used again.
  claim every method { @next_id >= old @next_id and openings_follow(old self, self) }
  // The rest rules go by the ward and the cover on the board, so neither may be lost on the way.
  claim every method except [load] { identical(@ward, old @ward) }
  claim every method except [add_absence, release, end_absences, give_back] {
    identical(@sickness, old @sickness)
  }
  claim every method except [forget] {
    every id, _ in old @openings { @openings.has(id) }
  }
  claim every method except [cancel] { cancels_nothing(old self, self) }
  claim every method except [move] { moves_nothing(old self, self) }
  // A message only leaves the outbox with the outcome of a send.
  claim every method except [record_send] {
    every message in (old self).outbox.messages { @outbox.messages.has(message) }
  }
  // Only coming back ends an absence, or undoes a release.
  claim every method except [end_absences] { keeps_absences(old self, self) }
  claim every method except [end_absences, give_back] { keeps_releases(old self, self) }
  // Nobody is given a shift that breaks their rest, or that overlaps their absence, even by a move.
  claim every method { new_covers_leave_rest(old self, self) }
  // Nobody is given a shift that takes them over the weekly limit.
  claim every method { new_covers_keep_weekly_limit(old self, self) }
  // Of simultaneous replies, the one from earliest in the rotation wins.
  claim every method { new_covers_win_fairly(old self, self) }
  // Only settling fills an opening, so none is filled before its tie is due to be decided.
  claim every method except [settle] {
    every id, opening in @openings {
      if opening.status is :filled(_) { (old @openings).get(id)?.status == opening.status }
    }
  }
  // Only asking puts an offer in the outbox, so what `ask` claims covers every offer that's sent.
  claim every method except [ask, offer] { queues_no_offer(old self, self) }
  // Nothing but the outcome of a send moves anyone in the rotation.
  claim every method except [record_send] {
    every name, place in (old self).rotation.places { @rotation.places.get(name) == place }
  }
  // Nor does anything else change where a send that has begun will move them to.
  claim every method except [record_send] {
    every name, place in (old self).rotation.reserved { @rotation.reserved.get(name) == place }
  }

pub Board is Bytes { is_saved = true }

// Until a ward is loaded there are no staff, so its rules apply to nobody.
pub fn Board.new() -> Board {
  ward = Ward { staff: Map(), rest: RestRules { between_shifts: 0s } }
  Board { ward, rotation: Rotation.new(), outbox: Outbox.new() }
}

pub fn Board.load(edit self, take ward: Ward) {
  claim identical(@ward, old ward)

  for name, _ in ward.staff { @rotation.join(name) }
  @ward = ward
}

pub type PostRefusal = has_begun | unknown_role | duplicate(Int)

// Two people may be off sick for one shift, but more often a second posting is a slip or a retry.
pub fn Board.post(edit self, posting: Posting, is_another: Bool, now: Moment) -> Int {
  if posting.shift.start <= now { fail PostRefusal.has_begun }
  if not @ward.staff.any((_, person) => person.roles.has(posting.role)) {
    fail PostRefusal.unknown_role
  }

  for id, opening in @openings {
    is_same = opening.posting.role == posting.role and opening.posting.shift == posting.shift
    if is_same and opening.status is not :canceled and not is_another {
      fail PostRefusal.duplicate(id)
    }
  }

  @open(posting, :posted, now)
}

fn Board.open(edit self, posting: Posting, event: Event, now: Moment) -> Int {
  id = @next_id
  @next_id += 1
  @openings[id] = Opening.new(posting, event, now)
  id
}

// Returns false if it was canceled already.
pub fn Board.cancel(edit self, id: Int, now: Moment, is_sick_call: Bool = false) -> Bool {
  claim only_changes(old self, self, id) and @openings[id].status is :canceled

  // A cover counts from its start until now, or until its end if that came first.
  spec before = (old @openings)[id]
  claim if before.status is not :canceled {
    every name: Text, hours: Span {
      @openings[id].counts_as_work(name, hours)
        == (before.status == :filled(name)
          and hours.start == before.posting.shift.start
          and hours.end == min(now, before.posting.shift.end))
    }
  }

  if @openings[id].status is :canceled { return false }
  @tell(@openings[id].hopefuls(), :canceled, id, is_sick_call)
  @openings[id].cancel(now)
  true
}

// Whether an opening is so far in the past that no rest rule can reach it from a new shift. One
// that was moved earlier still shows whether its rota shift can be given back.
pub fn Board.is_history(self, id: Int, now: Moment) -> Bool {
  opening = @openings[id]
  opening.status is not :open
    and now - opening.posting.shift.end >= max(spans.week, @ward.rest.between_shifts)
    and now >= opening.posting.rota_shift().end
    and not @outbox.messages.any(message => message.opening == id)
}

pub fn Board.forget(edit self, id: Int, now: Moment) {
  require @openings.has(id) and @is_history(id, now)

  // What's forgotten could never have ruled out a shift that's still to come.
  claim every other, opening in old @openings {
    ago = now - opening.posting.shift.end
    @openings.has(other) or (ago >= 168h and ago >= @ward.rest.between_shifts)
  }

  @openings.retain((other, _) => other != id)
}
