// All of the daemon's state, and the changes that involve more than one opening or person. Nothing
// here reads a clock or sends anything.
import bytes { Bytes }
import ./history { Event }
import ./openings { Opening, Posting, Round }
import ./outbox { Kind, Message, Outbox, SendOutcome }
import ./rotation { Rotation }
import ./sickness { Sickness }
import ./spans { Span }
import ./staff { Obstacle, RestRules }
import ./ward { Ward }

part board_rules, proofs/board

pub type Board {
  pub readonly ward: Ward,
  pub readonly rotation: Rotation,
  pub readonly openings: Map<Int, Opening> = Map(),
  pub readonly outbox: Outbox,
  next_id: Int = 1,
  pub readonly sickness: Map<Text, Sickness> = Map(),  // by name
}
  claim every id, _ in @openings { id < @next_id }
  claim every name, _ in @ward.staff { @rotation.places.has(name) }
  // An opening goes to at most one person, and its number is never used again.
  claim every method { @next_id >= old @next_id and openings_follow(old self, self) }
  // The rest rules go by the ward and the cover on the board, so neither may be lost on the way.
  claim every method except [load] { identical(@ward, old @ward) }
  claim every method except [add_absence, release, end_absences, give_back] {
    identical(@sickness, old @sickness)
  }
  claim every method except [forget] {
    every id, _ in old @openings { @openings.has(id) }
  }
  claim every method except [cancel] { cancels_nothing(old self, self) }
  claim every method except [move] { moves_nothing(old self, self) }
  // A message only leaves the outbox with the outcome of a send.
  claim every method except [record_send] {
    every message in (old self).outbox.messages { @outbox.messages.has(message) }
  }
  // Only coming back ends an absence, or undoes a release.
  claim every method except [end_absences] { keeps_absences(old self, self) }
  claim every method except [end_absences, give_back] { keeps_releases(old self, self) }
  // Nobody is given a shift that breaks their rest, or that overlaps their absence, even by a move.
  claim every method { new_covers_leave_rest(old self, self) }
  // Nobody is given a shift that takes them over the weekly limit.
  claim every method { new_covers_keep_weekly_limit(old self, self) }
  // Of simultaneous replies, the one from earliest in the rotation wins.
  claim every method { new_covers_win_fairly(old self, self) }
  // Only settling fills an opening, so none is filled before its tie is due to be decided.
  claim every method except [settle] {
    every id, opening in @openings {
      if opening.status is :filled(_) { (old @openings).get(id)?.status == opening.status }
    }
  }
  // Only asking puts an offer in the outbox, so what `ask` claims covers every offer that's sent.
  claim every method except [ask, offer] { queues_no_offer(old self, self) }
  // Nothing but the outcome of a send moves anyone in the rotation.
  claim every method except [record_send] {
    every name, place in (old self).rotation.places { @rotation.places.get(name) == place }
  }
  // Nor does anything else change where a send that has begun will move them to.
  claim every method except [record_send] {
    every name, place in (old self).rotation.reserved { @rotation.reserved.get(name) == place }
  }

pub Board is Bytes { is_saved = true }

// Until a ward is loaded there are no staff, so its rules apply to nobody.
pub fn Board.new() -> Board {
  ward = Ward { staff: Map(), rest: RestRules { between_shifts: 0s } }
  Board { ward, rotation: Rotation.new(), outbox: Outbox.new() }
}

pub fn Board.load(edit self, take ward: Ward) {
  claim identical(@ward, old ward)

  for name, _ in ward.staff { @rotation.join(name) }
  @ward = ward
}

pub type PostRefusal = has_begun | unknown_role | duplicate(Int)

// Two people may be off sick for one shift, but more often a second posting is a slip or a retry.
pub fn Board.post(edit self, posting: Posting, is_another: Bool, now: Moment) -> Int {
  if posting.shift.start <= now { fail PostRefusal.has_begun }
  if not @ward.staff.any((_, person) => person.roles.has(posting.role)) {
    fail PostRefusal.unknown_role
  }

  for id, opening in @openings {
    is_same = opening.posting.role == posting.role and opening.posting.shift == posting.shift
    if is_same and opening.status is not :canceled and not is_another {
      fail PostRefusal.duplicate(id)
    }
  }

  @open(posting, :posted, now)
}

fn Board.open(edit self, posting: Posting, event: Event, now: Moment) -> Int {
  id = @next_id
  @next_id += 1
  @openings[id] = Opening.new(posting, event, now)
  id
}

// The shifts that this person has been given, and still has.
pub fn Board.cover_times(self, name: Str) -> List<Span> {
  claim every _, opening in @openings {
    if opening.status is :filled(chosen) and chosen == name { result.has(opening.posting.shift) }
  }

  claim every shift in result {
    any _, opening in @openings {
      opening.status is :filled(chosen) and chosen == name and opening.posting.shift == shift
    }
  }

  var shifts = List<Span>()
  for _, opening in @openings {
    if opening.status is :filled(chosen) and chosen == name { shifts.push(opening.posting.shift) }
  }

  shifts
}

// The cover that counts toward this person's rest, including the part of any that was canceled
// after it began.
fn Board.hours_covered(self, name: Str) -> List<Span> {
  claim every hours: Span {
    result.has(hours) == any _, opening in @openings { opening.counts_as_work(name, hours) }
  }

  var covered = List<Span>()
  for _, opening in @openings {
    if opening.hours_of(name) is some(hours) { covered.push(hours) }
  }

  covered
}

const never_sick = Sickness {}

pub fn Board.sickness_of(self, name: Str) -> read Sickness { @sickness.get(name) else never_sick }

// The shifts on this person's rota that haven't been released.
pub fn Board.rota(self, name: Str) -> List<Span> {
  @sickness_of(name).unreleased(@ward.staff.get(name)?.shifts else [])
}

pub fn Board.obstacle(self, name: Str, posting: Posting) -> Obstacle? {
  claim (result is none) == is_eligible(self, name, posting)
  claim if result is none { is_well_for(self, name, posting.shift) }

  person = @ward.staff.get(name) else return :not_on_staff
  spec checked =
    @sickness_of(name).unreleased(person.shifts) + @hours_covered(name) + [posting.shift]
  spec work = all_work(self, name) + [posting.shift]
  prove every shift in work { checked.has(shift) }
  prove every shift in checked { work.has(shift) }
  proof spans.fewer_shifts_stay_within(work, checked, posting.shift)
  proof spans.fewer_shifts_stay_within(checked, work, posting.shift)
  person.obstacle(posting.role, posting.shift, @hours_covered(name), @ward.rest, @sickness_of(name))
}

// Returns why someone can't work a cover that they already have, as may happen when a new ward is
// loaded. A shift on their rota with the very same times is taken to be that cover.
pub fn Board.clash(self, name: Str, posting: Posting) -> Obstacle? {
  var person = copy (@ward.staff.get(name) else return :not_on_staff)
  person.shifts.retain(shift => shift != posting.shift)
  other_covers = @hours_covered(name).filter(shift => shift != posting.shift)
  person.obstacle(posting.role, posting.shift, other_covers, @ward.rest, @sickness_of(name))
}

fn Board.tell(edit self, names: [Text], kind: Kind, id: Int, is_sick_call: Bool = false) {
  proved require kind is not :offer

  for name in names { @outbox.add(kind, id, name, is_sick_call) }
}

pub fn Board.expire(edit self, id: Int, now: Moment) {
  claim only_changes(old self, self, id)

  // A yes outlasts its offer.
  claim every other, opening in old @openings {
    every who, _ in opening.offers {
      if is_owed_answer(old self, other, who, now) { is_owed_answer(self, other, who, now) }
    }
  }

  @openings[id].expire(now)
  if @openings[id].status is :open and now >= @openings[id].posting.shift.start {
    // A yes is only left unsettled if the daemon wasn't running.
    @tell(@openings[id].volunteers(), :not_chosen, id)
    @openings[id].give_up(now)
  }

  prove if (old @openings)[id].status is not :open { identical(self, old self) }
  proof stay_eligible(old self, self, id)
}

// Returns false if it was canceled already.
pub fn Board.cancel(edit self, id: Int, now: Moment, is_sick_call: Bool = false) -> Bool {
  claim only_changes(old self, self, id) and @openings[id].status is :canceled

  // A cover counts from its start until now, or until its end if that came first.
  spec before = (old @openings)[id]
  claim if before.status is not :canceled {
    every name: Text, hours: Span {
      @openings[id].counts_as_work(name, hours)
        == (before.status == :filled(name)
          and hours.start == before.posting.shift.start
          and hours.end == min(now, before.posting.shift.end))
    }
  }

  if @openings[id].status is :canceled { return false }
  @tell(@openings[id].hopefuls(), :canceled, id, is_sick_call)
  @openings[id].cancel(now)
  true
}

pub type MoveRefusal = not_filled | has_begun | start_has_come | ineligible(name: Text, Obstacle)

// Gives a cover new times. That gives its taker a shift, so they have to be eligible for it.
pub fn Board.move(edit self, id: Int, shift: Span, now: Moment) {
  spec before = (old @openings)[id]
  claim succeeds
    == (before.status is :filled(taker)
      and now < before.posting.shift.start
      and now < shift.start
      and (shift == before.posting.shift or can_move(old self, taker, id, shift)))
  claim if fails or shift == before.posting.shift { identical(self, old self) }
  claim if succeeds { @openings[id].posting.shift == shift }

  // A move never changes who has the cover, or anyone's place.
  claim only_changes(old self, self, id) and @openings[id].status == before.status
  claim identical(@rotation, old @rotation)

  // Its taker gets a new notice, and nobody else gets anything.
  spec queued = (old @outbox).messages
  claim if succeeds and shift != before.posting.shift {
    @outbox.messages.size == queued.size + 1
      and is_news_of_move(self, @outbox.messages[queued.size], id)
  }

  opening = @openings[id]
  :filled(name) = opening.status else fail MoveRefusal.not_filled
  if opening.posting.shift.start <= now { fail MoveRefusal.has_begun }
  if shift.start <= now { fail MoveRefusal.start_has_come }
  if shift == opening.posting.shift { return }
  if @obstacle_to_move(name, id, shift) is some(obstacle) {
    fail MoveRefusal.ineligible(name, obstacle)
  }

  // An earlier move's notice can't stand in for this one, since it may be on its way already.
  @outbox.add(:moved, id, name)
  spec taker = name
  @openings[id].move(shift, now)
  proof moved_cover_is_safe(old self, self, id, taker)
}

// Only the cover's own hours make way. Unlike in `clash`, a rota shift with its very same times
// counts, since that stays where it is.
fn Board.obstacle_to_move(self, name: Str, id: Int, shift: Span) -> Obstacle? {
  proved require @openings.has(id)
  claim (result is none) == can_move(self, name, id, shift)

  person = @ward.staff.get(name) else return :not_on_staff
  other_covers = @openings.keys()
    .filter(other => other != id)
    .filter_map(other => @openings[other].hours_of(name))
  spec checked = @sickness_of(name).unreleased(person.shifts) + other_covers + [shift]
  spec work = other_work(self, name, id) + [shift]
  prove every it in work { checked.has(it) }
  prove every it in checked { work.has(it) }
  proof spans.fewer_shifts_stay_within(work, checked, shift)
  proof spans.fewer_shifts_stay_within(checked, work, shift)
  person.obstacle(@openings[id].posting.role, shift, other_covers, @ward.rest, @sickness_of(name))
}

pub fn Board.add_absence(edit self, name: Str, absence: Span) {
  @sickness.get_or_insert(name, never_sick).absences.push_unique(absence)
}

// Passes over the unanswered offer or the waiting yes of someone who is off sick, if they have one.
pub fn Board.excuse(edit self, id: Int, name: Str, now: Moment) {
  claim only_changes(old self, self, id) and @openings[id].status == (old @openings)[id].status

  opening = @openings[id]
  answer = opening.offers.get(name)?.answer else return
  if opening.status is not :open or answer is not :awaited | :yes(_) { return }
  if answer is :yes(_) { @outbox.add(:not_chosen, id, name, is_sick_call: true) }
  @openings[id].pass_over(name, :off_sick, now)
}

// Stops counting a shift as this person's, and returns the opening that it's posted as.
pub fn Board.release(edit self, name: Str, posting: Posting, now: Moment) -> Int {
  edit sickness = @sickness.get_or_insert(name, never_sick)
  if posting.stands_for(name, posting.shift) {
    sickness.released_shifts.add(posting.shift)
  } else {
    sickness.released_covers.add(posting.shift)
  }

  @open(posting, :released(name), now)
}

pub fn Board.end_absences(edit self, name: Str) {
  claim every shift: Span { is_well_for(self, name, shift) }
  claim only_changes_sickness(old self, self, name)
  claim every shift: Span {
    is_down_for(self, name, shift) == is_down_for(old self, name, shift)
  }

  listed = @ward.staff[name].shifts
  edit sickness = @sickness.get(name) else return
  sickness.absences.clear()

  // If the manager lists a released cover's times only after this, she means it to be worked.
  sickness.released_covers.retain(shift => listed.has(shift))
}

// Returns the opening for this person's released rota shift, or its latest replacement.
pub fn Board.latest_opening(self, name: Str, shift: Span) -> Int? {
  claim match result {
    some(id) => is_latest_opening(self, id, name) and @openings[id].posting.rota_shift() == shift
    none => every _, it in @openings { not it.posting.stands_for(name, shift) }
  }

  @openings.keys().filter(id => @openings[id].posting.stands_for(name, shift)).max()
}

// Makes the released rota shift of this opening theirs again, or returns false if it can't be.
pub fn Board.give_back(edit self, name: Str, id: Int) -> Bool {
  proved require is_latest_opening(self, id, name)

  spec before = (old @openings)[id]
  spec shift = before.posting.rota_shift()
  claim result
    == (before.status is not :filled(_)
      and is_eligible(old self, name, Posting { ..before.posting, shift }))
  claim only_changes_sickness(old self, self, name)
  claim every other: Span {
    is_released(self, name, other)
      == if result and other == shift {
        (old self).sickness_of(name).released_covers.has(other)
      } else {
        is_released(old self, name, other)
      }
  }

  // Coming back never breaks their rest or the weekly limit.
  claim if result {
    every other in all_work(old self, name) {
      staff.leaves_rest(other, shift, @ward.rest.between_shifts)
    }
  }

  claim if result and @ward.rest.weekly_limit is some(limit) {
    spans.stays_within(all_work(self, name), shift, limit)
  }

  opening = @openings[id]
  on_rota = Posting { ..opening.posting, shift: opening.posting.rota_shift() }
  if opening.status is :filled(_) or @obstacle(name, on_rota) is not none { return false }

  @sickness[name].released_shifts.swap_remove(on_rota.shift)
  proof eligible_shift_is_safe(old self, self, name, on_rota)
  true
}

fn Board.can_ask(self, opening: Opening, name: Str, now: Moment) -> Bool {
  claim result
    == (opening.may_ask(name, @ward.ladder, now) and is_eligible(self, name, opening.posting))

  opening.may_ask(name, @ward.ladder, now) and @obstacle(name, opening.posting) is none
}

// A round asks from the lowest turn up. Those whose offer failed in it go last, and take turns
// among themselves, so that phones that hang can't keep its room.
fn Board.turn(self, opening: Opening, round: Round, name: Str) -> (Bool, Moment, Int) {
  failed_try = opening.failed_try(name, round.number)
  (failed_try is not none, failed_try else round.began, @rotation.place(name))
}

// Returns whose turn it is to be offered this opening.
fn Board.next_in_line(self, opening: Opening, round: Round, room: Size, now: Moment) -> List<Text> {
  claim result.size <= room and result.all_distinct(name => name)
  claim every name in result { @can_ask(opening, name, now) }
  claim every name in result { is_well_for(self, name, opening.posting.shift) }

  // Someone who can be asked is only left out if the round is full of people who are ahead of them.
  claim every other, _ in @ward.staff {
    if @can_ask(opening, other, now) and not result.has(other) {
      result.size == room and every name in result { goes_first(self, opening, round, name, other) }
    }
  }

  // Nobody is picked for another try in a round while someone is left waiting for a first.
  claim every name in result {
    if opening.offers.get(name) is some(last)
        and last.round == round.number
        and last.delivery is :failed(_) {
      every other, _ in @ward.staff {
        if @can_ask(opening, other, now) and opening.offers.get(other)?.round != round.number {
          result.has(other)
        }
      }
    }
  }

  claim if room >= @ward.staff.size {
    every name, _ in @ward.staff { result.has(name) == @can_ask(opening, name, now) }
  }

  var line = @ward.staff.keys()
    .filter(name => @can_ask(opening, name, now))
    .sorted_by(name => @turn(opening, round, name))
  line.truncate(room)
  line
}

// Picks as many people as this opening's round has room for, and returns whether it made an offer.
pub fn Board.ask(edit self, id: Int, now: Moment) -> Bool {
  claim only_changes(old self, self, id) and @openings[id].status == (old @openings)[id].status

  // Each person whose turn it is gets an offer, and nobody else does.
  spec turns = whose_turn(old self, id, now)
  claim offers_just(old self, self, id, turns, now)

  // After the last stage, that's everyone who can be asked.
  spec before = (old @openings)[id]
  claim if is_asking(before) and @ward.ladder.stage(before.posting.shift.start - now) is none {
    every name, _ in @ward.staff {
      if (old self).can_ask(before, name, now) { turns.has(name) }
    }
  }

  // The offers count toward the round that had room for them.
  spec next = before.next_round(old @ward.ladder, old @ward.staff.size, now).0
  claim @openings[id].round == if turns.is_empty() { before.round } else { next }

  opening = @openings[id]
  if opening.status is not :open or not opening.volunteers().is_empty() { return false }
  (round, room) = opening.next_round(@ward.ladder, @ward.staff.size, now)
  if room == 0 { return false }

  picked = @next_in_line(opening, round, room, now)
  if not picked.is_empty() { @openings[id].enter_round(round) }
  @note_skips(id, round, picked.get(room - 1), now)
  queued = @outbox.messages.size

  // If someone is being sent another offer, their room is kept until that ends. Only then is it
  // known whether it's still their turn.
  for done, name in picked {
    invariant only_changes(old self, self, id) and @openings[id].status is :open
    invariant @openings[id].round == if picked.is_empty() { before.round } else { round }
    invariant offers_just(old self, self, id, picked[..done], now)

    if not @rotation.is_sending(name) { @offer(id, name, round.number, now) }
  }

  @outbox.messages.size > queued
}

// Only those whose turn it would have been count as skipped. `last` took the last of the round's
// room, if anyone did.
fn Board.note_skips(edit self, id: Int, round: Round, last: Text?, now: Moment) {
  proved require @openings.has(id)
  claim only_takes_notes(old self, self, id)

  opening = @openings[id]
  var names = @ward.staff.keys().filter(name => opening.may_ask(name, @ward.ladder, now))
  if last is some(picked) {
    reach = @turn(opening, round, picked)
    names.retain(name => @turn(opening, round, name) < reach)
  }

  for name in @rotation.in_order(names) {
    invariant only_takes_notes(old self, self, id)

    if @obstacle(name, @openings[id].posting) is some(obstacle) {
      @openings[id].skip(name, obstacle, now)
    }
  }
}

fn Board.offer(edit self, id: Int, name: Text, round: Int, now: Moment) {
  proved require not @rotation.is_sending(name)
  proved require @openings.get(id)?.round?.number == round
  claim only_changes(old self, self, id) and @openings[id].round == (old @openings)[id].round
  claim offers_just(old self, self, id, [name], now)

  expires = @ward.ladder.expiry(now, @openings[id].posting.shift.start)
  @openings[id].offer(name, @ward.staff[name].contact, round, @rotation.place(name), expires, now)
  @rotation.begin_send(name)
  @outbox.add(:offer, id, name)
}

pub fn Board.accept(edit self, id: Int, name: Str, now: Moment) {
  claim only_answers_for(old self, self, id, name, now)

  // An eligible yes that's given in time is taken.
  spec before = (old @openings)[id]
  claim if before.status is :open
      and before.offers.get(name) is some(offer)
      and offer.answer is not :expired
      and now < offer.expires
      and is_eligible(old self, name, before.posting) {
    succeeds and @openings[id].has_yes_from(name) and @openings[id].status is :open
  }

  obstacle = @obstacle(name, @openings[id].posting)
  @openings[id].accept(name, obstacle, now)
}

pub fn Board.decline(edit self, id: Int, name: Str, now: Moment) {
  claim only_answers_for(old self, self, id, name, now)
  claim if succeeds { @openings[id].offers.get(name)?.answer == :no }

  @openings[id].decline(name, now)
}

// Decides about the best volunteer, and returns false if there's nothing to decide yet. They were
// eligible when they said yes, but may have been given another shift since.
pub fn Board.settle(edit self, id: Int, now: Moment) -> Bool {
  spec before = (old @openings)[id]
  claim result == any name, _ in before.offers { before.is_yes_due(name, @ward.tie_window, now) }
  claim if not result { identical(self, old self) }
  claim only_changes(old self, self, id)

  // An eligible yes stands until its opening is filled, or that person is given another shift.
  claim every other, opening in old @openings {
    every who, _ in opening.offers {
      if is_owed_answer(old self, other, who, now) {
        is_owed_answer(self, other, who, now)
          or (before.status is :open
            and @openings[id].status is :filled(chosen)
            and (other == id or chosen == who))
      }
    }
  }

  name = @openings[id].winner(@ward.tie_window, now) else return false
  match @obstacle(name, @openings[id].posting) {
    some(obstacle) => {
      @outbox.add(:not_chosen, id, name)
      @openings[id].pass_over(name, obstacle, now)
    }
    none => {
      @outbox.add(:chosen, id, name)
      @tell(@openings[id].hopefuls().filter(other => other != name), :not_chosen, id)
      @openings[id].fill(name, now)
      proof eligible_cover_is_safe(old self, self, id, name)
    }
  }

  proof stay_eligible(old self, self, id)
  true
}

pub fn Board.is_wanted(self, message: Message, now: Moment) -> Bool {
  opening = @openings[message.opening]
  if message.kind is :offer and @obstacle(message.name, opening.posting) is not none {
    return false
  }

  opening.is_wanted(message.kind, message.name, now)
}

// A notice is tried until it's sent. A failed offer isn't, since the round moves on without it.
pub fn Board.record_send(edit self, message: Message, outcome: SendOutcome, now: Moment) {
  // Only an offer that was sent costs a place, and only that of the person it was sent to.
  claim every name, place in (old self).rotation.places {
    @rotation.places.get(name) == place
      or (message.kind is :offer and outcome is :sent(_) and name == message.name)
  }

  // And it does cost them their place: they go to the one that was reserved when it was made.
  claim if message.kind is :offer and outcome is :sent(_) {
    @rotation.places.get(message.name) == (old @rotation).reserved.get(message.name)
      and @rotation.place(message.name) > (old @rotation).place(message.name)
  }

  // However an offer's send ends, that person is free for another, and nobody else's is touched.
  claim every name: Text {
    if message.kind is :offer and name == message.name {
      not @rotation.reserved.has(name)
    } else {
      @rotation.reserved.get(name) == (old @rotation).reserved.get(name)
    }
  }

  // A notice of a move is kept until it's sent or dropped, whatever becomes of other messages.
  claim every id: Int {
    if has_news_of_move(old self, id) {
      has_news_of_move(self, id)
        or (is_news_of_move(old self, message, id) and outcome is :sent(_) | :dropped)
    }
  }

  if message.kind is :offer {
    @outbox.remove(message)
    @rotation.end_send(message.name, was_sent: outcome is :sent(_))
    @openings[message.opening].record_delivery(message.name, outcome, now)
  } else {
    if outcome is :failed(_) { @outbox.retry_later(message, now) } else { @outbox.remove(message) }
    @openings[message.opening].record_notice(message, outcome, now)
  }
}

// Whether an opening is so far in the past that no rest rule can reach it from a new shift. One
// that was moved earlier still shows whether its rota shift can be given back.
pub fn Board.is_history(self, id: Int, now: Moment) -> Bool {
  opening = @openings[id]
  opening.status is not :open
    and now - opening.posting.shift.end >= max(spans.week, @ward.rest.between_shifts)
    and now >= opening.posting.rota_shift().end
    and not @outbox.messages.any(message => message.opening == id)
}

pub fn Board.forget(edit self, id: Int, now: Moment) {
  require @openings.has(id) and @is_history(id, now)

  // What's forgotten could never have ruled out a shift that's still to come.
  claim every other, opening in old @openings {
    ago = now - opening.posting.shift.end
    @openings.has(other) or (ago >= 168h and ago >= @ward.rest.between_shifts)
  }

  @openings.retain((other, _) => other != id)
}
