import ./bench { Bench, ward_of }
import ./helpers { hour, hours }
import ./schedule

fn five() -> Ward { ward_of(["ann", "bo", "cy", "di", "ed"]) }

test "a round begins when the last has expired, and grows as the shift nears" {
  var bench = Bench.new(five())
  _ = bench.post(hours(51, 63))
  expect bench.send() == "offer 1 ann, offer 1 bo"
  bench.wait(2h - 1s)
  expect bench.send() == ""
  bench.wait(1s)
  expect bench.send() == "offer 1 cy, offer 1 di"

  // At 48 hours, a round of three begins at once, and those who didn't answer are asked again.
  bench.wait(1h)
  expect bench.send() == "offer 1 ed, offer 1 ann, offer 1 bo"
  bench.wait(1h)
  expect bench.send() == "offer 1 cy, offer 1 di"
  bench.wait(1h)
  expect bench.send() == ""
  bench.wait(46h)
  expect bench.board.openings[1].status is :unfilled
}

test "someone who has left the staff doesn't keep a newcomer out of a round that has room" {
  var bench = Bench.new(ward_of(["ann", "bo"]))
  _ = bench.post(hours(each(1, 3), 12))  // The round is for everyone, or for ten.
  expect bench.send() == "offer 1 ann, offer 1 bo"
  bench.board.load(ward_of(["bo", "cy"]))
  expect bench.send() == "offer 1 cy"
}

test "a round ends when all of its own people have answered, though earlier offers still stand" {
  var bench = Bench.new(ward_of(["ann", "bo", "cy", "di", "ed", "flo"]))
  _ = bench.post(hours(49, 61))
  expect bench.send() == "offer 1 ann, offer 1 bo"
  bench.wait(1h)
  expect bench.send() == "offer 1 cy, offer 1 di, offer 1 ed"
  for name in ["cy", "di", "ed"] { bench.decline(1, name) }
  expect bench.send() == "offer 1 flo"
  bench.accept(1, "ann")
  expect bench.status(1) == :filled("ann")
}

test "only those whose turn it was are skipped, once, and they keep their places" {
  var ward = five()
  ward.staff["ann"].shifts = [hours(90, 100)]
  ward.staff["ed"].roles = ["porter"]
  var bench = Bench.new(ward)
  _ = bench.post(hours(100, 112))
  expect bench.send() == "offer 1 bo, offer 1 cy"
  expect bench.queue() == "ann di ed bo cy"
  expect not bench.board.openings[1].history.any(entry => entry.event is :skipped("ed", _))

  bench.wait(2h)
  expect bench.send() == "offer 1 di"
  expect bench.board.openings[1].history
      .filter(entry => entry.event is :skipped(_, _))
      .map(it => it.event)
    == [:skipped("ann", :too_little_rest(hours(90, 100))), :skipped("ed", :wrong_role)]
}

test "a failed send costs no place, and its room goes to the next person" {
  var bench = Bench.new(five())
  _ = bench.post(hours(100, 112))
  expect bench.send(unreachable: ["ann"]) == "offer 1 bo, offer 1 cy"
  expect bench.queue() == "ann di ed bo cy"
  bench.wait(2h)
  expect bench.send() == "offer 1 ann, offer 1 di"
}

test "after an outage, the first round starts again from the front" {
  var bench = Bench.new(five())
  _ = bench.post(hours(100, 112))
  expect bench.send(unreachable: ["ann", "bo", "cy", "di", "ed"]) == ""
  bench.wait(29s)
  expect bench.send() == ""
  bench.wait(1s)
  expect bench.send() == "offer 1 ann, offer 1 bo"
  expect bench.board.openings[1].round?.number == 1
}

test "a retry that was dropped doesn't put someone ahead of those who haven't been tried" {
  var ward = ward_of(["ann"])
  var bench = Bench.new(ward)
  _ = bench.post(hours(100, 112))
  _ = bench.send(unreachable: ["ann"])
  bench.wait(30s)
  ward.staff["ann"].leave = [hours(96, 120)]
  bench.board.load(ward)
  expect bench.send() == ""
  bench.board.load(five())
  expect bench.send() == "offer 1 bo, offer 1 cy"
}

test "a retry can't take the room that's kept for someone who is being sent another offer" {
  var bench = Bench.new(ward_of(["ann", "bo"]))
  _ = bench.post(hours(200, 212))
  _ = bench.send(unreachable: ["ann", "bo"])
  var ward = ward_of(["ann", "bo", "cy"])
  ward.staff["cy"].roles.push("porter")
  bench.board.load(ward)
  _ = bench.post(hours(100, 112), "porter")
  bench.wait(30s)
  expect bench.send() == "offer 2 cy, offer 1 ann, offer 1 cy"
}

test "a second opening waits to learn whose turn it is" {
  var bench = Bench.new(five())
  _ = bench.post(hours(100, 112))
  _ = bench.post(hours(200, 212))
  expect bench.send() == "offer 1 ann, offer 1 bo, offer 2 cy, offer 2 di"
}

test "someone whose offer fails isn't passed over for another opening meanwhile" {
  var bench = Bench.new(five())
  _ = bench.post(hours(100, 112))
  _ = bench.post(hours(200, 212))
  bench.board.record_send(bench.board.outbox.messages[0], :failed("no signal"), bench.now)
  bench.wait(0s)
  expect bench.send() == "offer 1 bo, offer 1 cy, offer 2 ann, offer 2 di"
}

test "an offer that's out of date before it's sent costs nothing" {
  var bench = Bench.new(five())
  _ = bench.post(hours(100, 112))
  bench.wait(100h)
  expect bench.send() == "" and bench.queue() == "ann bo cy di ed"
}

test "a posting is refused if it's late, for nobody, or a repeat" {
  var board = Bench.new(five()).board
  posting = Posting { role: "nurse", shift: hours(10, 20) }
  expect board.post(posting, false, hour(10)) fails :has_begun
  expect board.post(Posting { ..posting, role: "nruse" }, false, hour(0)) fails :unknown_role
  expect board.post(posting, false, hour(0)) == 1
  expect board.post(posting, false, hour(0)) fails :duplicate(1)
  expect board.post(posting, true, hour(0)) == 2
}

// Ann and Bo hold offers for opening 1.
fn offered() -> Bench {
  var bench = Bench.new(five())
  _ = bench.post(hours(100, 112))
  _ = bench.send()
  bench
}

test "the first in the rotation is chosen at once, and a second yes is too late" {
  var bench = offered()
  bench.accept(1, "ann")
  expect bench.accept(1, "bo") fails :taken
  expect bench.decline(1, "ann") fails :already_chosen
  expect bench.status(1) == :filled("ann")
}

test "of simultaneous replies, the one that's earlier in the rotation wins" {
  var bench = offered()
  bench.accept(1, "bo")
  bench.wait(29s)
  bench.accept(1, "ann")
  expect bench.status(1) == :filled("ann")
  expect bench.board.openings[1].history.last()?.event == :chosen("ann", ["bo"])
}

test "a yes waits for the tie window, or until those ahead say no" {
  var bench = offered()
  bench.accept(1, "bo")
  bench.wait(29s)
  bench.accept(1, "bo")  // Repeating it doesn't restart the wait.
  expect bench.status(1) is :open
  if each(true, false) { bench.wait(1s) } else { bench.decline(1, "ann") }
  expect bench.status(1) == :filled("bo")
}

test "a yes in an offer's last second counts, and one after it doesn't" {
  var bench = offered()
  bench.wait(2h - 1s)
  var late = copy bench
  bench.accept(1, "bo")
  bench.wait(1s)
  expect bench.status(1) == :filled("bo")

  expect late.board.accept(1, "bo", hour(2)) fails :offer_expired
  expect late.accept(1, "ed") fails :not_offered
}

test "a yes just before the shift is settled at once" {
  var bench = Bench.new(five())
  _ = bench.post(hours(1, 9))
  _ = bench.send()
  bench.wait(1h - 10s)
  bench.accept(1, "ed")
  expect bench.status(1) == :filled("ed")
}

test "a yes can be taken back until it's settled, and a no is never asked again" {
  var bench = offered()
  bench.accept(1, "bo")
  bench.decline(1, "bo")
  bench.decline(1, "ann")
  expect bench.send() == "offer 1 cy, offer 1 di"
  bench.wait(99h)
  expect bench.send() == "offer 1 ed, offer 1 cy, offer 1 di"
}

test "an offer that was sent late because of a failure still wins a tie" {
  var bench = Bench.new(ward_of(["ann", "bo"]))
  _ = bench.post(hours(100, 112))
  expect bench.send(unreachable: ["ann"]) == "offer 1 bo"
  bench.wait(1m)
  expect bench.send() == "offer 1 ann"
  bench.accept(1, "bo")
  bench.accept(1, "ann")
  expect bench.status(1) == :filled("ann")
}

test "an offer that got through though its send failed still wins a tie" {
  var bench = Bench.new(five())
  _ = bench.post(hours(100, 112))
  _ = bench.send(unreachable: ["ann"])
  bench.accept(1, "bo")
  var unanswered = copy bench
  bench.wait(29s)
  bench.accept(1, "ann")
  expect bench.status(1) == :filled("ann")

  unanswered.wait(30s)
  expect unanswered.status(1) == :filled("bo")
}

// Ann and Bo each hold offers for a day and for the night after it.
fn day_and_night() -> Bench {
  var bench = Bench.new(ward_of(["ann", "bo"]))
  _ = bench.post(hours(100, 112))
  _ = bench.post(hours(112, 124))
  _ = bench.send()
  bench
}

test "two offers can't combine to break a rest period" {
  var bench = day_and_night()
  bench.accept(1, "ann")
  expect bench.accept(2, "ann") fails :too_little_rest(_)
  expect bench.status(2) is :open
}

test "nor can two that are both waiting to be settled" {
  var bench = day_and_night()
  bench.accept(2, "bo")
  bench.accept(1, "bo")
  bench.wait(30s)
  expect bench.status(1) == :filled("bo") and bench.status(2) is :open
  bench.accept(2, "ann")
  expect bench.status(2) == :filled("ann")
}

test "a yes is checked against the rota as it is now" {
  var bench = offered()
  var ward = five()
  ward.staff["ann"].leave = [hours(96, 120)]
  ward.staff.swap_remove("bo")
  bench.board.load(ward)
  expect bench.accept(1, "ann") fails :on_leave
  expect bench.accept(1, "bo") fails :not_on_staff
}

test "everyone who still holds an offer learns how it ended" {
  var bench = offered()
  bench.accept(1, "ann")
  expect bench.send() == "chosen 1 ann, not_chosen 1 bo"
  expect bench.queue() == "cy di ed ann bo"
}

test "someone who is passed over at the settling is told" {
  var bench = day_and_night()
  bench.accept(2, "bo")
  bench.accept(1, "bo")
  bench.wait(30s)
  expect bench.send() == "chosen 1 bo, not_chosen 1 ann, not_chosen 2 bo"
}

test "nobody is told about an offer that never reached them" {
  var bench = Bench.new(five())
  _ = bench.post(hours(100, 112))
  expect bench.board.cancel(1, bench.now)
  expect bench.send() == "" and bench.queue() == "ann bo cy di ed"
}

test "a notice is tried again until it's sent" {
  var bench = offered()
  bench.accept(1, "ann")
  expect bench.send(unreachable: ["ann"]) == "not_chosen 1 bo"
  bench.wait(30s)
  expect bench.send(unreachable: ["ann"]) == ""
  bench.wait(59s)
  expect bench.send() == ""
  bench.wait(1s)
  expect bench.send() == "chosen 1 ann"
}

test "canceling frees the chosen person, and overtakes a confirmation that's stuck" {
  var bench = day_and_night()
  bench.accept(1, "ann")
  _ = bench.send(unreachable: ["ann"])
  expect bench.board.cancel(1, bench.now) and not bench.board.cancel(1, bench.now)
  bench.wait(1m)
  expect bench.send() == "canceled 1 ann"
  expect bench.accept(1, "bo") fails :canceled
  bench.accept(2, "ann")
  expect bench.status(2) == :filled("ann")
}

test "a yes that couldn't be settled before the shift began doesn't fill it" {
  var bench = offered()
  bench.accept(1, "bo")
  bench.wait(101h)
  expect bench.status(1) is :unfilled and bench.send() == "not_chosen 1 bo"
}

test "a notice waits for an offer that's still being sent" {
  var bench = Bench.new(five())
  _ = bench.post(hours(100, 112))
  offer = schedule.dispatch(edit bench.board, [], bench.now)[0]
  expect bench.board.cancel(1, bench.now)
  expect schedule.dispatch(edit bench.board, ["ann"], bench.now) == []
  bench.end_send(offer, works: true)
  expect bench.send() == "canceled 1 ann"
}

// Ann says yes to opening 1 while she's on leave.
fn pass_over_ann(edit bench: Bench) {
  var ward = bench.board.ward
  ward.staff["ann"].leave = [bench.board.openings[1].posting.shift]
  bench.board.load(ward)
  expect bench.accept(1, "ann") fails :on_leave
}

test "someone who is free again waits for their turn, and the new offer costs a place" {
  var bench = offered()
  pass_over_ann(edit bench)
  bench.board.load(five())
  expect bench.send() == ""
  bench.decline(1, "bo")
  expect bench.send() == "offer 1 cy, offer 1 di"
  for name in ["cy", "di"] { bench.decline(1, name) }
  expect bench.send() == "offer 1 ed, offer 1 ann" and bench.queue() == "bo cy di ed ann"

  // Her old yes doesn't stand, and now she has let an offer expire.
  bench.wait(2h)
  expect bench.send() == "" and bench.status(1) is :open
}

test "someone who is asked twice in a round counts toward it once" {
  var ward = ward_of(["ann", "bo", "cy", "di"])
  for name in ["cy", "di"] { ward.staff[name].roles = ["porter"] }
  var bench = Bench.new(ward)
  _ = bench.post(hours(40, 52))  // The round is for three.
  _ = bench.post(hours(100, 112), "porter")
  expect bench.send() == "offer 1 ann, offer 1 bo, offer 2 cy, offer 2 di"
  pass_over_ann(edit bench)
  bench.board.load(ward_of(["ann", "bo", "cy", "di"]))
  bench.wait(0s)
  expect bench.board.outbox.messages.map(message => message.name) == ["ann", "cy"]
}
