import ./bench { Bench, ward_of }
import ./helpers { hour, hours }

fn five() -> Ward { ward_of(["ann", "bo", "cy", "di", "ed"]) }

test "a round begins when the last has expired, and grows as the shift nears" {
  var bench = Bench.new(five())
  _ = bench.post(hours(51, 63))
  expect bench.send() == "offer 1 ann, offer 1 bo"
  bench.wait(2h - 1s)
  expect bench.send() == ""
  bench.wait(1s)
  expect bench.send() == "offer 1 cy, offer 1 di"

  // At 48 hours, a round of three begins at once, and those who didn't answer are asked again.
  bench.wait(1h)
  expect bench.send() == "offer 1 ed, offer 1 ann, offer 1 bo"
  bench.wait(1h)
  expect bench.send() == "offer 1 cy, offer 1 di"
  bench.wait(1h)
  expect bench.send() == ""
  bench.wait(46h)
  expect bench.board.openings[1].status is :unfilled
}

test "only those whose turn it was are skipped, once, and they keep their places" {
  var ward = five()
  ward.staff["ann"].shifts = [hours(90, 100)]
  ward.staff["ed"].roles = ["porter"]
  var bench = Bench.new(ward)
  _ = bench.post(hours(100, 112))
  expect bench.send() == "offer 1 bo, offer 1 cy"
  expect bench.queue() == "ann di ed bo cy"
  expect not bench.board.openings[1].history.any(entry => entry.event is :skipped("ed", _))

  bench.wait(2h)
  expect bench.send() == "offer 1 di"
  expect bench.board.openings[1].history
      .filter(entry => entry.event is :skipped(_, _))
      .map(it => it.event)
    == [:skipped("ann", :too_little_rest(hours(90, 100))), :skipped("ed", :wrong_role)]
}

test "a failed send costs no place, and its room goes to the next person" {
  var bench = Bench.new(five())
  _ = bench.post(hours(100, 112))
  expect bench.send(unreachable: ["ann"]) == "offer 1 bo, offer 1 cy"
  expect bench.queue() == "ann di ed bo cy"
  bench.wait(2h)
  expect bench.send() == "offer 1 ann, offer 1 di"
}

test "after an outage, the first round starts again from the front" {
  var bench = Bench.new(five())
  _ = bench.post(hours(100, 112))
  expect bench.send(unreachable: ["ann", "bo", "cy", "di", "ed"]) == ""
  bench.wait(29s)
  expect bench.send() == ""
  bench.wait(1s)
  expect bench.send() == "offer 1 ann, offer 1 bo"
  expect bench.board.openings[1].round?.number == 1
}

test "a second opening waits to learn whose turn it is" {
  var bench = Bench.new(five())
  _ = bench.post(hours(100, 112))
  _ = bench.post(hours(200, 212))
  expect bench.send() == "offer 1 ann, offer 1 bo, offer 2 cy, offer 2 di"
}

test "someone whose offer fails isn't passed over for another opening meanwhile" {
  var bench = Bench.new(five())
  _ = bench.post(hours(100, 112))
  _ = bench.post(hours(200, 212))
  bench.board.record_send(bench.board.outbox.messages[0], :failed("no signal"), bench.now)
  bench.wait(0s)
  expect bench.send() == "offer 1 bo, offer 1 cy, offer 2 ann, offer 2 di"
}

test "an offer that's out of date before it's sent costs nothing" {
  var bench = Bench.new(five())
  _ = bench.post(hours(100, 112))
  bench.wait(100h)
  expect bench.send() == "" and bench.queue() == "ann bo cy di ed"
}

test "a posting is refused if it's late, for nobody, or a repeat" {
  var board = Bench.new(five()).board
  posting = Posting { role: "nurse", shift: hours(10, 20) }
  expect board.post(posting, false, hour(10)) fails :has_begun
  expect board.post(Posting { ..posting, role: "nruse" }, false, hour(0)) fails :unknown_role
  expect board.post(posting, false, hour(0)) == 1
  expect board.post(posting, false, hour(0)) fails :duplicate(1)
  expect board.post(posting, true, hour(0)) == 2
}
