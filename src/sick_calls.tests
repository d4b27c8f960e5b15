import zone { Zone }
import ./bench { Bench, ward_of }
import ./helpers { hour, hours }
import ./letters
import ./ward { Ward }

fn ann_works(shifts: [Span]) -> Ward {
  var ward = ward_of(["ann", "bo", "cy"])
  ward.staff["ann"].shifts = shifts
  ward.staff["ann"].roles.push("porter")
  ward.tie_window = 0s
  ward
}

fn Bench.call_in_ann(edit self, absence: Span) -> List<Span> {
  call_in(edit @board, "ann", absence, @now).map(id => @board.openings[id].posting.shift)
}

fn Bench.notice_to_ann(self) -> Text {
  notice = @board.outbox.messages.first_where(it => it.name == "ann" and it.kind is not :offer)
    else panic("she has a notice waiting")
  letters.write(@board, notice, Zone.new_utc()).text
}

test "an unsorted rota with repeats is released once, by start and then end, among the covers" {
  var bench = Bench.new(ann_works([hours(150, 162), hours(50, 62), hours(50, 58), hours(150, 162)]))
  bench.give(bench.post(hours(100, 112)), "ann")
  expect bench.call_in_ann(hours(57, 151))
    == [hours(50, 58), hours(50, 62), hours(100, 112), hours(150, 162)]
}

test "a shift has begun at its start, and an absence has ended at its end" {
  var bench = Bench.new(ann_works([hours(0, 8), hours(24, 32)]))
  expect bench.call_in_ann(hours(-10, 0)) fails :has_ended
  expect bench.call_in_ann(hours(-10, 25)) == [hours(24, 32)]
}

test "a cover keeps its role even if nobody has it now, and a rota shift takes her first" {
  var ward = ann_works([hours(50, 62)])
  var bench = Bench.new(ward)
  bench.give(bench.post(hours(100, 112), "porter"), "ann")
  ward.staff["ann"].roles = ["midwife", "nurse"]
  bench.board.load(ward)
  _ = bench.call_in_ann(hours(0, 200))
  expect [2, 3].map(id => bench.board.openings[id].posting.role) == ["midwife", "porter"]
}

test "a released cover isn't posted again if it's put on the rota afterward" {
  var bench = Bench.new(ann_works([]))
  bench.give(bench.post(hours(100, 112)), "ann")
  expect bench.call_in_ann(hours(0, 200)) == [hours(100, 112)]
  bench.board.load(ann_works([hours(100, 112)]))
  expect bench.call_in_ann(hours(0, 200)) == []
}

test "an offer that's only queued at the call is dropped, and costs no place" {
  var bench = Bench.new(ann_works([]))
  _ = bench.post(hours(100, 112))
  _ = bench.call_in_ann(hours(0, 200))
  expect bench.send() == "offer 1 bo, offer 1 cy" and bench.queue() == "ann bo cy"
}

test "she isn't told that she's still working a released shift" {
  var bench = Bench.new(ann_works([]))
  _ = bench.post(hours(100, 112))
  _ = bench.send()
  bench.board.load(ann_works([hours(96, 104)]))
  expect bench.call_in_ann(hours(90, 97)) == [hours(96, 104)]
  bench.accept(1, "bo")
  expect bench.notice_to_ann().ends_with("It has gone to someone else.")
}

fn Bench.ann_comes_back(edit self) -> List<BackDecision> { come_back(edit @board, "ann", @now) }

const shift = hours(100, 112)

// Ann's one rota shift has been released as opening 1.
fn ann_off_sick() -> Bench {
  var bench = Bench.new(ann_works([shift]))
  _ = bench.call_in_ann(shift)
  bench
}

test "a shift that has begun without cover is given back, but not one that has ended" {
  var bench = ann_off_sick()
  has_ended = each(false, true)
  bench.wait(if has_ended { 112h } else { 112h - 1us })
  expect bench.ann_comes_back() == if has_ended { [] } else { [:working_again(shift)] }
  expect bench.status(1) is :unfilled and bench.board.rota("ann").is_empty() == has_ended
}

test "a shift whose opening was archived by a wrong clock stays released" {
  var bench = ann_off_sick()
  bench.wait(1000h)
  bench.board.forget(1, bench.now)
  bench.now = hour(0)
  expect bench.ann_comes_back() == [] and bench.board.rota("ann") == []
}

// She came back while it was off her rota, so it's still released, and she's offered it.
fn offered_her_own_shift() -> Bench {
  var bench = ann_off_sick()
  bench.board.load(ann_works([]))
  expect bench.ann_comes_back() == []
  bench.board.load(ann_works([shift]))
  expect bench.send() == "offer 1 ann, offer 1 bo"
  bench
}

test "the cancellation of her own shift's opening doesn't read as losing the shift" {
  var bench = offered_her_own_shift()
  expect bench.ann_comes_back() == [:working_again(shift)]
  expect bench.notice_to_ann().starts_with("You are still working")
}

test "her own shift can be given back after she has taken it as cover and lost it again" {
  var bench = offered_her_own_shift()
  bench.give(1, "ann")
  expect bench.ann_comes_back() == [:still_released(shift, 1)]
  expect bench.call_in_ann(shift) == [shift]
  expect bench.ann_comes_back() == [:working_again(shift)] and bench.status(2) is :canceled
  expect bench.notice_to_ann().starts_with("You are still working")
}

fn back_after_losing_a_cover() -> Bench {
  var bench = Bench.new(ann_works([]))
  bench.give(bench.post(shift), "ann")
  _ = bench.call_in_ann(shift)
  expect bench.ann_comes_back() == []
  bench
}

test "a released cover that's put on her rota once she's back counts as her work" {
  var bench = back_after_losing_a_cover()
  bench.board.load(ann_works([shift]))
  night = Posting { role: "nurse", shift: hours(112, 124) }
  expect bench.board.obstacle("ann", night) == :too_little_rest(shift)
}

test "a late notice of a sick call doesn't undo a newer confirmation" {
  var bench = back_after_losing_a_cover()
  _ = bench.send(unreachable: ["ann"])
  expect bench.notice_to_ann().ends_with("You are off sick.")
  bench.accept(2, "ann")
  expect bench.notice_to_ann().starts_with("You are still working")
}

test "her released shift isn't given back once it has been released again as another cover" {
  var bench = offered_her_own_shift()
  expect bench.board.cancel(1, bench.now)
  _ = bench.post(shift)
  bench.give(2, "ann")
  expect bench.call_in_ann(shift) == [shift]
  _ = bench.send()
  bench.accept(3, "bo")
  expect bench.ann_comes_back() == [] and bench.board.rota("ann") == []
}

// Bo took the opening for Ann's rota shift, which was then moved, and moved again to `to`.
fn moved_for_bo(to: Span) -> Bench {
  var bench = ann_off_sick()
  _ = bench.send()
  bench.accept(1, "bo")
  for times in [hours(101, 113), to] { bench.board.move(1, times, bench.now) }
  _ = bench.send()
  bench
}

test "a released shift's opening is still its opening after a move" {
  var bench = moved_for_bo(each(hours(102, 114), hours(200, 212), shift))
  expect bench.ann_comes_back() == [:still_released(shift, 1)]
  expect bench.board.cancel(1, bench.now)
  expect bench.ann_comes_back() == [:working_again(shift)] and bench.board.rota("ann") == [shift]
}

test "so is the replacement for one that was moved" {
  var bench = moved_for_bo(hours(200, 212))
  expect call_in(edit bench.board, "bo", hours(200, 201), bench.now) == [2]
  expect bench.board.openings[2].posting.shift == hours(200, 212)
  expect bench.ann_comes_back() == [:working_again(shift)] and bench.status(2) is :canceled
}

test "she's judged by her rota shift's own times, and not by where its opening went" {
  var bench = moved_for_bo(hours(200, 212))
  expect bench.board.cancel(1, bench.now)
  (night, fits) = each((hours(112, 124), false), (hours(212, 224), true))
  bench.board.load(ann_works([shift, night]))
  expect bench.ann_comes_back()
    == if fits { [:working_again(shift)] } else { [:still_released(shift, 1)] }
}

test "a filled replacement that was moved earlier stays on the board until her shift has ended" {
  far = hours(500, 512)
  var bench = Bench.new(ann_works([far]))
  _ = bench.call_in_ann(far)
  _ = bench.send()
  bench.accept(1, "bo")
  expect call_in(edit bench.board, "bo", far, bench.now) == [2]
  _ = bench.send()
  bench.accept(2, "cy")
  bench.board.move(2, shift, bench.now)
  _ = bench.send()

  bench.now = far.end - 1us
  expect not bench.board.is_history(2, bench.now) and bench.board.is_history(2, far.end)
  expect bench.ann_comes_back() == [:still_released(far, 2)]
}

test "her own shift's opening is an ordinary cover at the times that it's moved to" {
  later = hours(200, 212)
  var bench = offered_her_own_shift()
  bench.give(1, "ann")
  bench.board.move(1, later, bench.now)
  _ = bench.send()

  var canceled = copy bench
  canceled.board.load(ann_works([shift, later]))
  expect canceled.board.cancel(1, bench.now) and canceled.notice_to_ann().starts_with("Canceled:")

  expect bench.call_in_ann(later) == [later]
  expect bench.ann_comes_back() == [:working_again(shift)]
  bench.board.load(ann_works([shift, later]))
  expect bench.board.rota("ann") == [shift, later]
}
