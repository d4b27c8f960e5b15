// Moving a cover, on the board. src/scenes/moves.tests has the command.
import ./bench { Bench, ward_of }
import ./helpers { hour, hours }
import ./schedule
import ./sick_calls
import ./spans { Span }
import ./staff { Obstacle }

const cover = hours(100, 112)

fn Bench.move_to(edit self, id: Int, shift: Span) { @board.move(id, shift, @now) }

// Ann is the only nurse, and has opening 1.
fn ann_has_cover() -> Bench {
  var bench = Bench.new(ward_of(["ann"]))
  bench.give(bench.post(cover), "ann")
  bench
}

fn Bench.refuses(edit self, shift: Span, reason: Obstacle) {
  before = copy @board
  expect @move_to(1, shift) fails :ineligible("ann", found) and found == reason
  expect @board == before
}

test "a cover's old hours are never in its way" {
  var bench = ann_has_cover(), ward = ward_of(["ann"])
  ward.rest.weekly_limit = 14h
  bench.board.load(ward)
  shift = each(hours(102, 114), hours(100, 114), hours(104, 105), hours(112, 124), hours(1, 13))
  bench.move_to(1, shift)
  expect bench.board.cover_times("ann") == [shift] and bench.send() == "moved 1 ann"
}

test "a move has to leave her rest beside her rota and her other cover" {
  var bench = ann_has_cover(), ward = ward_of(["ann"])
  other = hours(124, 136)
  if each(false, true) {
    bench.give(bench.post(other), "ann")
  } else {
    ward.staff["ann"].shifts = [other]
    bench.board.load(ward)
  }

  bench.refuses(other, :working(other))
  bench.refuses(hours(102, 114), :too_little_rest(other))
  bench.move_to(1, hours(101, 113))
}

test "and beside the hours that she worked of a canceled cover" {
  var bench = ann_has_cover()
  bench.give(bench.post(hours(50, 62)), "ann")
  bench.now = hour(55)
  expect bench.board.cancel(2, bench.now)
  bench.refuses(hours(65, 77), :too_little_rest(hours(50, 55)))
  bench.move_to(1, hours(66, 78))
}

test "a move may just reach the weekly limit, and its refusal leaves out the old hours" {
  var bench = ann_has_cover(), ward = ward_of(["ann"])
  ward.rest.weekly_limit = 25h
  ward.staff["ann"].shifts = [hours(50, 62)]
  bench.board.load(ward)
  bench.refuses(hours(124, 138), :over_weekly_limit(26h))
  bench.move_to(1, hours(124, 137))
}

test "a cover can't be moved into her absence or her leave, or once she can't do the job" {
  var bench = ann_has_cover(), ward = ward_of(["ann"])
  _ = sick_calls.call_in(edit bench.board, "ann", hours(113, 120), bench.now)
  bench.refuses(hours(102, 114), :off_sick)

  ward.staff["ann"].leave = [hours(90, 99)]
  bench.board.load(ward)
  bench.refuses(hours(98, 110), :on_leave)

  ward.staff["ann"].roles = ["porter"]
  bench.board.load(ward)
  bench.refuses(hours(101, 113), :wrong_role)

  bench.board.load(ward_of([]))
  bench.refuses(hours(101, 113), :not_on_staff)
  bench.move_to(1, cover)
  expect bench.send() == ""
}

test "a yes to another opening is judged by the new times" {
  var bench = Bench.new(ward_of(["ann"]))
  for shift in [cover, hours(124, 136)] { _ = bench.post(shift) }
  bench.give(1, "ann")
  bench.move_to(1, hours(102, 114))
  expect bench.accept(2, "ann") fails Obstacle(:too_little_rest(_))
}

test "a move that's made while the last one's notice is being sent has a notice of its own" {
  var bench = ann_has_cover()
  bench.move_to(1, hours(102, 114))
  on_its_way = schedule.dispatch(edit bench.board, [], bench.now)[0]
  bench.move_to(1, hours(103, 115))
  bench.end_send(on_its_way, works: true)
  expect bench.send() == "moved 1 ann"
}

test "the notice is tried until the cover's new end" {
  var bench = ann_has_cover()
  bench.move_to(1, hours(200, 212))
  expect bench.send(unreachable: ["ann"]) == ""
  has_ended = each(false, true)
  bench.now = hour(212) - if has_ended { 0s } else { 1us }
  expect bench.send() == if has_ended { "" } else { "moved 1 ann" }
}
