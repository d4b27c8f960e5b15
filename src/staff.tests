import ./bench { Bench }
import ./helpers { hours, nurse }
import ./openings { Posting }
import ./ward { Ward }

const rules = RestRules { between_shifts: 11h, weekly_limit: 36h }

fn bench_with(ann: Person) -> Bench {
  Bench.new(Ward { staff: Map.of_pairs([("ann", ann)]), rest: rules })
}

fn Bench.obstacle(self, role: Str, shift: Span) -> Obstacle? {
  @board.obstacle("ann", Posting { role, shift })
}

test "the rest before and after a shift has to be whole" {
  bench = bench_with(Person { ..nurse("ann"), shifts: [hours(24, 36)] })
  expect bench.obstacle("nurse", hours(47, 55)) is none
  expect bench.obstacle("nurse", hours(46, 55)) == :too_little_rest(hours(24, 36))
  expect bench.obstacle("nurse", hours(5, 13)) is none
  expect bench.obstacle("nurse", hours(5, 14)) == :too_little_rest(hours(24, 36))
  expect bench.obstacle("nurse", hours(26, 30)) == :working(hours(24, 36))
}

test "cover counts as work" {
  var bench = bench_with(Person { ..nurse("ann"), shifts: [hours(0, 12)] })
  bench.give(bench.post(hours(24, 36)), "ann")
  expect bench.obstacle("nurse", hours(36, 48)) == :too_little_rest(hours(24, 36))
  expect bench.obstacle("nurse", hours(48, 60)) is none
  expect bench.obstacle("nurse", hours(48, 61)) == :over_weekly_limit(37h)
}

test "the role has to match, and leave needs no rest around it" {
  bench = bench_with(Person { ..nurse("ann"), leave: [hours(0, 48)] })
  expect bench.obstacle("midwife", hours(48, 60)) == :wrong_role
  expect bench.obstacle("nurse", hours(47, 60)) == :on_leave
  expect bench.obstacle("nurse", hours(48, 60)) is none
}

test "an absence ranks just after leave, and needs no rest around it" {
  var bench = bench_with(Person { ..nurse("ann"), shifts: [hours(24, 36)], leave: [hours(0, 12)] })
  for absence in [hours(200, 210), hours(0, 48)] { bench.board.add_absence("ann", absence) }
  expect bench.obstacle("nurse", hours(11, 30)) == :on_leave
  expect bench.obstacle("nurse", hours(12, 30)) == :off_sick
  expect bench.obstacle("nurse", hours(47, 60)) == :off_sick
  expect bench.obstacle("nurse", each(hours(48, 60), hours(190, 200))) is none
}
