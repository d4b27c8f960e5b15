import ./helpers { hours, nurse }

const rules = RestRules { between_shifts: 11h, weekly_limit: 36h }

test "the rest before and after a shift has to be whole" {
  ann = Person { ..nurse("ann"), shifts: [hours(24, 36)] }
  expect ann.obstacle("nurse", hours(47, 55), [], rules) is none
  expect ann.obstacle("nurse", hours(46, 55), [], rules) == :too_little_rest(hours(24, 36))
  expect ann.obstacle("nurse", hours(5, 13), [], rules) is none
  expect ann.obstacle("nurse", hours(5, 14), [], rules) == :too_little_rest(hours(24, 36))
  expect ann.obstacle("nurse", hours(26, 30), [], rules) == :working(hours(24, 36))
}

test "cover counts as work" {
  ann = Person { ..nurse("ann"), shifts: [hours(0, 12)] }
  covers = [hours(24, 36)]
  expect ann.obstacle("nurse", hours(36, 48), covers, rules) == :too_little_rest(hours(24, 36))
  expect ann.obstacle("nurse", hours(48, 60), covers, rules) is none
  expect ann.obstacle("nurse", hours(48, 61), covers, rules) == :over_weekly_limit(37h)
}

test "the role has to match, and leave needs no rest around it" {
  ann = Person { ..nurse("ann"), leave: [hours(0, 48)] }
  expect ann.obstacle("midwife", hours(48, 60), [], rules) == :wrong_role
  expect ann.obstacle("nurse", hours(47, 60), [], rules) == :on_leave
  expect ann.obstacle("nurse", hours(48, 60), [], rules) is none
}

test "an absence ranks just after leave, and needs no rest around it" {
  ann = Person { ..nurse("ann"), shifts: [hours(24, 36)], leave: [hours(0, 12)] }
  sickness = Sickness { absences: [hours(200, 210), hours(0, 48)] }
  expect ann.obstacle("nurse", hours(11, 30), [], rules, sickness) == :on_leave
  expect ann.obstacle("nurse", hours(12, 30), [], rules, sickness) == :off_sick
  expect ann.obstacle("nurse", hours(47, 60), [], rules, sickness) == :off_sick
  expect ann.obstacle("nurse", each(hours(48, 60), hours(190, 200)), [], rules, sickness) is none
}
