import ./helpers { hours }

test "a week is any seven days, and not Monday to Sunday" {
  expect busiest_week([hours(130, 142), hours(154, 166)], hours(178, 190)) == 36h
  expect busiest_week([hours(0, 12)], hours(168, 180)) == 12h
  expect busiest_week([hours(0, 12)], hours(160, 172)) == 20h
}

test "a shift that's listed twice counts once" {
  expect busiest_week([hours(0, 12), hours(0, 12), hours(6, 14)], hours(48, 60)) == 26h
}

// A shift on a grid of six hours, so that shifts often touch, overlap or lie a week apart.
data Slot { at: SlotStart, length: SlotLength }
type SlotStart = Int where 0 <= it <= 70
type SlotLength = Int where 1 <= it <= 32

fn Slot.span(self) -> Span { hours(@at * 6, (@at + @length) * 6) }
fn Slot.has(self, cell: Int) -> Bool { @at <= cell < @at + @length }

test "the busiest week is the one that trying every week finds" (shifts: List<Slot>, extra: Slot) {
  var most = 0
  for from in extra.at - 28..extra.at + extra.length {
    var worked = 0
    for cell in from..from + 28 {
      if extra.has(cell) or shifts.any(shift => shift.has(cell)) { worked += 6 }
    }

    most = max(most, worked)
  }

  expect busiest_week(shifts.map(shift => shift.span()), extra.span()) == 1h * most
}
