import ./bench { Bench, ward_of }
import ./helpers { hour, read_lengths }
import ./spans { Span }
import ./staff { RestRules }

// A shift's length is drawn in parts, so that totals often fall on or beside a whole minute or
// hour.
data Length { hours: Hours, minutes: Minutes, micros: Micros } where hours + minutes + micros > 0
type Hours = Int where 0 <= it < 24
type Minutes = Int where 0 <= it < 60
type Micros = Int where 0 <= it < 60_000_000
type Rota = List<Length> where it.size <= 6

fn Length.duration(self) -> Duration { 1h * @hours + 1m * @minutes + 1us * @micros }

fn Length.on_day(self, day: Int) -> Span {
  start = hour(100 + 24 * day)
  Span { start, end: start + @duration() }
}

// Ann works on the days after day 0, so one week holds her whole rota and a shift on that day.
fn ward_with(rota: Rota, weekly_limit: Duration) -> Ward {
  var ward = Ward { ..ward_of(["ann"]), rest: RestRules { between_shifts: 0s, weekly_limit } }
  for at, length in rota { ward.staff["ann"].shifts.push(length.on_day(at + 1)) }
  ward
}

fn Bench.story(self, local: Zone) -> Text {
  reports.show(1, @board.openings[1], reports.warnings(@board, 1, local, @now), local)
}

test "every reason gives the true total, rounded up to the minute" (rota: Rota, extra: Length) {
  total = rota.sum(length => length.duration().micros()) * 1us + extra.duration()
  too_low = ward_with(rota, total - 1us)
  yes = From { opening: 1, name: "ann" }
  utc = Zone.new_utc()

  var skipped = Bench.new(too_low)
  _ = skipped.post(extra.on_day(0))
  expect skipped.send() == ""

  var chosen = Bench.new(ward_with(rota, total))
  _ = chosen.post(extra.on_day(0))
  expect chosen.send() == "offer 1 ann"

  var passed_over = copy chosen
  passed_over.board.load(too_low)
  refusal = accept(edit passed_over.board, yes, utc, passed_over.now)
  expect refusal.result is :refused

  expect accept(edit chosen.board, yes, utc, chosen.now).result is :chosen
  loaded = load(edit chosen.board, too_low, utc, chosen.now)

  texts = [
    skipped.story(utc),
    refusal.text,
    passed_over.story(utc),
    loaded.text,
    reports.list(chosen.board, utc, chosen.now),
    chosen.story(utc),
  ]
  for text in texts {
    lengths = read_lengths(text)
    expect lengths.size == 1 and total <= lengths[0] < total + 1m
  }
}
