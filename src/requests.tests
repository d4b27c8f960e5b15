import ./bench { Bench, ward_of }
import ./helpers { hour, in_march, read_lengths }
import ./spans { Span }
import ./staff { RestRules }

// A shift's length is drawn in parts, so that totals often fall on or beside a whole minute or
// hour.
data Length { hours: Hours, minutes: Minutes, micros: Micros } where hours + minutes + micros > 0
type Hours = Int where 0 <= it < 24
type Minutes = Int where 0 <= it < 60
type Micros = Int where 0 <= it < 60_000_000
type Rota = List<Length> where it.size <= 6

fn Length.duration(self) -> Duration { 1h * @hours + 1m * @minutes + 1us * @micros }

fn Length.on_day(self, day: Int) -> Span {
  start = hour(100 + 24 * day)
  Span { start, end: start + @duration() }
}

// Ann works on the days after day 0, so one week holds her whole rota and a shift on that day.
fn ward_with(rota: Rota, weekly_limit: Duration) -> Ward {
  var ward = Ward { ..ward_of(["ann"]), rest: RestRules { between_shifts: 0s, weekly_limit } }
  for at, length in rota { ward.staff["ann"].shifts.push(length.on_day(at + 1)) }
  ward
}

fn Bench.story(self, local: Zone) -> Text {
  reports.show(1, @board.openings[1], reports.warnings(@board, 1, local, @now), local)
}

test "every reason gives the true total, rounded up to the minute" (rota: Rota, extra: Length) {
  total = rota.sum(length => length.duration().micros()) * 1us + extra.duration()
  too_low = ward_with(rota, total - 1us)
  yes = From { opening: 1, name: "ann" }
  utc = Zone.new_utc()

  var skipped = Bench.new(too_low)
  _ = skipped.post(extra.on_day(0))
  expect skipped.send() == ""

  var chosen = Bench.new(ward_with(rota, total))
  _ = chosen.post(extra.on_day(0))
  expect chosen.send() == "offer 1 ann"

  var passed_over = copy chosen
  passed_over.board.load(too_low)
  refusal = accept(edit passed_over.board, yes, utc, passed_over.now)
  expect refusal.result is :refused

  expect accept(edit chosen.board, yes, utc, chosen.now).result is :chosen
  loaded = load(edit chosen.board, too_low, utc, chosen.now)

  texts = [
    skipped.story(utc),
    refusal.text,
    passed_over.story(utc),
    loaded.text,
    reports.list(chosen.board, utc, chosen.now),
    chosen.story(utc),
  ]
  for text in texts {
    lengths = read_lengths(text)
    expect lengths.size == 1 and total <= lengths[0] < total + 1m
  }
}

fn Bench.post_in_march(edit self, start: Str, end: Str) -> Text {
  _ = @post(Span { start: in_march(start), end: in_march(end) })
  @send()
}

fn Bench.confirms_ann(edit self, id: Int) -> Bool {
  accept(edit @board, From { opening: id, name: "ann" }, Zone.new_utc(), @now).result is :chosen
}

fn Bench.shows(self, id: Int, ending: Str) -> Bool {
  reports.show(id, @board.openings[id], [], Zone.new_utc()).ends_with(ending)
}

// Ann is the only nurse, and had opening 1, on the 3rd from 07:00 to 19:30.
fn cover_canceled(at: Str, weekly_limit: Duration? = none) -> Bench {
  var ward = ward_of(["ann"])
  ward.rest.weekly_limit = weekly_limit
  var bench = Bench { ..Bench.new(ward), now: in_march("01T12:00") }
  expect bench.post_in_march("03T07:00", "03T19:30") == "offer 1 ann" and bench.confirms_ann(1)
  _ = bench.send()
  bench.now = in_march(at)
  expect bench.board.cancel(1, bench.now)
  _ = bench.send()
  bench
}

test "rest runs from a cover's first cancellation" {
  var bench = cover_canceled("03T15:00")
  bench.wait(2h)
  expect not bench.board.cancel(1, bench.now)
  expect bench.post_in_march("04T01:59", "04T10:00") == ""
  expect bench.shows(2, "skipped ann: too little rest beside Mon 3 Mar 2031 07:00 to 15:00")
  expect bench.post_in_march("04T02:00", "04T10:00") == "offer 3 ann" and bench.confirms_ann(3)
}

test "a cover that's canceled after its end counts until its end" {
  var bench = cover_canceled("03T22:00")
  expect bench.post_in_march("04T06:29", "04T14:00") == ""
  expect bench.shows(2, "skipped ann: too little rest beside Mon 3 Mar 2031 07:00 to 19:30")
  expect bench.post_in_march("04T06:30", "04T14:00") == "offer 3 ann"
}

test "a cover that's canceled just as it begins counts for nothing" {
  var bench = cover_canceled("03T07:00")
  expect bench.post_in_march("03T08:00", "03T16:00") == "offer 2 ann"
}

test "the hours of a canceled cover count toward the weekly limit, and in its warning" {
  var bench = cover_canceled("03T15:00", weekly_limit: 20h)
  expect bench.post_in_march("05T07:00", "05T19:30") == ""
  expect bench.shows(2, "skipped ann: would work 20h30m in seven days")
  expect bench.post_in_march("05T07:00", "05T19:00") == "offer 3 ann" and bench.confirms_ann(3)
  expect load(edit bench.board, ward_with([], 19h), Zone.new_utc(), bench.now).text
    == "Loaded 1 person.\nWarning: ann can no longer work opening 3: would work 20h in seven days"
}

test "someone who was sent home isn't still working that cover, even if it's on their rota" {
  var ward = ward_of(["ann"])
  var bench = Bench { ..Bench.new(ward), now: in_march("01T12:00") }
  expect bench.post_in_march("03T07:00", "03T19:30") == "offer 1 ann"
  expect bench.post_in_march("03T19:00", "04T07:30") == "offer 2 ann" and bench.confirms_ann(1)
  if each(false, true) {
    ward.staff["ann"].shifts = [bench.board.openings[1].posting.shift]
  }

  bench.board.load(ward)
  bench.now = in_march("03T15:00")
  for id in [1, 2] { _ = bench.board.cancel(id, bench.now) }
  expect accept(edit bench.board, From { opening: 2, name: "ann" }, Zone.new_utc(), bench.now).text
    == "the opening was canceled"
}
