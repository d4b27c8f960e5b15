import ./helpers { hours }

const full = `
  {
    "min_rest": "11h", "weekly_limit": "37h30m", "tie_window": "0s",
    "rounds": [
      {"until": "2d", "ask": 1, "open_for": "3h"},
      {"until": "2h", "ask": 4, "open_for": "20m"}
    ],
    "staff": [
      {"name": "Bo", "contact": "+1", "roles": ["nurse"],
       "leave": [["2027-03-01T00:00", "2027-03-02T24:00"]]},
      {"name": "Ann", "contact": "+2", "roles": [],
       "shifts": [["2027-03-01T07:00", "2027-03-01T19:00"]]}
    ]
  }
  `

fn problem(text: Str) -> Text {
  _ = parse(text, Zone.new_utc()) catch e { return e.message }
  "accepted"
}

test "every part of the file is read" {
  ward = parse(full, Zone.new_utc())
  expect ward.rest == RestRules { between_shifts: 11h, weekly_limit: 37h + 30m }
  expect ward.tie_window == 0s
  expect ward.ladder.stages
    == [Stage { until: 48h, ask: 1, open_for: 3h }, Stage { until: 2h, ask: 4, open_for: 20m }]
  expect ward.staff.values() == [
    Person { name: "Bo", contact: "+1", roles: ["nurse"], leave: [hours(0, 48)] },
    Person { name: "Ann", contact: "+2", roles: [], shifts: [hours(7, 19)] },
  ]
}

test "only the rest and the staff are needed" {
  ward = parse(`{"min_rest": "8h", "staff": []}`, Zone.new_utc())
  expect ward.ladder == Ladder.usual() and ward.tie_window == 30s and ward.rest.weekly_limit is none
  expect problem(`{"staff": []}`).contains("min_rest")
}

test "a null weekly limit is no limit" {
  expect parse(full.replace(`"37h30m"`, "null"), Zone.new_utc()).rest.weekly_limit is none
}

test "each mistake is named" {
  expect problem(full.replace("weekly_limit", "weekly_limt")).contains("weekly_limt")
  expect problem(full.replace("11h", "-11h")).starts_with("min_rest has to be a length")
  expect problem(full.replace("20m", "0s")) == "open_for can't be zero"
  expect problem(full.replace(`"ask": 1`, `"ask": 5`)).starts_with("each of the rounds")
  expect problem(full.replace(`"ask": 1`, `"ask": 0`)).contains("ask")
  expect problem(full.replace("2d", "1h")).starts_with("each of the rounds")
  expect problem(full.replace("Bo", "ANN ")) == "Ann is listed twice"
  expect problem(full.replace("+1", `+1\n`)) == "Bo: a contact has to be one line of plain text"
  expect problem(full.replace("T19", "T06")).starts_with("Ann: the end, 2027-03-01T06:00, isn't")
}

test "a damaged file never panics" (position: u16, byte: u8) {
  var damaged = copy full.bytes
  damaged[Int(position) % damaged.size] = byte
  _ = problem(damaged.utf8_lossy())
}
