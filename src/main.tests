// These tests run the daemon and its clients on a simulated machine, whose clock starts just after
// 09:00 UTC on Monday 2027-03-01.
import exec { Script }
import sim
import tasks
import server/scenarios {
  CommandResult, HostProcess, becomes_true, main_host, move_clock, power_loss, run_command,
  set_disk_fault, start_command, wait, write_file,
}
import ./helpers { in_march, read_lengths }

with scenarios

const ward_file = `
  {
    "min_rest": "11h",
    "staff": [
      {"name": "ann", "contact": "+1", "roles": ["nurse"]},
      {"name": "bo", "contact": "+2", "roles": ["nurse"],
       "shifts": [["2027-03-04T19:00", "2027-03-05T07:00"]]},
      {"name": "cy", "contact": "+3", "roles": ["nurse"]},
      {"name": "di", "contact": "+4", "roles": ["nurse"]}
    ]
  }
  `

const post_friday = "post nurse 2027-03-05T07:00 2027-03-05T19:00"

fn start_daemon(send_timeout: Str = "10s") -> HostProcess {
  process = start_command("ward serve --send sms --send-timeout {send_timeout}")
  expect becomes_true(5s, () => process.stderr().contains("ready"))
  process
}

// Whatever a test is about, any length of time that it prints has to be in hours and minutes.
fn run(command: Str) -> CommandResult {
  result = run_command("ward {command}")
  _ = read_lengths("{result.stdout}\n{result.stderr}")
  result
}

// Runs a command that has to succeed, and returns what it printed.
fn output(command: Str) -> Text {
  result = run(command)
  expect result.stderr == "" and result.exit_code == 0
  result.stdout.trim_end()
}

fn refusal(exit_code: Int, message: Str) -> CommandResult {
  CommandResult { exit_code, stderr: "offerclock: {message}\n" }
}

fn with_daemon(scene: fn(HostProcess)) {
  scenarios.run(main, autostart: false, files: [("ward.json", ward_file)], () => {
    Exec.register("sms", Script { steps: [:sleep(1s)] })
    process = start_daemon()
    expect output("load ward.json") == "Loaded 4 people."
    scene(process)
    for text in sent("OFFERCLOCK_TEXT") { _ = read_lengths(text) }
  })
}

// What each run of the send command had in one of its variables.
fn sent(variable: Str) -> List<Text> {
  Exec.start_settings.map(start => {
    copy Str(
      (start.settings.first_where(it => it.name == variable) else panic("it's always set")).value
    )
  })
}

fn recipients() -> Text { sent("OFFERCLOCK_NAME").join(" ") }

const confirmed = "Confirmed: you are working nurse, Fri 5 Mar 2027 07:00 to 19:00."

// Ann and Cy hold offers for opening 1.
fn with_offers(scene: fn(HostProcess)) {
  with_daemon(process => {
    _ = output(post_friday)
    wait(5s)
    scene(process)
  })
}

test "the manager is warned while the chosen person hasn't been told" {
  with_offers(_ => {
    Exec.register_once("sms", Script { code: 1 })
    expect output("accept 1 ann") == confirmed
    wait(5s)
    expect output("list")
      .ends_with("Warning: ann hasn't been told that the shift is theirs (opening 1)")
    wait(30s)
    expect output("list").ends_with("Filled by ann")
  })
}

fn last_text_to(name: Str) -> Text {
  at = sent("OFFERCLOCK_NAME").find_last_where(it => it == name) else panic("they were sent one")
  sent("OFFERCLOCK_TEXT")[at]
}

const friday = "Fri 5 Mar 2027 07:00 to 19:00"

test "losing a second opening for a shift doesn't read as losing the shift" {
  with_offers(_ => {
    _ = output("{post_friday} --another")
    wait(5s)
    expect recipients() == "ann cy di ann"
    expect output("accept 1 ann") == confirmed

    (command, news, reason) = each(
      ("accept 2 di", "isn't yours", "the shift has gone to someone else"),
      ("cancel 2", "is canceled", "the opening was canceled"),
    )
    _ = output(command)
    wait(5s)
    expect last_text_to("ann")
      == "You are still working {friday}. A separate opening, 2, {news}: nurse, {friday}."
    for reply in ["accept", "decline"] {
      expect run("{reply} 2 ann") == refusal(1, "{reason}, but you are still working {friday}")
    }
  })
}

test "nor does losing an opening for part of its hours" {
  with_offers(_ => {
    _ = output("post nurse 2027-03-05T13:00 2027-03-05T21:00")
    wait(5s)
    expect output("accept 1 ann") == confirmed
    _ = output("accept 2 di")
    wait(5s)
    expect last_text_to("ann").starts_with("You are still working {friday}.")
  })
}

test "a cancellation that's sent late doesn't undo a newer confirmation" {
  with_offers(_ => {
    _ = output("accept 1 ann")
    wait(5s)
    Exec.register_once("sms", Script { code: 1 })
    _ = output("cancel 1")
    _ = output(post_friday)
    wait(5s)
    _ = output("decline 2 di")
    expect output("accept 2 ann") == confirmed
    wait(1m)
    expect last_text_to("ann")
      == "You are still working {friday}. A separate opening, 1, is canceled: nurse, {friday}."
  })
}

test "a rota shift is kept when an opening closes, unless it's the cover that was canceled" {
  with_offers(_ => {
    rota = ward_file.replace(`"+3",`, `"+3", "shifts": [["2027-03-05T07:00", "2027-03-05T19:00"]],`)
    is_cover = each(true, false)
    if is_cover { _ = output("accept 1 cy") }
    wait(1m)
    write_file("ward.json", rota)
    _ = output("load ward.json")
    _ = output(if is_cover { "cancel 1" } else { "accept 1 ann" })
    wait(5s)
    expect last_text_to("cy")
      .starts_with(if is_cover { "Canceled:" } else { "You are still working" })
  })
}

// The clock only moves by whole milliseconds, and mustn't stop short.
fn set_clock(to: Str) { move_clock((in_march(to) - Clock.now()).round_up(1ms)) }

// Begins at noon on 1 March 2031, with nurses who have empty rotas.
fn with_nurses(names: Str, scene: fn(HostProcess)) {
  entry = `{"name": "NAME", "contact": "NAME", "roles": ["nurse"]}`
  staff = names.words().map(name => entry.replace("NAME", name)).join(", ")
  file = `{"min_rest": "11h", "staff": [STAFF]}`.replace("STAFF", staff)
  scenarios.run(main, autostart: false, files: [("ward.json", file)], () => {
    Exec.register("sms", Script { steps: [:sleep(1s)] })
    set_clock("01T12:00")
    process = start_daemon(send_timeout: "5m")
    _ = output("load ward.json")
    scene(process)
  })
}

// Returns the messages whose sends begin because of an action, as in "offer 1 ann".
fn tried_after(action: fn()) -> Text {
  first = Exec.start_settings.size
  action()
  wait(5s)

  var tried = List<Text>()
  for at in first..Exec.start_settings.size {
    tried.push(["KIND", "OPENING", "NAME"].map(it => sent("OFFERCLOCK_{it}")[at]).join(" "))
  }

  tried.join(", ")
}

fn tried_by(command: Str) -> Text { tried_after(() => _ = output(command)) }

fn tried_in(time: Duration) -> Text { tried_after(() => wait(time)) }

fn load(file: Str) -> Text {
  write_file("ward.json", file)
  output("load ward.json")
}

fn restart(process: HostProcess) {
  process.signal(:kill)
  expect process.wait_for_exit(20s) is not none
  _ = start_daemon()
}

// The same hours on three days, as they're typed and as they're read.
table Day | typed: Str                          | shown: Str {
  mon     | "2031-03-10T07:00 2031-03-10T19:30" | "Mon 10 Mar 2031 07:00 to 19:30"
  wed     | "2031-03-12T07:00 2031-03-12T19:30" | "Wed 12 Mar 2031 07:00 to 19:30"
  thu     | "2031-03-13T07:00 2031-03-13T19:30" | "Thu 13 Mar 2031 07:00 to 19:30"
}

// Ann and Bo hold offers for opening 1, on Monday.
fn with_monday_offered(scene: fn(HostProcess)) {
  with_nurses("ann bo cy di", process => {
    expect tried_by("post nurse {Day.mon.typed}") == "offer 1 ann, offer 1 bo"
    scene(process)
  })
}

// Loads Ann, Bo, Cy and Di, with rota shifts such as `("ann", Day.mon.typed)`.
fn load_rotas(shifts: [(Str, Str)]) -> Text {
  entry = `{"name": "NAME", "contact": "NAME", "roles": ["nurse"], "shifts": [ROTA]}`
  staff = ["ann", "bo", "cy", "di"].map(name => {
    rota = shifts.filter(it => it.0 == name).map(it => "[\"{it.1.replace(" ", `", "`)}\"]")
    entry.replace("NAME", name).replace("ROTA", rota.join(", "))
  })

  load(`{"min_rest": "11h", "staff": [STAFF]}`.replace("STAFF", staff.join(", ")))
}

// Runs commands such as "sick ann MON", and lets each one's messages go out.
fn run_each(commands: [Str]) {
  for command in commands {
    var typed = "{command}"
    for day in Day.all { typed = typed.replace(day.name.upper_ascii(), day.typed) }
    _ = tried_by(typed)
  }
}

// Writes out MON, WED and THU as a message does.
fn in_full(take text: Text) -> Text {
  for day in Day.all { text = text.replace(day.name.upper_ascii(), day.shown) }
  text
}

test "a shift that was given back isn't lost with another opening for the same hours" {
  with_nurses("ann bo cy di", _ => {
    _ = load_rotas([("ann", Day.mon.typed), ("bo", Day.mon.typed)])
    run_each(["sick ann MON", "accept 1 cy", "back ann", "sick bo MON"])
    run_each(["cancel 1", "back ann", "back bo"])
    expect last_text_to("ann")
      == in_full("You are still working MON. A separate opening, 2, is canceled: nurse, MON.")
    expect last_text_to("di") == in_full("Canceled: cover is no longer needed for nurse, MON.")
    expect run("accept 2 ann")
      == refusal(1, in_full("the opening was canceled, but you are still working MON"))
  })
}

test "a rota shift is only taken to be a canceled cover for the person who had it" {
  with_monday_offered(_ => {
    (name, notice) = each(
      ("bo", "You are still working MON. A separate opening, 1, is canceled: nurse, MON."),
      ("ann", "Canceled: cover is no longer needed for nurse, MON."),
    )
    if name == "ann" { run_each(["accept 1 ann"]) }
    _ = load_rotas([(name, Day.mon.typed)])
    run_each(["cancel 1"])
    expect last_text_to(name) == in_full(notice)
  })
}

// Runs commands while every send fails, and returns what each person is sent once they work again.
fn sent_after_outage(process: HostProcess, commands: [Str]) -> Map<Text, List<Text>> {
  Exec.register("sms", Script { code: 1 })
  run_each(commands)
  if each(false, true) { restart(process) }

  Exec.register("sms", Script { steps: [:sleep(1s)] })
  failed = Exec.start_settings.size
  wait(10m)
  var texts = Map<Text, List<Text>>()
  for at in failed..Exec.start_settings.size {
    texts.get_or_insert(sent("OFFERCLOCK_NAME")[at], []).push(sent("OFFERCLOCK_TEXT")[at])
  }

  texts
}

test "someone who didn't get a cover hears of the times that were offered, wherever it has gone" {
  with_monday_offered(process => {
    _ = load_rotas([("bo", Day.wed.typed)])
    expect sent_after_outage(process, ["accept 1 ann", "move 1 WED", "cancel 1"])["bo"]
      == [in_full("You are not working nurse, MON. The offer has closed.")]
  })
}

test "nobody is told that they're off sick on the day that someone else's cover went to" {
  with_monday_offered(process => {
    commands = ["accept 1 bo", "sick bo MON", "accept 1 ann", "move 1 WED"]
    expect sent_after_outage(process, commands)["bo"]
      == [in_full("You are not working nurse, MON. You are off sick.")]
  })
}

test "a late reply is answered by the times that were offered" {
  with_monday_offered(_ => {
    run_each(["accept 1 ann"])
    _ = load_rotas([("bo", Day.mon.typed)])
    run_each(["move 1 WED"])
    expect run("accept 1 bo")
      == refusal(1, in_full("the shift has gone to someone else, but you are still working MON"))
  })
}

test "a cancellation names the times that she was last sent" {
  canceled = "Canceled: cover is no longer needed for nurse,"
  (heard, unheard, notice) = each(
    ("", "move 1 WED,cancel 1", "{canceled} WED. It was moved from MON."),
    (
      "",
      "move 1 WED,sick ann WED",
      "You are not working nurse, WED. You are off sick. It was moved from MON.",
    ),
    ("move 1 WED", "move 1 THU,cancel 1", "{canceled} THU. It was moved from WED."),
    ("move 1 WED", "cancel 1", "{canceled} WED."),
    ("", "move 1 WED,move 1 MON,cancel 1", "{canceled} MON."),
  )
  with_monday_offered(process => {
    run_each(["accept 1 ann"])
    if heard != "" { run_each([heard]) }
    expect sent_after_outage(process, unheard.split(',').list())["ann"] == [in_full(notice)]
  })
}

test "those are the offered ones if she was sent none" {
  with_monday_offered(process => {
    expect sent_after_outage(process, [
      "accept 1 ann", "move 1 WED", "move 1 THU", "cancel 1",
    ])["ann"]
      == [in_full("Canceled: cover is no longer needed for nurse, THU. It was moved from MON.")]
  })
}

test "a message that was on its way during a move counts for the times that it had" {
  with_monday_offered(_ => {
    run_each(["accept 1 ann"])
    Exec.register_once("sms", Script { steps: [:sleep(1m)] })
    run_each(["move 1 WED", "move 1 THU", "cancel 1"])
    expect tried_in(1m) == "canceled 1 ann"
    expect last_text_to("ann")
      == in_full("Canceled: cover is no longer needed for nurse, THU. It was moved from WED.")
  })
}

test "a notice is retried and warned of until the times that it names have ended" {
  (moved_to, now, untold) = each(
    ("05", "10T19:29", ["bo", "ann"]),
    ("05", "10T19:30", []),
    ("12", "10T19:30", ["ann"]),
    ("12", "12T19:30", []),
  )
  with_monday_offered(_ => {
    Exec.register("sms", Script { code: 1 })
    run_each([
      "accept 1 ann",
      "move 1 2031-03-{moved_to}T07:00 2031-03-{moved_to}T19:30",
      "cancel 1",
    ])
    tried = tried_after(() => set_clock(now))
    for name in ["ann", "bo"] {
      expect tried.contains(name) == untold.has(name)
      expect output("list").contains("Warning: {name} hasn't been told") == untold.has(name)
    }
  })
}

test "she's reminded of other work during either times, but not of the cover on her rota" {
  with_monday_offered(process => {
    day = each(Day.mon, Day.wed)
    is_cover = each(true, false)
    run_each(["accept 1 ann"])
    Exec.register("sms", Script { code: 1 })
    run_each(["move 1 WED"])
    _ = load_rotas([("ann", day.typed.replace("19:30", if is_cover { "19:30" } else { "15:00" }))])
    news = if is_cover {
      "Canceled: cover is no longer needed for"
    } else {
      "You are still working {day.shown.replace("19:30", "15:00")}. A separate opening, 1, is canceled:"
    }

    expect sent_after_outage(process, ["cancel 1"])["ann"]
      == [in_full("{news} nurse, WED. It was moved from MON.")]
  })
}

test "being off sick for the new times doesn't hide her work during the old ones" {
  with_monday_offered(process => {
    run_each(["accept 1 ann"])
    _ = load_rotas([("ann", "2031-03-10T07:00 2031-03-10T15:00")])
    reminder = "You are still working Mon 10 Mar 2031 07:00 to 15:00."
    expect sent_after_outage(process, ["move 1 WED", "sick ann WED"])["ann"] == [
      in_full("{reminder} A separate opening, 1, is canceled: nurse, WED. It was moved from MON."),
    ]
  })
}

test "a rota shift that was given back isn't taken to be her canceled cover" {
  with_monday_offered(process => {
    _ = load_rotas([("ann", Day.mon.typed)])
    run_each(["sick ann MON", "accept 2 cy", "back ann", "accept 1 ann"])
    expect sent_after_outage(process, ["move 1 WED", "cancel 2", "back ann", "cancel 1"])["ann"]
      == [
        in_full(
          "You are still working MON. A separate opening, 1, is canceled: nurse, WED. It was moved from MON."
        ),
      ]
  })
}
