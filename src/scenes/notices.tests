// Which times a notice names, how long it's retried, and when it says "You are still working".
import exec { Script }
import server/scenarios { HostProcess, wait }
import ./machine {
  bo_works_thursday_night, fail_every_send, fail_next_send, last_text_to, let_sends_work, load,
  output, recipients, refusal, restart, run, run_each, sent, set_clock, tried_after, tried_in,
  with_daemon, with_friday_offered, with_monday_offered,
}
import ./wards { nurses }

with scenarios

// Runs commands while every send fails, and returns what each person is sent once they work again.
fn sent_after_outage(process: HostProcess, commands: [Str]) -> Map<Text, List<Text>> {
  fail_every_send()
  run_each(commands)
  if each(false, true) { restart(process) }

  let_sends_work()
  failed = Exec.start_settings.size
  wait(10m)
  var texts = Map<Text, List<Text>>()
  for at in failed..Exec.start_settings.size {
    texts.get_or_insert(sent("OFFERCLOCK_NAME")[at], []).push(sent("OFFERCLOCK_TEXT")[at])
  }

  texts
}

// Retries and warnings

test "the manager is warned while the chosen person hasn't been told" {
  with_friday_offered(_ => {
    fail_next_send()
    expect output("accept 1 ann") == "Confirmed: you are working nurse, FRI."
    wait(5s)
    expect output("list")
      .ends_with("Warning: ann hasn't been told that the shift is theirs (opening 1)")
    wait(30s)
    expect output("list").ends_with("Filled by ann")
  })
}

test "a notice is retried and warned of until the times that it names have ended" {
  (moved_to, now, untold) = each(
    ("05", "10T19:29", ["bo", "ann"]),
    ("05", "10T19:30", []),
    ("12", "10T19:30", ["ann"]),
    ("12", "12T19:30", []),
  )
  with_monday_offered(_ => {
    fail_every_send()
    run_each(["accept 1 ann", "move 1 {moved_to}T07:00 {moved_to}T19:30", "cancel 1"])
    tried = tried_after(() => set_clock(now))
    for name in ["ann", "bo"] {
      expect tried.contains(name) == untold.has(name)
      expect output("list").contains("Warning: {name} hasn't been told") == untold.has(name)
    }
  })
}

// The times that are named

test "someone who didn't get a cover hears of the times that were offered, wherever it has gone" {
  with_monday_offered(process => {
    _ = load(nurses().with_rota("bo", ["WED"]))
    expect sent_after_outage(process, ["accept 1 ann", "move 1 WED", "cancel 1"])["bo"]
      == ["You are not working nurse, MON. The offer has closed."]
  })
}

test "nobody is told that they're off sick on the day that someone else's cover went to" {
  with_monday_offered(process => {
    commands = ["accept 1 bo", "sick bo MON", "accept 1 ann", "move 1 WED"]
    expect sent_after_outage(process, commands)["bo"]
      == ["You are not working nurse, MON. You are off sick."]
  })
}

test "a late reply is answered by the times that were offered" {
  with_monday_offered(_ => {
    run_each(["accept 1 ann"])
    _ = load(nurses().with_rota("bo", ["MON"]))
    run_each(["move 1 WED"])
    expect run("accept 1 bo")
      == refusal(1, "the shift has gone to someone else, but you are still working MON")
  })
}

test "a cancellation names the times that she was last sent" {
  canceled = "Canceled: cover is no longer needed for nurse,"
  (heard, unheard, notice) = each(
    ("", "move 1 WED,cancel 1", "{canceled} WED. It was moved from MON."),
    (
      "",
      "move 1 WED,sick ann WED",
      "You are not working nurse, WED. You are off sick. It was moved from MON.",
    ),
    ("move 1 WED", "move 1 THU,cancel 1", "{canceled} THU. It was moved from WED."),
    ("move 1 WED", "cancel 1", "{canceled} WED."),
    ("", "move 1 WED,move 1 MON,cancel 1", "{canceled} MON."),
  )
  with_monday_offered(process => {
    run_each(["accept 1 ann"])
    if heard != "" { run_each([heard]) }
    expect sent_after_outage(process, unheard.split(',').list())["ann"] == [notice]
  })
}

test "those are the offered ones if she was sent none" {
  with_monday_offered(process => {
    expect sent_after_outage(process, [
      "accept 1 ann", "move 1 WED", "move 1 THU", "cancel 1",
    ])["ann"] == ["Canceled: cover is no longer needed for nurse, THU. It was moved from MON."]
  })
}

test "a message that was on its way during a move counts for the times that it had" {
  with_monday_offered(_ => {
    run_each(["accept 1 ann"])
    Exec.register_once("sms", Script { steps: [:sleep(1m)] })
    run_each(["move 1 WED", "move 1 THU", "cancel 1"])
    expect tried_in(1m) == "canceled 1 ann"
    expect last_text_to("ann")
      == "Canceled: cover is no longer needed for nurse, THU. It was moved from WED."
  })
}

// Reminders of other work

test "losing a second opening for a shift doesn't read as losing the shift" {
  with_friday_offered(_ => {
    _ = output("post nurse FRI --another")
    wait(5s)
    expect recipients() == "ann cy di ann"
    expect output("accept 1 ann") == "Confirmed: you are working nurse, FRI."

    (command, news, reason) = each(
      ("accept 2 di", "isn't yours", "the shift has gone to someone else"),
      ("cancel 2", "is canceled", "the opening was canceled"),
    )
    _ = output(command)
    wait(5s)
    expect last_text_to("ann")
      == "You are still working FRI. A separate opening, 2, {news}: nurse, FRI."
    for reply in ["accept", "decline"] {
      expect run("{reply} 2 ann") == refusal(1, "{reason}, but you are still working FRI")
    }
  })
}

test "nor does losing an opening for part of its hours" {
  with_friday_offered(_ => {
    _ = output("post nurse 14T13:00 14T21:00")
    wait(5s)
    expect output("accept 1 ann") == "Confirmed: you are working nurse, FRI."
    _ = output("accept 2 di")
    wait(5s)
    expect last_text_to("ann").starts_with("You are still working FRI.")
  })
}

test "a cancellation that's sent late doesn't undo a newer confirmation" {
  with_friday_offered(_ => {
    _ = output("accept 1 ann")
    wait(5s)
    fail_next_send()
    _ = output("cancel 1")
    _ = output("post nurse FRI")
    wait(5s)
    _ = output("decline 2 di")
    expect output("accept 2 ann") == "Confirmed: you are working nurse, FRI."
    wait(1m)
    expect last_text_to("ann")
      == "You are still working FRI. A separate opening, 1, is canceled: nurse, FRI."
  })
}

test "a rota shift is kept when an opening closes, unless it's the cover that was canceled" {
  with_friday_offered(_ => {
    is_cover = each(true, false)
    if is_cover { _ = output("accept 1 cy") }
    wait(1m)
    _ = load(bo_works_thursday_night().with_rota("cy", ["FRI"]))
    _ = output(if is_cover { "cancel 1" } else { "accept 1 ann" })
    wait(5s)
    expect last_text_to("cy")
      .starts_with(if is_cover { "Canceled:" } else { "You are still working" })
  })
}

test "a rota shift is only taken to be a canceled cover for the person who had it" {
  with_monday_offered(_ => {
    (name, notice) = each(
      ("bo", "You are still working MON. A separate opening, 1, is canceled: nurse, MON."),
      ("ann", "Canceled: cover is no longer needed for nurse, MON."),
    )
    if name == "ann" { run_each(["accept 1 ann"]) }
    _ = load(nurses().with_rota(name, ["MON"]))
    run_each(["cancel 1"])
    expect last_text_to(name) == notice
  })
}

test "a canceled cover that's left on her rota is work in a notice about another opening" {
  with_daemon(nurses("ann"), _ => {
    run_each(["post nurse MON", "post nurse MON --another", "accept 1 ann"])
    _ = load(nurses("ann").with_rota("ann", ["MON"]))
    run_each(["cancel 1"])
    expect last_text_to("ann") == "Canceled: cover is no longer needed for nurse, MON."
    run_each(["cancel 2"])
    expect last_text_to("ann")
      == "You are still working MON. A separate opening, 2, is canceled: nurse, MON."
    _ = load(nurses("ann"))
    expect run("accept 2 ann") == refusal(1, "the opening was canceled")
  })
}

test "a shift that was given back isn't lost with another opening for the same hours" {
  with_daemon(nurses().with_rota("ann", ["MON"]).with_rota("bo", ["MON"]), _ => {
    run_each(["sick ann MON", "accept 1 cy", "back ann", "sick bo MON"])
    run_each(["cancel 1", "back ann", "back bo"])
    expect last_text_to("ann")
      == "You are still working MON. A separate opening, 2, is canceled: nurse, MON."
    expect last_text_to("di") == "Canceled: cover is no longer needed for nurse, MON."
    expect run("accept 2 ann")
      == refusal(1, "the opening was canceled, but you are still working MON")
  })
}

test "a rota shift that was given back isn't taken to be her canceled cover" {
  with_monday_offered(process => {
    _ = load(nurses().with_rota("ann", ["MON"]))
    run_each(["sick ann MON", "accept 2 cy", "back ann", "accept 1 ann"])
    expect sent_after_outage(process, ["move 1 WED", "cancel 2", "back ann", "cancel 1"])["ann"]
      == [
        "You are still working MON. A separate opening, 1, is canceled: nurse, WED. It was moved from MON.",
      ]
  })
}

test "she's reminded of other work during either times, but not of the cover on her rota" {
  with_monday_offered(process => {
    (day, date) = each(("Mon", 10), ("Wed", 12))
    is_cover = each(true, false)
    run_each(["accept 1 ann"])
    fail_every_send()
    run_each(["move 1 WED"])
    end = if is_cover { "19:30" } else { "15:00" }
    _ = load(nurses().with_rota("ann", ["{date}T07:00 {date}T{end}"]))
    news = if is_cover {
      "Canceled: cover is no longer needed for"
    } else {
      "You are still working {day} {date} Mar 2031 07:00 to 15:00. A separate opening, 1, is canceled:"
    }

    expect sent_after_outage(process, ["cancel 1"])["ann"]
      == ["{news} nurse, WED. It was moved from MON."]
  })
}

test "being off sick for the new times doesn't hide her work during the old ones" {
  with_monday_offered(process => {
    run_each(["accept 1 ann"])
    _ = load(nurses().with_rota("ann", ["10T07:00 10T15:00"]))
    reminder = "You are still working Mon 10 Mar 2031 07:00 to 15:00."
    expect sent_after_outage(process, ["move 1 WED", "sick ann WED"])["ann"]
      == ["{reminder} A separate opening, 1, is canceled: nurse, WED. It was moved from MON."]
  })
}
