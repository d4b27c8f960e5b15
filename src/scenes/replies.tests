// Saying yes or no to an offer.
import tasks
import server/scenarios { move_clock, wait }
import ./machine {
  bo_works_thursday_night, load, output, recipients, refusal, restart_after_power_cut, run,
  run_each, sent, set_clock, tried_after, tried_by, tried_in, with_daemon, with_empty_daemon,
  with_friday_offered, with_monday_offered,
}
import ./wards { nurses }

with scenarios

const confirmed = "Confirmed: you are working nurse, FRI."

// Each confirmation that the command was asked to send, as in "1 ann", without repeats.
fn confirmations() -> List<Text> {
  ids = sent("OFFERCLOCK_OPENING")
  names = sent("OFFERCLOCK_NAME")
  var found = List<Text>()
  for at, kind in sent("OFFERCLOCK_KIND") {
    if kind == "chosen" { found.push_unique("{ids[at]} {names[at]}") }
  }

  found
}

test "each reply is answered, and everyone is told the result" {
  with_friday_offered(_ => {
    expect output("accept 1 cy").starts_with("Noted, but not confirmed yet.")
    expect run("accept 1 di") == refusal(1, "there's no such offer")
    expect run("accept 7 ann") == refusal(1, "opening 7 isn't on the board")
    wait(35s)
    expect output("accept 1 cy") == confirmed
    expect run("accept 1 ann") == refusal(1, "the shift has gone to someone else")
    expect run("decline 1 cy").exit_code == 1
    expect output("cancel 1") == "Opening 1 is canceled."
    wait(5s)
    expect recipients() == "ann cy cy ann cy"
    expect sent("OFFERCLOCK_TEXT")[2..] == [
      confirmed,
      "You are not working nurse, FRI. It has gone to someone else.",
      "Canceled: cover is no longer needed for nurse, FRI.",
    ]
  })
}

test "a yes is refused with its reason if the rota has changed" {
  with_friday_offered(_ => {
    _ = load(bo_works_thursday_night().with_rota("ann", ["14T22:00 15T06:00"]))
    expect run("accept 1 ann")
      == refusal(1, "too little rest beside Fri 14 Mar 2031 22:00 to Sat 15 Mar 06:00")
    _ = output("decline 1 cy")
    wait(5s)
    expect recipients() == "ann cy di"
  })
}

test "replies to two clashing openings at once give each to a different person" {
  with_friday_offered(_ => {
    _ = output("post nurse 14T19:30 15T07:00")
    wait(5s)
    expect recipients() == "ann cy bo di"
    _ = output("decline 2 bo")
    _ = output("decline 2 di")
    wait(5s)

    replies = ["accept 1 ann", "accept 2 ann", "accept 1 cy", "accept 2 cy"]
    simulate(only: [], () => _ = tasks.map(replies, reply => run(reply)))
    wait(1m)
    chosen = confirmations().sorted()
    expect chosen == ["1 ann", "2 cy"] or chosen == ["1 cy", "2 ann"]
  })
}

test "whatever fails, a confirmed shift stays confirmed and goes to nobody else" {
  with_friday_offered(first => {
    reply = simulate(() => {
      result = run("accept 1 ann")
      wait(2s)
      result
    })

    was_promised = reply.exit_code == 0 or not confirmations().is_empty()
    restart_after_power_cut(first)
    _ = run("accept 1 cy")
    wait(1m)
    expect confirmations().size == 1
    if was_promised { expect confirmations() == ["1 ann"] }
  })
}

test "a no is noted, a confirmed shift can't be declined, and a second cancellation sends nothing" {
  with_empty_daemon(_ => {
    expect output("rotation") == "There are no staff."
    _ = load(nurses())
    _ = tried_by("post nurse MON")
    expect output("decline 1 bo") == "Noted. You won't be asked about this opening again."
    expect tried_by("accept 1 ann") == "chosen 1 ann"
    expect run("decline 1 ann")
      == refusal(1, "the shift is confirmed, and only the manager can cancel it")
    expect tried_by("cancel 1") == "canceled 1 ann"
    expect tried_after(() => {
      expect output("cancel 1") == "Opening 1 was already canceled."
    }) == ""
  })
}

test "someone whose two yeses clash is given the earlier shift, and told why not the other" {
  with_daemon(nurses("ann bo"), _ => {
    run_each(["post nurse MON", "post nurse 10T19:30 11T07:00", "accept 1 bo", "accept 2 bo"])
    expect tried_in(1m) == "chosen 1 bo, not_chosen 1 ann, not_chosen 2 bo"
    expect sent("OFFERCLOCK_TEXT").last_items(3) == [
      "Confirmed: you are working nurse, MON.",
      "You are not working nurse, MON. It has gone to someone else.",
      "You are not working nurse, Mon 10 Mar 2031 19:30 to Tue 11 Mar 07:00. It doesn't fit your rota or your rest.",
    ]
  })
}

test "a yes is refused once its offer has expired, and once the shift has begun" {
  with_monday_offered(_ => {
    expect tried_after(() => move_clock(2h)) == "offer 1 cy, offer 1 di"
    expect run("accept 1 ann") == refusal(1, "the offer has expired")
    set_clock("10T07:00")
    wait(5s)
    expect output("list").ends_with("Unfilled")
    expect output("show 1").ends_with("the shift began without cover")
    expect run("accept 1 ann") == refusal(1, "the shift has begun")
  })
}
