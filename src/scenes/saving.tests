// What outlasts a restart, a power cut and a failing disk, and what's archived.
import server/scenarios { move_clock, power_loss, set_disk_fault, wait }
import ./machine {
  bo_works_thursday_night, output, recipients, refusal, restart, restart_after_power_cut, run, sent,
  set_clock, start_daemon, stop, with_daemon, with_friday_offered,
}

with scenarios

test "an opening outlasts a power cut" {
  with_daemon(bo_works_thursday_night(), _ => {
    expect output("post nurse FRI") == "Opening 1: nurse, FRI"
    power_loss()
    expect run("post nurse FRI").exit_code == 3
    _ = start_daemon()
    expect run("post nurse FRI")
      == refusal(1, "opening 1 is for that shift, so add --another if you need two")
    expect output("post nurse FRI --another").starts_with("Opening 2:")
  })
}

test "a send that a crash interrupted is repeated with the same id, but not one that SIGTERM did" {
  with_daemon(bo_works_thursday_night(), process => {
    _ = output("post nurse FRI")
    wait(200ms)
    is_crash = each(true, false)
    restart(process, if is_crash { :kill } else { :term })
    wait(5s)
    expect sent("OFFERCLOCK_ID").join(" ") == if is_crash { "1 2 1 2" } else { "1 2" }
  })
}

test "a change that can't be saved is refused, and the daemon carries on" {
  with_daemon(bo_works_thursday_night(), _ => {
    set_disk_fault(:full)
    expect run("post nurse FRI").exit_code == 3
    set_disk_fault(:ok)
    expect output("post nurse FRI").starts_with("Opening 1:")
  })
}

test "a full disk holds up the next round, and nothing is sent twice" {
  with_daemon(bo_works_thursday_night(), _ => {
    _ = output("post nurse FRI")
    wait(200ms)
    set_disk_fault(:full)
    move_clock(3h)
    wait(10s)
    expect recipients() == "ann cy"
    set_disk_fault(:ok)
    wait(5s)
    expect recipients() == "ann cy di"
  })
}

test "a no that was noted isn't replaced at a restart by a yes that had failed to save" {
  with_friday_offered(process => {
    _ = output("decline 1 ann")
    set_disk_fault(:error_after(1))  // The new board is in place, but its folder can't be synced.
    expect run("accept 1 ann").exit_code == 3
    set_disk_fault(:ok)
    expect output("decline 1 ann").starts_with("Noted.")
    restart(process, each(:term, :kill))
    expect output("list").ends_with("Open: waiting for cy")
  })
}

test "wherever a save fails, what the daemon says next outlasts a restart" {
  failing = each("accept 1 ann", "decline 1 cy", "cancel 1", "post nurse FRI --another")
  good_syncs = each(0..2)
  is_mended = each(true, false)
  with_friday_offered(process => {
    _ = output("decline 1 ann")
    set_disk_fault(:error_after(good_syncs))
    expect run(failing).exit_code == 3
    if is_mended { set_disk_fault(:ok) }

    // A repeat changes nothing, so it gives the daemon no reason of its own to save.
    is_answered = run("decline 1 ann").exit_code == 0
    expect is_answered or not is_mended
    wait(5s)
    listed = output("list")
    stop(process)
    set_disk_fault(:ok)
    _ = start_daemon()
    if is_answered { expect output("list") == listed }
  })
}

test "an opening leaves the list a week after its shift, and can still be shown whatever fails" {
  with_friday_offered(first => {
    _ = output("accept 1 ann")
    wait(5s)
    story = output("show 1")
    set_clock("21T09:00")
    _ = output("post nurse 28T07:00 28T19:30")
    expect output("list").starts_with("1  ")

    set_clock("22T09:00")
    wait(1m)
    simulate(() => _ = run("post nurse 29T07:00 29T19:30"))
    restart_after_power_cut(first)
    _ = output("post nurse 30T07:00 30T19:30")
    expect output("list").starts_with("2  ") and output("show 1") == story
    expect run("show 9") == refusal(1, "opening 9 isn't on the board")
  })
}

test "a clock that's wrong by a year doesn't make the daemon forget a cover" {
  with_friday_offered(_ => {
    _ = output("accept 1 ann")
    wait(5s)
    move_clock(24h * 365)
    expect run("post nurse 18T07:00 18T19:30").exit_code == 1
    move_clock(24h * -365)
    expect output("list").ends_with("Filled by ann")
  })
}
