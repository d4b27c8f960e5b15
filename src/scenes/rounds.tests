// Offers going out in rounds, and what the manager sees of them.
import exec { Script }
import server/scenarios { move_clock, wait }
import ./machine {
  bo_works_thursday_night, fail_next_send, has_line, output, recipients, run, sent, set_clock,
  start_daemon, tried_by, tried_in, with_daemon,
}
import ./wards { WardFile, nurses }

with scenarios

fn hang_next(sends: Int) {
  for _ in 0..sends { Exec.register_once("sms", Script { steps: [:sleep(1h)] }) }
}

test "offers go out through the command, and the next round follows by the clock" {
  with_daemon(bo_works_thursday_night(), _ => {
    _ = output("post nurse FRI --note 'Bay 4'")
    wait(5s)
    expect sent("OFFERCLOCK_TO") == ["ann@ward", "cy@ward"]
      and sent("OFFERCLOCK_KIND") == ["offer", "offer"]
    expect sent("OFFERCLOCK_TEXT")[0]
      == "Can you cover nurse, FRI (Bay 4)? Reply YES 1 or NO 1 by Sat 1 Mar 14:00."

    move_clock(119m)
    wait(5s)
    expect recipients() == "ann cy"
    wait(1m)
    expect recipients() == "ann cy di"
  })
}

test "however the command fails, the person is first in line for the next opening" {
  with_daemon(bo_works_thursday_night(), _ => {
    Exec.register_once(
      "sms",
      each(
        Script { code: 1 },
        Script { runnable: false },
        Script { steps: [:sleep(1h)], ignores_signals: true },
      ),
    )
    _ = output("post nurse FRI")
    wait(20s)
    expect recipients() == "ann cy di"
    _ = output("post nurse 18T07:00 18T19:30")
    wait(5s)
    expect recipients() == "ann cy di ann bo"
  })
}

test "phones that hang don't keep the rest from being asked, and come first in the next round" {
  with_daemon(nurses("ann bo cy di ed flo gus"), send_timeout: "5m", _ => {
    hang_next(4)
    expect tried_by("post nurse MON") == "offer 1 ann, offer 1 bo"
    expect tried_in(5m) == "offer 1 cy, offer 1 di"
    expect tried_in(5m) == "offer 1 ed, offer 1 flo"
    expect tried_in(10m) == ""
    expect output("rotation") == "ann\nbo\ncy\ndi\ngus\ned\nflo"

    expect tried_by("decline 1 ed") == ""
    expect tried_by("decline 1 flo") == "offer 1 ann, offer 1 bo"
    expect has_line("show 1", "12:20  round 2, for up to 2 people")
  })
}

test "when every phone hangs, they're tried again in turn" {
  with_daemon(nurses("ann bo cy di ed flo"), send_timeout: "5m", _ => {
    hang_next(10)
    expect tried_by("post nurse MON") == "offer 1 ann, offer 1 bo"
    for (one, other) in [("cy", "di"), ("ed", "flo"), ("ann", "bo"), ("cy", "di"), ("ed", "flo")] {
      expect tried_in(5m) == "offer 1 {one}, offer 1 {other}"
    }

    for name in ["ed", "flo"] { expect output("show 1").contains("12:25  asked {name}") }
  })
}

test "someone who was passed over is asked again once they're free, unless they said no" {
  with_daemon(nurses("ann"), _ => {
    set_clock("10T06:30")
    expect tried_by("post nurse 10T07:00 10T15:00") == "offer 1 ann"
    expect tried_by("post nurse MON") == "offer 2 ann"
    expect tried_by("accept 1 ann") == "chosen 1 ann"
    is_willing = each(true, false)
    if is_willing { expect run("accept 2 ann").exit_code == 1 } else { _ = output("decline 2 ann") }

    set_clock("10T06:40")
    if is_willing {
      expect tried_by("cancel 1") == "canceled 1 ann, offer 2 ann"
      expect tried_in(1m) == "" and output("list").ends_with("Open: waiting for ann")
      expect output("accept 2 ann").starts_with("Confirmed:")
    } else {
      expect tried_by("cancel 1") == "canceled 1 ann"
      expect output("list").ends_with("Open: nobody can be asked now")
    }
  })
}

test "the manager sees who was asked, skipped or chosen, and why" {
  with_daemon(bo_works_thursday_night(), _ => {
    expect output("list") == "There are no openings."
    Exec.register_once("sms", Script { code: 7, steps: [:stderr("dialing\nno credit\u{1b}\n")] })
    _ = output("post nurse FRI")
    wait(500ms)
    expect output("list") == "1  nurse, FRI  Open: waiting for cy, di"
    wait(5s)
    _ = output("accept 1 di")
    _ = output("accept 1 cy")
    wait(40s)
    _ = run("accept 1 ann")
    expect output("show 1") == """
      Opening 1: nurse, FRI
      Filled by cy

      Sat 1 Mar 12:00  posted
      Sat 1 Mar 12:00  round 1, for up to 2 people
      Sat 1 Mar 12:00  skipped bo: too little rest beside Thu 13 Mar 2031 19:00 to Fri 14 Mar 07:00
      Sat 1 Mar 12:00  couldn't ask ann, who keeps their place: the command exited with 7: no credit\u{fffd}
      Sat 1 Mar 12:00  asked cy: next in the rotation, and has until Sat 1 Mar 14:00
      Sat 1 Mar 12:00  asked di: next in the rotation, and has until Sat 1 Mar 14:00
      Sat 1 Mar 12:00  di said yes
      Sat 1 Mar 12:00  cy said yes
      Sat 1 Mar 12:00  chose cy: earlier in the rotation than di
      Sat 1 Mar 12:00  told cy that the shift is theirs
      Sat 1 Mar 12:00  told di that the shift isn't theirs
      Sat 1 Mar 12:00  ann said yes, but the shift has gone to someone else
      """
    expect output("rotation") == "ann\nbo\ncy\ndi"
  })
}

test "the manager sees when no offer can be sent, or nobody is left" {
  with_daemon(bo_works_thursday_night(), _ => {
    for _ in 0..3 { fail_next_send() }
    _ = output("post nurse FRI")
    wait(5s)
    expect output("list").ends_with("Open: can't reach ann, cy, di")
    for name in ["ann", "cy", "di"] { _ = output("decline 1 {name}") }
    expect output("list").ends_with("Open: nobody can be asked now")
  })
}

test "sixteen offers are sent at once, and a signal leaves the rest for the next start" {
  names = List.filled_by(20, n => "n{n}")
  with_daemon(WardFile { ..nurses(names.join(" ")), rounds: [] }, process => {
    Exec.register("sms", Script { steps: [:sleep(3s)] })
    _ = output("post nurse MON")
    wait(1s)
    expect recipients() == names[..16].join(" ")
    process.signal(each(:hup, :int))
    expect process.wait_for_exit(20s) == 0 and recipients() == names[..16].join(" ")
    _ = start_daemon()
    wait(1m)
    expect recipients() == names.join(" ")
  })
}
