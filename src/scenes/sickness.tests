// Calling in sick, and coming back.
import tasks
import server/scenarios { wait }
import ./machine {
  details, has_line, last_text_to, load, output, refusal, restart, restart_after_power_cut, run,
  set_clock, tried_after, tried_by, tried_in, with_daemon,
}
import ./wards { WardFile, nurses }

with scenarios

fn six_nurses() -> WardFile {
  nurses("ann bo cy di ed flo").with_rota("ann", ["TUE", "WED", "SAT"])
}

const the_call = "sick ann 11T00:00 12T12:00"
const ann_is_off = "ann is off sick Tue 11 Mar 2031 00:00 to Wed 12 Mar 12:00."

test "a sick call posts each of her shifts, and she keeps her place" {
  with_daemon(six_nurses(), _ => {
    reply = "{ann_is_off}\nOpening 1: nurse, TUE\nOpening 2: nurse, WED"
    expect tried_after(() => { expect output(the_call) == reply })
      == "offer 1 bo, offer 1 cy, offer 2 di, offer 2 ed"
    expect output("show 1").lines()[3] == "Sat 1 Mar 12:00  posted, since ann is off sick"
    expect has_line("show 1", "skipped ann: off sick")
    expect output("rotation") == "ann\nflo\nbo\ncy\ndi\ned"
  })
}

test "a sick call that's refused or mistaken changes nothing" {
  with_daemon(six_nurses().with_no_role("flo"), _ => {
    saved = scenarios.read_file_bytes("ward/board") else panic("the load was saved")
    expect run("sick zed 10T00:00 11T00:00") == refusal(1, `nobody on the staff is called "zed"`)
    expect run("back zed") == refusal(1, `nobody on the staff is called "zed"`)
    expect output("back bo") == "bo is back." and output("back flo") == "flo is back."
    expect run("sick flo 10T00:00 11T00:00") == refusal(1, "flo has no role to find cover for")
    expect run("sick ann 01T00:00 01T11:00") == refusal(1, "that absence has ended")
    for end in ["11T00:00", "10T00:00", "2031-03-12"] {
      expect run("sick ann 11T00:00 {end}").exit_code == 2
    }

    expect scenarios.read_file_bytes("ward/board") == saved
  })
}

test "an absence outlasts a load and a restart, and costs no place" {
  with_daemon(six_nurses(), process => {
    expect output("sick ann 10T00:00 11T00:00")
      == "ann is off sick Mon 10 Mar 2031 00:00 to Tue 11 Mar 00:00."
    _ = load(nurses("gus bo cy di ed flo"))
    _ = load(six_nurses())
    restart(process)
    expect tried_by("post nurse MON") == "offer 1 bo, offer 1 cy"
    expect has_line("show 1", "skipped ann: off sick") and output("rotation").starts_with("ann\n")
  })
}

test "a tie doesn't wait for someone who has called in sick" {
  with_daemon(six_nurses(), _ => {
    _ = tried_by("post nurse MON")
    expect output("accept 1 bo").starts_with("Noted")
    wait(10s)
    expect tried_by("sick ann 10T00:00 11T00:00") == "chosen 1 bo" and tried_in(1m) == ""
    expect has_line("show 1", "passed over ann: off sick")
  })
}

test "a waiting yes is passed over at a sick call, and its sender is told why" {
  with_daemon(six_nurses(), _ => {
    _ = tried_by("post nurse MON")
    expect output("accept 1 bo").starts_with("Noted")
    wait(10s)
    expect tried_by("sick bo 10T00:00 11T00:00") == "not_chosen 1 bo"
    expect last_text_to("bo") == "You are not working nurse, MON. You are off sick."
    expect run("accept 1 bo") == refusal(1, "off sick")
    expect output("list").ends_with("Open: waiting for ann")
    expect tried_by("sick bo 10T00:00 11T00:00") == ""
  })
}

test "repeating or extending an absence only posts what hasn't been released" {
  with_daemon(six_nurses(), process => {
    _ = output(the_call)
    _ = output("cancel 2")
    expect load(six_nurses()) == "Loaded 6 people."
    restart(process)
    expect output(the_call) == ann_is_off
    expect details("sick ann 11T00:00 15T07:00") == ""
    longer = "sick ann 11T00:00 15T07:01"
    expect details(longer) == "Opening 3: nurse, SAT"

    warning = "Warning: ann is off sick, but is down to work Fri 14 Mar 2031 07:00 to 15:00"
    expect load(six_nurses().with_rota("ann", ["14T07:00 14T15:00"]))
      == "Loaded 6 people.\n{warning}"
    expect output("list").lines()[3..] == [warning]
    expect details(longer) == "Opening 4: nurse, Fri 14 Mar 2031 07:00 to 15:00"
    expect not output("list").contains("Warning")
  })
}

test "a cover that's also on her rota is released once, with its note" {
  with_daemon(six_nurses(), _ => {
    set_clock("08T12:00")  // Monday is under 48 hours away, so its rounds are for three.
    _ = tried_by("post nurse 10T07:00 10T15:00 --note 'Bay 4'")
    _ = tried_by("accept 1 ann")
    _ = load(six_nurses().with_rota("ann", ["10T07:00 10T15:00"]))
    cover = "nurse, Mon 10 Mar 2031 07:00 to 15:00 (Bay 4)"
    tried = tried_after(() => {
      expect details("sick ann 10T00:00 12T00:00") == "Opening 2: {cover}\nOpening 3: nurse, TUE"
    })

    expect tried == "canceled 1 ann, offer 2 di, offer 2 ed, offer 2 flo, offer 3 bo, offer 3 cy"
    expect last_text_to("ann") == "You are not working {cover}. You are off sick."
    expect has_line("show 1", "Canceled")

    expect details("back ann") == "Working again: TUE"
    expect has_line("show 2", "Open: waiting for di, ed, flo")
    for name in ["di", "ed"] { _ = output("decline 2 {name}") }
    expect tried_by("decline 2 flo") == "offer 2 ann, offer 2 bo, offer 2 cy"
  })
}

test "each shift gets one opening, whatever fails and however many take the call" {
  with_daemon(six_nurses(), first => {
    simulate(() => _ = tasks.map([the_call, the_call], call => run(call)))
    restart_after_power_cut(first)
    _ = output(the_call)
    listed = output("list")
    expect listed.lines().size == 2
    expect listed.contains("1  nurse, TUE") and listed.contains("2  nurse, WED")
  })
}

test "a sick call archives old openings, but only if it posts one" {
  with_daemon(six_nurses(), _ => {
    _ = tried_by("post nurse 02T07:00 02T19:30")
    set_clock("10T12:00")
    _ = output("sick ann 10T00:00 11T00:00")
    expect output("list").starts_with("1  ")
    _ = output(the_call)
    expect output("list").starts_with("2  ")
  })
}

test "a rota shift that has begun is left alone, and warned of until it ends" {
  with_daemon(six_nurses(), _ => {
    set_clock("11T09:00")
    warning = "Warning: ann is off sick, but is down to work TUE"
    expect details(the_call) == "Opening 1: nurse, WED\n{warning}"
    expect details("sick flo SUN") == ""
    set_clock("11T19:29")
    expect has_line("list", warning)
    set_clock("11T19:30")
    expect not output("list").contains("Warning")
  })
}

test "the list warns of a sick nurse's shift even if there are no openings" {
  with_daemon(six_nurses(), _ => {
    set_clock("11T09:00")
    _ = output("sick ann 11T09:00 12T00:00")
    expect output("list")
      == "There are no openings.\nWarning: ann is off sick, but is down to work TUE"
  })
}

test "a cover that has begun gets only its usual warning, and its usual notice" {
  with_daemon(six_nurses(), _ => {
    _ = tried_by("post nurse 10T07:00 10T15:00")
    _ = tried_by("accept 1 ann")
    if each(false, true) {
      _ = load(six_nurses().with_rota("ann", ["10T07:00 10T15:00"]))
    }

    set_clock("10T09:00")
    expect details("sick ann 10T09:00 11T00:00")
      == "Warning: ann can no longer work opening 1: off sick"
    expect tried_by("cancel 1") == "canceled 1 ann" and last_text_to("ann").starts_with("Canceled:")
  })
}

test "coming back gives her only the shifts that her rest and the weekly limit allow" {
  limit: Str? = each("37h", none, "36h")
  has_room = limit != "36h"
  with_daemon(six_nurses().with_weekly_limit(limit), _ => {
    _ = tried_by(the_call)
    expect tried_by("post nurse 12T20:00 13T08:00") == "offer 3 ann, offer 3 flo"
    expect tried_by("accept 3 ann") == "chosen 3 ann, not_chosen 3 flo"

    first = if has_room { "Working again: TUE" } else { "Still released: TUE (opening 1)" }

    reply = "ann is back.\n{first}\nStill released: WED (opening 2)"
    expect tried_after(() => { expect output("back ann") == reply })
      == if has_room { "canceled 1 bo, canceled 1 cy" } else { "" }
    expect has_line("show 1", if has_room { "Canceled" } else { "Open: waiting for bo, cy" })
    expect has_line("show 2", "Open: waiting for di, ed")
  })
}

test "coming back goes by the latest replacement, and a shift that's given back is posted afresh" {
  with_daemon(six_nurses(), _ => {
    _ = tried_by(the_call)
    _ = tried_by("accept 1 bo")
    expect tried_by("sick bo 11T00:00 12T00:00") == "canceled 1 bo, offer 3 flo, offer 3 cy"
    _ = tried_by("accept 3 flo")
    expect details("back ann") == "Still released: TUE (opening 3)\nWorking again: WED"
    _ = tried_by("cancel 3")
    expect details("back ann") == "Working again: TUE"
    expect details(the_call) == "Opening 4: nurse, TUE\nOpening 5: nurse, WED"
  })
}
