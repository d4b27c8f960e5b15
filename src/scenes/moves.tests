// Moving a cover.
import tasks
import server/scenarios { HostProcess, wait }
import ./machine {
  details, fail_every_send, has_line, last_text_to, let_sends_work, load, output, refusal, restart,
  restart_after_power_cut, run, run_each, sent, set_clock, tried_after, tried_by, tried_in,
  with_daemon,
}
import ./wards { nurses }

with scenarios

const the_move = "move 1 10T09:00 10T21:00"
const second_move = "move 1 10T10:00 10T22:00"
const moved_cover = "nurse, Mon 10 Mar 2031 09:00 to 21:00 (Bay 4)"

const told_of_second_move =
  "Changed: you are now working nurse, Mon 10 Mar 2031 10:00 to 22:00 (Bay 4)."

// Ann has opening 1, on Monday, and she and Bo have been told.
fn with_cover(scene: fn(HostProcess)) {
  with_daemon(nurses(), process => {
    _ = tried_by("post nurse MON --note 'Bay 4'")
    expect tried_by("accept 1 ann") == "chosen 1 ann, not_chosen 1 bo"
    scene(process)
  })
}

test "a move gives a cover new times, and only its taker is told" {
  with_cover(_ => {
    expect tried_after(() => { expect output(the_move) == "Opening 1: {moved_cover}" })
      == "moved 1 ann"
    expect last_text_to("ann") == "Changed: you are now working {moved_cover}."
    expect output("list") == "1  {moved_cover}  Filled by ann"
    expect output("show 1").lines().last_items(2)
      == ["Sat 1 Mar 12:00  moved from MON", "Sat 1 Mar 12:00  told ann that it's moved"]
    expect output("rotation") == "cy\ndi\nann\nbo"
  })
}

test "a move that's repeated after a restart changes and sends nothing" {
  with_cover(process => {
    _ = tried_by(the_move)
    restart(process)
    expect tried_after(() => { expect output(the_move) == "Opening 1: {moved_cover}" }) == ""
    expect output("show 1").count("moved from") == 1
    expect output("accept 1 ann") == "Confirmed: you are working {moved_cover}."
  })
}

test "a cover that's moved to another day has only its new times" {
  with_cover(_ => {
    _ = tried_by("move 1 WED")
    expect run("post nurse WED")
      == refusal(1, "opening 1 is for that shift, so add --another if you need two")
    expect tried_by("post nurse MON") == "offer 2 cy, offer 2 di"
    _ = output("decline 2 cy")
    expect tried_by("decline 2 di") == "offer 2 ann, offer 2 bo"
  })
}

test "a cover can be moved to the times of another opening" {
  with_cover(_ => {
    expect tried_by("post nurse 10T09:00 10T21:00") == "offer 2 cy, offer 2 di"
    expect tried_by(the_move) == "moved 1 ann"
    expect has_line("list", "Open: waiting for cy, di")
  })
}

test "a cover can be moved until it begins" {
  with_cover(_ => {
    if each(false, true) {
      set_clock("10T06:59")
      expect output(the_move) == "Opening 1: {moved_cover}"
    } else {
      set_clock("10T07:00")
      expect run(the_move) == refusal(1, "opening 1 has begun")
      expect output("list").contains("MON")
    }
  })
}

test "a move that's refused or mistaken changes nothing" {
  with_cover(_ => {
    _ = tried_by("post nurse 20T07:00 20T19:30")
    if each(false, true) { _ = tried_by("cancel 2") }
    saved = scenarios.read_file_bytes("ward/board") else panic("the posting was saved")
    tried = tried_after(() => {
      for start in ["07:00", "09:00"] {
        expect run("move 2 20T{start} 20T19:30")
          == refusal(1, "opening 2 isn't filled, so there's no cover to move")
      }

      expect run("move 9 20T09:00 20T21:00") == refusal(1, "opening 9 isn't on the board")
      expect run("move 1 01T11:00 01T21:00") == refusal(1, "the new start has come")
      for end in ["10T09:00", "10T08:00", "2031-03-11"] {
        expect run("move 1 10T09:00 {end}").exit_code == 2
      }
    })

    expect tried == "" and scenarios.read_file_bytes("ward/board") == saved
  })
}

test "a move that she isn't eligible for says why, and points out a cover that's on her rota" {
  with_cover(_ => {
    ward = nurses().with_rota("ann", ["SAT"])
    _ = load(ward)
    expect run("move 1 16T06:00 16T18:00")
      == refusal(1, "ann can't work those times: too little rest beside SAT")

    _ = load(ward.with_rota("ann", ["MON"]))
    hint = "(this cover is also on their rota, where it counts until you take it off)"
    expect run(the_move) == refusal(1, "ann can't work those times: already working MON {hint}")
    _ = load(ward)
    expect tried_by(the_move) == "moved 1 ann"
  })
}

test "a sick call releases a cover at its new times" {
  with_cover(_ => {
    _ = tried_by(the_move)
    expect details("sick ann 10T00:00 11T00:00") == "Opening 2: {moved_cover}"
    expect has_line("show 1", "Canceled")
  })
}

test "a move's notice outlasts failed sends and a crash, unless the cover is canceled" {
  with_cover(process => {
    fail_every_send()
    run_each([the_move, second_move])
    expect output("list").lines()[1..]
      == ["Warning: ann hasn't been told that it's moved (opening 1)"]
    is_canceled = each(false, true)
    if is_canceled { _ = tried_by("cancel 1") }
    restart(process)

    let_sends_work()
    failed = Exec.start_settings.size
    expect tried_in(10m) == if is_canceled { "canceled 1 ann" } else { "moved 1 ann, moved 1 ann" }
    expect is_canceled or sent("OFFERCLOCK_TEXT")[failed..].all(it => it == told_of_second_move)
    expect not output("list").contains("Warning")
  })
}

test "whatever fails, and however many move it at once, she's last sent the times that it has" {
  with_cover(first => {
    replies = simulate(() => {
      results = tasks.map([the_move, second_move], command => run(command))
      wait(1500ms)
      results
    })

    restart_after_power_cut(first)
    wait(10m)
    shown = output("show 1").lines().map(line => "{line}")
    cover = shown[0].trim_prefix("Opening 1: ")
    expect shown[1] == "Filled by ann"
    if replies.any(reply => reply.exit_code == 0) or cover != "nurse, MON (Bay 4)" {
      expect last_text_to("ann") == "Changed: you are now working {cover}."
    }
  })
}
