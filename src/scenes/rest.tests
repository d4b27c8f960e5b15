// The rest rules, and the reasons and warnings that they give.
import server/scenarios { wait }
import ./machine {
  bo_works_thursday_night, has_line, last_text_to, load, output, recipients, refusal, restart,
  restart_after_power_cut, run, set_clock, tried_by, with_daemon, with_friday_offered,
}
import ./wards { WardFile, nurses }

with scenarios

fn ann_works_three_days(weekly_limit: Str) -> WardFile {
  nurses("ann bo").with_rota("ann", ["MON", "TUE", "THU"]).with_weekly_limit(weekly_limit)
}

test "someone who would be over the weekly limit is skipped, with their hours and minutes" {
  (limit, end, total) = each(
    ("48h", "19:30", "50h"),
    ("37h30m", "15:00", "45h30m"),
    ("48h", "17:30:01", "48h1m"),
    ("48h", "17:31", "48h1m"),
  )
  with_daemon(ann_works_three_days(limit), _ => {
    _ = tried_by("post nurse 15T07:00 15T{end}")
    expect has_line("show 1", "skipped ann: would work {total} in seven days")
    expect recipients() == "bo"
  })
}

test "a total of less than an hour is given in minutes" {
  with_daemon(ann_works_three_days("30m"), _ => {
    _ = tried_by("post nurse 20T07:00 20T07:45")
    expect has_line("show 1", "skipped bo: would work 45m in seven days")
  })
}

test "exactly reaching the weekly limit is allowed" {
  with_daemon(ann_works_three_days("48h"), _ => {
    _ = tried_by("post nurse 15T07:00 15T17:30")
    expect recipients() == "ann bo"
    expect output("accept 1 ann").starts_with("Confirmed:")
  })
}

test "a yes that would break the weekly limit is refused, with the hours and minutes" {
  with_daemon(ann_works_three_days("48h"), _ => {
    _ = tried_by("post nurse 15T07:00 15T15:00")
    _ = tried_by("post nurse 16T07:00 16T15:00")
    expect recipients() == "ann bo ann bo"
    expect output("accept 1 ann").starts_with("Confirmed:")
    expect run("accept 2 ann") == refusal(1, "would work 53h30m in seven days")
    expect has_line("show 2", "passed over ann: would work 53h30m in seven days")
  })
}

test "an opening that was saved or archived gives the hours too" {
  with_daemon(ann_works_three_days("48h"), process => {
    _ = tried_by("post nurse SAT")
    restart_after_power_cut(process)
    expect has_line("show 1", "skipped ann: would work 50h in seven days")

    set_clock("30T09:00")
    wait(5s)
    _ = tried_by("post nurse 31T07:00 31T19:30")
    expect output("list").starts_with("2  ")
    expect has_line("show 1", "skipped ann: would work 50h in seven days")
  })
}

test "a rota that takes a cover over the weekly limit is warned of, with the hours" {
  with_daemon(nurses("ann bo").with_weekly_limit("48h"), _ => {
    _ = tried_by("post nurse SAT")
    expect output("accept 1 ann").starts_with("Confirmed:")
    warning = "Warning: ann can no longer work opening 1: would work 50h in seven days"
    expect load(ann_works_three_days("48h")) == "Loaded 2 people.\n{warning}"
    expect has_line("list", warning) and has_line("show 1", warning)
  })
}

test "a new rota may include a cover, and one that clashes with it is pointed out" {
  with_friday_offered(_ => {
    _ = output("accept 1 ann")
    expect load(bo_works_thursday_night().with_rota("ann", ["FRI"])) == "Loaded 4 people."
    expect load(bo_works_thursday_night().with_leave("ann", "FRI"))
      == "Loaded 4 people.\nWarning: ann can no longer work opening 1: on leave"
  })
}

test "someone who is sent home keeps their rest, and isn't told that they're still working" {
  with_daemon(nurses("ann"), process => {
    expect tried_by("post nurse MON") == "offer 1 ann"
    expect tried_by("accept 1 ann") == "chosen 1 ann"
    set_clock("10T15:00")
    expect tried_by("cancel 1") == "canceled 1 ann"
    expect last_text_to("ann").starts_with("Canceled:") and output("list").ends_with("Canceled")
    expect run("accept 1 ann") == refusal(1, "the opening was canceled")
    if each(false, true) { restart(process) }

    expect tried_by("post nurse 10T19:00 11T07:30") == ""
    expect has_line("show 2", "skipped ann: too little rest beside Mon 10 Mar 2031 07:00 to 15:00")
  })
}
