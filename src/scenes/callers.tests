// Requests that the daemon doesn't carry out.
import sockets
import server/scenarios { write_file }
import ./machine { bo_works_thursday_night, output, refusal, run, with_daemon, with_friday_offered }

with scenarios

test "a mistake in a request changes nothing" {
  with_daemon(bo_works_thursday_night(), _ => {
    write_file("bad.json", `{"min_rest": "long", "staff": []}`)
    expect run("load bad.json")
      == refusal(2, "min_rest has to be a length of time, such as 11h or 37h30m")
    expect run("load missing.json").exit_code == 2
    expect run("post nurse friday saturday")
      == refusal(2, `"friday" isn't a time such as 2027-03-01T19:30`)
    expect run("post nurse 01T07:00 01T19:30").exit_code == 1
    expect run("post vet FRI") == refusal(1, `nobody on the staff has the role "vet"`)
    expect output("post nurse FRI").starts_with("Opening 1:")
  })
}

test "another user's request isn't read" {
  with_friday_offered(process => {
    stranger = sockets.Credentials { process: 99, user: 4321, group: 4321 }
    Sockets.peer_credentials.answer_next(each(:known(stranger), :unknown))
    expect run("cancel 1").exit_code == 3 and process.exit_code() is none
    expect output("list").ends_with("Open: waiting for ann, cy")
  })
}
