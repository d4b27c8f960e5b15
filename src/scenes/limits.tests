// Known limits, which README.md lists. If one of these answers changes, change that list too.
import net
import streams
import server/scenarios { main_host, wait }
import ./machine {
  details, output, refusal, run, run_each, tried_after, tried_by, tried_in, with_daemon,
  with_monday_offered,
}
import ./wards { nurses }

with scenarios

test "after a sick call and coming back, she isn't told that her offer has closed" {
  with_monday_offered(_ => {
    tried = tried_after(() => run_each(["sick ann MON", "back ann", "accept 1 bo"]))
    expect tried == "chosen 1 bo" and tried_in(10m) == ""
    expect run("accept 1 ann") == refusal(1, "the shift has gone to someone else")
  })
}

test "a sick call posts a shift that has been posted by hand, with no warning" {
  with_daemon(nurses().with_rota("ann", ["MON"]), _ => {
    _ = tried_by("post nurse MON")
    expect output("sick ann MON") == "ann is off sick MON.\nOpening 2: nurse, MON"
    wait(5s)
    expect output("list")
      == "1  nurse, MON  Open: waiting for bo, cy\n2  nurse, MON  Open: waiting for di, bo"
  })
}

test "moving a released shift's opening to another day leaves that shift with nobody" {
  with_daemon(nurses().with_rota("ann", ["MON"]), _ => {
    run_each(["sick ann MON", "accept 1 bo", "move 1 WED"])
    expect output("list") == "1  nurse, WED  Filled by bo"
    expect details("sick bo WED") == "Opening 2: nurse, WED"
    expect output("back ann") == "ann is back.\nWorking again: MON"
    expect output("list") == "1  nurse, WED  Canceled\n2  nurse, WED  Canceled"
  })
}

// Writes to the socket, and returns each line that comes back before the daemon hangs up.
fn exchange(text: Str) -> List<Text> {
  main_host().run_function(() => {
    {
      connection = net.connect_at("ward/socket")
      connection.add(text)
      var reader = streams.LineReader.new(1000), lines = List<Text>()
      while connection.next_line(edit reader) { lines.push(reader.line().utf8_lossy()) }
      lines
    } catch e {
      panic("{e}")
    }
  })
}

test "a second request on one connection is dropped" {
  with_monday_offered(_ => {
    first = `{"do":"decline","opening":1,"name":"ann"}`
    second = `{"do":"accept","opening":1,"name":"bo"}`
    expect exchange("{first}\n{second}\n")
      == [`{"result":"done","text":"Noted. You won't be asked about this opening again."}`]
    expect output("list") == "1  nurse, MON  Open: waiting for bo"
  })
}
