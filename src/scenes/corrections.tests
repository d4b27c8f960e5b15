// The warning that a released shift has been loaded with other times.
import server/scenarios
import ./machine { details, load, output, run_each, set_clock, with_daemon }
import ./wards { nurses }

with scenarios

const corrected = "Mon 10 Mar 2031 07:00 to 19:00"

fn may_be_covered(shift: Str, id: Int) -> Text {
  "Warning: ann has {shift} on the rota, which opening {id} may already cover"
}

fn listed_warnings() -> List<Text> {
  output("list").lines().filter(line => line.starts_with("Warning")).map(line => "{line}")
}

// Ann's Monday was released as opening 1, and has since been loaded with an earlier end.
fn with_corrected_shift(scene: fn()) {
  with_daemon(nurses().with_rota("ann", ["MON"]), _ => {
    run_each(["sick ann MON"])
    warnings = [
      "Warning: ann is off sick, but is down to work {corrected}",
      may_be_covered(corrected, 1),
    ]
    expect load(nurses().with_rota("ann", ["10T07:00 10T19:00"]))
      == "Loaded 4 people.\n{warnings.join("\n")}"
    expect listed_warnings() == warnings
    scene()
  })
}

test "a corrected shift that's released again is warned of until the first opening is canceled" {
  with_corrected_shift(() => {
    expect details("sick ann MON")
      == "Opening 2: nurse, {corrected}\n{may_be_covered(corrected, 1)}"
    run_each(["cancel 1"])
    expect listed_warnings() == []
  })
}

test "a corrected shift that she comes back to is warned of until it ends" {
  with_corrected_shift(() => {
    expect details("sick di WED") == "" and output("back di") == "di is back."
    expect output("back ann") == "ann is back.\n{may_be_covered(corrected, 1)}"
    run_each(["accept 1 bo"])
    set_clock("10T18:59")
    expect listed_warnings() == [may_be_covered(corrected, 1)]
    set_clock("10T19:00")
    expect listed_warnings() == []
  })
}

test "that warning needs a shift in the old one's place, and names the latest opening" {
  with_daemon(nurses().with_rota("ann", ["MON"]), _ => {
    run_each(["sick ann MON", "accept 1 bo"])
    expect load(nurses()) == "Loaded 4 people."
    for day in ["MON", "WED"] {
      expect load(nurses().with_rota("ann", [day])) == "Loaded 4 people."
    }

    later = "Mon 10 Mar 2031 09:00 to 21:00"
    run_each(["move 1 10T09:00 10T21:00"])
    _ = load(nurses().with_rota("ann", ["10T09:00 10T21:00"]))
    expect output("back ann") == "ann is back.\n{may_be_covered(later, 1)}"
    run_each(["sick bo MON"])
    expect listed_warnings() == [may_be_covered(later, 2)]
  })
}
