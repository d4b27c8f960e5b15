// The tests in this folder run the daemon and its clients on a simulated machine, through these
// helpers. Times are written as calendar.tests says, both in commands and in what comes back.
import exec { Script }
import json
import unix
import server/scenarios {
  CommandResult, HostProcess, becomes_true, move_clock, power_loss, run_command, start_command,
  wait, write_file,
}
import ../helpers { in_march, read_lengths }
import ../main
import ./calendar { in_full, in_short }
import ./wards { WardFile, nurses }

with scenarios

// Begins at noon on Saturday 1 March 2031, with sends that work.
pub fn with_empty_daemon(send_timeout: Str = "10s", scene: fn(HostProcess)) {
  scenarios.run(main.main, autostart: false, () => {
    let_sends_work()
    set_clock("01T12:00")
    scene(start_daemon(send_timeout))
    for text in sent("OFFERCLOCK_TEXT") { _ = read_lengths(text) }
  })
}

pub fn with_daemon(ward: WardFile, send_timeout: Str = "10s", scene: fn(HostProcess)) {
  with_empty_daemon(send_timeout, process => {
    expect load(ward) == "Loaded {ward.staff.size.with_noun("person", "people")}."
    scene(process)
  })
}

// Ann and Bo hold offers for opening 1, on Monday. A slow send has minutes to finish.
pub fn with_monday_offered(scene: fn(HostProcess)) {
  with_daemon(nurses(), send_timeout: "5m", process => {
    expect tried_by("post nurse MON") == "offer 1 ann, offer 1 bo"
    scene(process)
  })
}

pub fn bo_works_thursday_night() -> WardFile { nurses().with_rota("bo", ["13T19:00 14T07:00"]) }

// Ann and Cy hold offers for opening 1, on Friday, and Bo has been skipped.
pub fn with_friday_offered(scene: fn(HostProcess)) {
  with_daemon(bo_works_thursday_night(), process => {
    expect tried_by("post nurse FRI") == "offer 1 ann, offer 1 cy"
    scene(process)
  })
}

// The daemon and its clock

pub fn start_daemon(send_timeout: Str = "10s") -> HostProcess {
  process = start_command("ward serve --send sms --send-timeout {send_timeout}")
  expect becomes_true(5s, () => process.stderr().contains("ready"))
  process
}

pub fn stop(process: HostProcess, signal: unix.SignalKind = :kill) {
  process.signal(signal)
  expect process.wait_for_exit(20s) is not none
}

pub fn restart(process: HostProcess, signal: unix.SignalKind = :kill) {
  stop(process, signal)
  _ = start_daemon()
}

pub fn restart_after_power_cut(process: HostProcess) {
  process.signal(:kill)
  power_loss()
  _ = start_daemon()
}

// The clock only moves by whole milliseconds, and mustn't stop short.
pub fn set_clock(to: Str) { move_clock((in_march(to) - Clock.now()).round_up(1ms)) }

// Commands

// Whatever a test is about, any length of time that it prints has to be in hours and minutes.
pub fn run(command: Str) -> CommandResult {
  result = run_command("ward {in_full(command)}")
  _ = read_lengths("{result.stdout}\n{result.stderr}")
  CommandResult { ..result, stdout: in_short(result.stdout), stderr: in_short(result.stderr) }
}

pub fn refusal(exit_code: Int, message: Str) -> CommandResult {
  CommandResult { exit_code, stderr: "offerclock: {message}\n" }
}

// Runs a command that has to succeed, and returns what it printed.
pub fn output(command: Str) -> Text {
  result = run(command)
  expect result.stderr == "" and result.exit_code == 0
  result.stdout.trim_end()
}

pub fn has_line(command: Str, ending: Str) -> Bool {
  output(command).lines().any(line => line.ends_with(ending))
}

// Returns what a command prints after its first line, and lets its messages go out.
pub fn details(command: Str) -> Text {
  printed = output(command)
  wait(5s)
  printed.lines()[1..].join("\n")
}

// Lets each command's messages go out before the next.
pub fn run_each(commands: [Str]) {
  for command in commands { _ = tried_by(command) }
}

pub fn load(ward: WardFile) -> Text {
  write_file("ward.json", json.encode(ward))
  output("load ward.json")
}

// The send command

pub fn let_sends_work() { Exec.register("sms", Script { steps: [:sleep(1s)] }) }
pub fn fail_every_send() { Exec.register("sms", Script { code: 1 }) }
pub fn fail_next_send() { Exec.register_once("sms", Script { code: 1 }) }

// What each run of the send command had in one of its variables.
pub fn sent(variable: Str) -> List<Text> {
  Exec.start_settings.map(start => {
    setting = start.settings.first_where(it => it.name == variable) else panic("it's always set")
    in_short(Str(setting.value))
  })
}

pub fn recipients() -> Text { sent("OFFERCLOCK_NAME").join(" ") }

pub fn last_text_to(name: Str) -> Text {
  at = sent("OFFERCLOCK_NAME").find_last_where(it => it == name) else panic("they were sent one")
  sent("OFFERCLOCK_TEXT")[at]
}

// Returns the messages whose sends begin because of an action, as in "offer 1 ann".
pub fn tried_after(action: fn()) -> Text {
  first = Exec.start_settings.size
  action()
  wait(5s)

  var tried = List<Text>()
  for at in first..Exec.start_settings.size {
    tried.push(["KIND", "OPENING", "NAME"].map(it => sent("OFFERCLOCK_{it}")[at]).join(" "))
  }

  tried.join(", ")
}

pub fn tried_by(command: Str) -> Text { tried_after(() => _ = output(command)) }
pub fn tried_in(time: Duration) -> Text { tried_after(() => wait(time)) }
