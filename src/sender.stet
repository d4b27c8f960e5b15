// Runs the operator's send command, once for each message.
import children { Children }
import cli
import exec { any_env }
import printf
import tasks
import ./letters { Letter }
import ./outbox { Message, SendOutcome }
import ./spans { Span }

pub data Options { program: cli.Setting, timeout: Duration }

const max_running = 16
const kept_error_bytes = 200

type Attempt { message: Message, shift: Span, errors: List<u8> = [] }

// Each person has one command at most, so their name is its key.
pub type Sender {
  options: Options,
  commands: Children<Text>,
  running: Map<Text, Attempt> = Map(),
  pub readonly ended: List<(Message, SendOutcome)> = [],  // These are kept until they're saved.
}

pub fn Sender.new(options: Options) -> Sender {
  Sender { options, commands: Children<Text>.new(max_queued_bytes: 0) }
}

pub fn Sender.busy(self) -> List<Text> { @running.keys() }
pub fn Sender.room(self) -> Size { max_running - @running.size }
pub fn Sender.forget_ended(edit self) { @ended.clear() }
pub fn Sender.stop(edit self) { @commands.stop_all() }

pub fn Sender.start(edit self, message: Message, letter: Letter) {
  // The message goes in variables, where other users can't see it and no shell reads it as code.
  settings = exec.Start {
    error: :pipe,
    // A timeout kills all that the command started, but a mailer may leave its delivery running.
    group: :tree_until_exit,
    // A server's child would otherwise lose sudo, and the variables that hold a gateway's key.
    overrides: exec.any_environment(),
    privileges: exec.any_privileges(),
    settings: [
      any_env("OFFERCLOCK_ID", "{message.id}"),
      any_env("OFFERCLOCK_KIND", message.kind.name),
      any_env("OFFERCLOCK_OPENING", "{message.opening}"),
      any_env("OFFERCLOCK_NAME", message.name),
      any_env("OFFERCLOCK_TO", letter.contact),
      any_env("OFFERCLOCK_TEXT", letter.text),
    ],
  }

  started = exec.start("{@options.program.setting()}", settings)
  stop = exec.StopOptions { grace: 1s, read_after: 100ms }
  if not @commands.add(message.name, started, @options.timeout, stop) {
    panic("a person is sent one message at a time")
  }

  @running[message.name] = Attempt { message, shift: letter.shift }
}

// Waits until a command has ended. Nothing is lost if it's canceled.
pub fn Sender.wait(edit self) {
  count = @ended.size
  loop {
    @commands.wait()
    while @commands.next() is some(event) {
      match event {
        :error(name, bytes) => {
          edit errors = @running[name].errors
          errors = copy (errors + bytes).last_items(kept_error_bytes)
        }
        :exited(name, result) => @finish(name, result.status)
        :output(_, _) | :writable(_) => {}
      }
    }

    // This comes last so that a busy socket, which cancels every wait, can't hold up the commands.
    if @ended.size > count or tasks.is_canceled() { return }
  }
}

fn Sender.finish(edit self, name: Str, status: exec.ExitStatus) {
  attempt = @running.swap_remove(name) else panic("only a running command ends")
  outcome = outcome_of(status, attempt)
  if outcome is :failed(reason) {
    Log.line("opening {attempt.message.opening}: can't send to {name}: {reason}")
  }

  @ended.push((attempt.message, outcome))
}

fn outcome_of(status: exec.ExitStatus, attempt: Attempt) -> SendOutcome {
  claim (result is :sent(_)) == (status is :exited(0))

  problem: Text = match status {
    :exited(0) => return :sent(attempt.shift)
    :exited(code) => "the command exited with {code}"
    :killed(signal) => "the command was killed by signal {signal}"
    :timed_out => "the command took too long"
    :needs_terminal | :too_large | :canceled => "the command was stopped"
    :not_runnable => "the command can't be run"
    :failed(cause) => "the command didn't start: {cause}"
  }

  said = attempt.errors.utf8_lossy()
  last_line = said.trim().lines().last() else return :failed(problem)
  :failed("{problem}: {printf.replace_control_chars(last_line)}")
}
