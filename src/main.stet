// The command line. `serve` is the daemon, and every other command is a request to it.
import cli
import io
import sockets
import system
import ./client
import ./daemon
import ./protocol { About, Back, From, Load, Move, Post, Request, Sick }
import ./sender

// Offers unfilled ward shifts to staff, in timed rounds.
data Options {
  folder: cli.File,  // where the daemon keeps its socket and its data
  command: Action,
}

Options is cli.Cli { folder as "FOLDER", command as "COMMAND" }

type Action =
  | serve(ServeOptions)  // run the daemon
  | load(ward_file: cli.File)  // replace the staff, the rota and the rules
  | post(role: Text, start: Text, end: Text, PostOptions)  // find cover for a shift
  | move(opening: Int, start: Text, end: Text)  // give a filled opening new times
  | cancel(opening: Int)  // withdraw an opening, even one that's filled
  | sick(name: Text, start: Text, end: Text)  // record an absence, and find cover for its shifts
  | back(name: Text)  // end someone's absences, and give back the rota shifts that they can have
  | accept(opening: Int, name: Text)  // pass on someone's yes
  | decline(opening: Int, name: Text)  // pass on someone's no
  | list  // say how each opening stands
  | show(opening: Int)  // say who was asked, skipped or chosen, and why
  | rotation  // list the staff, beginning with whoever is asked next

data ServeOptions {
  send: cli.Setting,            // the program that sends a message, and exits with 0 if it did
  send_timeout: Timeout = 30s,  // how long it gets for each one
}

ServeOptions is cli.Cli {
  send as "--send PROGRAM", send_timeout as "--send-timeout DURATION"
}

type Timeout = Duration where it > 0s, "has to be more than zero"

data PostOptions {
  note: Text?,    // a line to add to each offer
  another: Bool,  // post it although there's an opening for the same shift
}

fn report(exit_code: u8, message: Str) -> u8 {
  io.report(exit_code, "offerclock: {system.unquoted_line(message)}")
}

fn serve(folder: Path, options: ServeOptions) -> u8 {
  send = sender.Options { program: options.send, timeout: options.send_timeout }
  (exit_code, _) = sockets.until_signal([:int, :term, :hup], daemon.shutdown_wait * 3, () => {
    daemon.run(folder, send) catch e { return report(3, "{e}") }
    0
  })

  exit_code
}

fn ask_daemon(folder: Path, request: Request) -> u8 {
  reply = client.call(protocol.socket_path(folder), request)
  if reply.result.exit_code != 0 { return report(reply.result.exit_code, reply.text) }
  Console.print(reply.text)
  0
}

fn main() -> u8 {
  options = cli.read<Options>("offerclock") catch e { return cli.report(e) }
  request: Request = match options.command {
    :serve(more) => return serve(options.folder.path(), more)
    :load(file) =>
      :load(Load { ward_file: io.read_text(file.path()) catch e { return report(2, "{e}") } })
    :post(role, start, end, more) =>
      :post(Post { role, start, end, note: more.note, another: more.another })
    :move(opening, start, end) => :move(Move { opening, start, end })
    :cancel(opening) => :cancel(About { opening })
    :sick(name, start, end) => :sick(Sick { name, start, end })
    :back(name) => :back(Back { name })
    :accept(opening, name) => :accept(From { opening, name })
    :decline(opening, name) => :decline(From { opening, name })
    :list => :list
    :show(opening) => :show(About { opening })
    :rotation => :rotation
  }

  ask_daemon(options.folder.path(), request)
}
