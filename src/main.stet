// The command line. `serve` is the daemon, and every other command is a request to it.
import cli
import io
import sockets
import system
import ./client
import ./daemon
import ./protocol { Load, Post, Request }

// Offers unfilled ward shifts to staff, in timed rounds.
data Options {
  folder: cli.File,  // where the daemon keeps its socket and its data
  command: Action,
}

Options is cli.Cli { folder as "FOLDER", command as "COMMAND" }

type Action =
  | serve  // run the daemon
  | load(ward_file: cli.File)  // replace the staff, the rota and the rules
  | post(role: Text, start: Text, end: Text, PostOptions)  // find cover for a shift

data PostOptions {
  note: Text?,    // a line to add to each offer
  another: Bool,  // post it although there's an opening for the same shift
}

fn report(exit_code: u8, message: Str) -> u8 {
  io.report(exit_code, "offerclock: {system.unquoted_line(message)}")
}

fn serve(folder: Path) -> u8 {
  (exit_code, _) = sockets.until_signal([:int, :term, :hup], 15s, () => {
    daemon.run(folder) catch e { return report(3, "{e}") }
    0
  })

  exit_code
}

fn ask_daemon(folder: Path, request: Request) -> u8 {
  reply = client.call(protocol.socket_path(folder), request)
  if reply.result.exit_code != 0 { return report(reply.result.exit_code, reply.text) }
  Console.print(reply.text)
  0
}

fn main() -> u8 {
  options = cli.read<Options>("offerclock") catch e { return cli.report(e) }
  request: Request = match options.command {
    :serve => return serve(options.folder.path())
    :load(file) =>
      :load(Load { ward_file: io.read_text(file.path()) catch e { return report(2, "{e}") } })
    :post(role, start, end, more) =>
      :post(Post { role, start, end, note: more.note, another: more.another })
  }

  ask_daemon(options.folder.path(), request)
}
