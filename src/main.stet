// The command line. `booklets serve` is the daemon, and each other command sends it one request.
import cli
import io
import settings
import system
import ./client
import ./daemon
import ./labels { Paper }
import ./protocol { Request }

// Prints funeral booklets in time for their services.
data Options {
  socket: cli.File?,  // the daemon's socket, if it isn't in BOOKLETS_SOCKET
  command: Action,
}

Options is cli.Cli { socket as "--socket PATH", command as "COMMAND" }

type Action =
  | serve(Serve)        // run the daemon
  | status              // show the printer, the booklets and what to do next
  | load(paper: Paper)  // say which paper is in the printer now

data Serve {
  spool: cli.File,  // where the daemon keeps its state
}

Serve is cli.Cli { spool as "--spool FOLDER" }

fn run(socket: Path, action: Action) -> u8 {
  request: Request = match action {
    :serve(serve) => {
      daemon.run(socket, serve.spool.path())
      return 0
    }
    :status => :status
    :load(paper) => :load(paper)
  }

  match client.ask(socket, request) {
    :done(text) => io.write_stdout(text)
    :refused(reason) => return io.report(1, "booklets: {system.unquoted_line(reason)}")
  }

  0
}

fn main() -> u8 {
  options = cli.read<Options>("booklets") catch e { return cli.report(e) }
  socket = options.socket?.path()
    else settings.path("BOOKLETS_SOCKET")
    else return cli.report(cli.invalid("booklets", "--socket or BOOKLETS_SOCKET is needed"))

  run(socket, options.command) catch e { io.report(3, "booklets: {e}") }
}
