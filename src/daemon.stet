// The event loop, which owns the spool and does one thing at a time.
import sockets
import tasks
import ./callers { Callers }
import ./protocol { Reply, Request }
import ./report
import ./requests
import ./spool { Spool }

type Daemon { state: Spool, clients: Callers }

// Serves until there's a signal to stop.
pub fn run(socket: Path) {
  sockets.receive_signals([:term, :int, :hup], signals => {
    var daemon = Daemon { state: Spool.new(), clients: Callers.listen(socket) }
    Log.line("listening on {socket.display()}")
    daemon.serve(signals)
  })
}

fn Daemon.serve(edit self, signals: sockets.SignalQueue) {
  while not tasks.is_canceled() {
    (_, signal) = tasks.race(() => @clients.wait(), () => signals.next())
    if signal is not none { return }
    while @clients.next() is some((caller, request)) {
      reply = @answer(request)
      @clients.reply(caller, reply)
    }
  }
}

fn Daemon.answer(edit self, request: Request) -> Reply {
  requests.apply(edit @state, request)
  :done(report.status(@state))
}
