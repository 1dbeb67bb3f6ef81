// The event loop, which owns the spool and does one thing at a time.
//
// A change is saved before anyone hears of it. If a save fails, nobody knows which state is on the
// disk, so the daemon stops, and its next run goes on from whichever that is.
import sockets
import system
import tasks
import zone
import ./callers { Callers }
import ./planning { Plan, Timing }
import ./protocol { Reply, Request }
import ./report
import ./requests
import ./spool { Spool }
import ./storage { Storage }

type Daemon { state: Spool, disk: Storage, clients: Callers, local: zone.Zone, timing: Timing }

// Serves until there's a signal to stop.
pub fn run(socket: Path, folder: Path, timing: Timing) {
  sockets.receive_signals([:term, :int, :hup], signals => {
    disk = Storage.open(folder)
    var daemon = Daemon {
      state: disk.load(),
      disk,
      clients: Callers.listen(socket),
      local: zone.local(system.time_zone()),
      timing,
    }

    Log.line("listening on {socket.display()}")
    daemon.serve(signals)
  })
}

fn Daemon.serve(edit self, signals: sockets.SignalQueue) {
  while not tasks.is_canceled() {
    (_, signal) = tasks.race(() => @clients.wait(), () => signals.next())
    if signal is not none { return }
    while @clients.next() is some((caller, request)) {
      reply = @answer(request)
      @clients.reply(caller, reply)
    }
  }
}

fn Daemon.answer(edit self, request: Request) -> Reply {
  if request is not :status {
    var changed = copy @state
    requests.apply(edit changed, request, Clock.now()) catch e {
      return :refused(report.refusal(e))
    }

    // The pages are saved first, so that the state never names one that isn't there.
    request.each_page_file(contents => @disk.save_page(contents)) catch e {
      return :refused("the pages can't be saved: {e}")
    }

    @disk.save(changed)
    @state = changed
  }

  :done(report.status(@state, Plan.new(@state, @timing, Clock.now()), @local))
}
