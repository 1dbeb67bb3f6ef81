// The event loop, which owns the spool and does one thing at a time.
//
// A change is saved before anyone hears of it. If a save fails, nobody knows which state is on the
// disk, so the daemon stops, and its next run goes on from whichever that is.
import sockets
import system
import tasks
import zone
import ./callers { Callers }
import ./labels
import ./layout
import ./planning { Plan, Timing }
import ./printer { Printer }
import ./protocol { Reply, Request }
import ./report
import ./requests
import ./spool { BadPage, Outcome, PlacedSheet, Spool }
import ./storage { Storage }

type Daemon {
  state: Spool,
  disk: Storage,
  clients: Callers,
  press: Printer,
  local: zone.Zone,
  timing: Timing,
  is_stopping: Bool = false,
  // What the log last said that the printer is doing.
  logged_activity: Text = "",
}

// Serves until there's a signal to stop, and the current sheet has ended. A second signal doesn't
// wait for that.
pub fn run(socket: Path, folder: Path, printing: printer.Options, timing: Timing) {
  sockets.receive_signals([:term, :int, :hup], signals => {
    disk = Storage.open(folder)
    var daemon = Daemon {
      state: disk.load(),
      disk,
      clients: Callers.listen(socket),
      press: Printer.new(printing),
      local: zone.local(system.time_zone()),
      timing,
    }

    // This comes before any save, since the last run may have filled the disk with them.
    daemon.remove_unused_pages()

    // If staff changed the paper while there was no daemon, they had nobody to tell.
    daemon.state.ask_for_paper()
    if daemon.state.feeding is not none {
      daemon.settle(:unconfirmed("the daemon ended during a sheet"))
    }

    Log.line("listening on {socket.display()}")
    daemon.serve(signals) catch e {
      daemon.press.stop()
      fail e
    }

    daemon.press.stop()
  })
}

fn Daemon.serve(edit self, signals: sockets.SignalQueue) {
  @advance()
  while not tasks.is_canceled() and not (@is_stopping and @state.feeding is none) {
    (_, signal) = tasks.race(
      () => tasks.cancel_when_with(
        edit @press,
        () => @clients.wait(),
        (edit press) => press.wait(),
      ),
      () => signals.next(),
    )
    if signal is not none {
      if @is_stopping { break }
      @is_stopping = true
    }

    if @press.take_outcome() is some(outcome) {
      @settle(outcome)
      @advance()
    }

    while @clients.next() is some((caller, request)) {
      reply = @answer(request)
      @clients.reply(caller, reply)
    }
  }

  tasks.limit_waits(0s, () => @clients.wait())  // This sends the last round's replies.
}

fn Daemon.plan(self) -> Plan {
  claim before Plan.new(state, timing, now) {
    identical(state, @state)
      and timing == @timing
      and last Clock.now returned read_now
      and read_now == now
  }

  Plan.new(@state, @timing, Clock.now())
}

fn Daemon.settle(edit self, outcome: Outcome) {
  claim if succeeds {
    last Storage.save(_, saved) returned _ and identical(saved, @state)
  }

  @state.settle(outcome, Clock.now())
  @disk.save(@state)
  @remove_unused_pages()
}

// If the printer is free, starts the next sheet or asks for its paper.
fn Daemon.advance(edit self) {
  claim before Daemon.feed(_, name, position) {
    last Plan.next returned next and next == :print(name, position)
  }

  if @state.can_feed() and not @is_stopping {
    match @plan().next() {
      :print(name, position) => @feed(name, position)
      :load(_, _) => {
        @state.ask_for_paper()
        @disk.save(@state)
      }
      :idle => {}
    }
  }

  activity = report.activity(@state, @plan())
  if activity != @logged_activity { Log.line("{system.unquoted_line(activity)}") }
  @logged_activity = activity
}

fn Daemon.feed(edit self, name: labels.Name, position: Size) {
  // The printer gets the sheet that the spool noted, and only once that note is saved.
  claim before Printer.start(_, sent, _) { last Spool.feed returned noted and sent == noted }
  claim before Printer.start(_, sent, _) {
    any Storage.save(_, saved) returned _ { saved.feeding == sent }
  }

  // Each of its four pages has just been found intact.
  claim before Printer.start(_, sent, _) {
    every at in 0..4 {
      Storage.is_page_intact(page: sent.sheet.pages[at]) returned true
    }
  }

  // allow(slow-guard): it checks the plan's choice once for each sheet, which takes seconds to print.
  placed = @state.feed(name, position)
  if @find_bad_page(placed) is some(page) { return @settle(:bad_page(page)) }

  // This is saved first, so that after a crash the next run knows that a sheet may have come out.
  @disk.save(@state)
  @press.start(placed, placed.sheet.pages.map(page => @disk.page_file(page)))
}

fn Daemon.find_bad_page(self, placed: PlacedSheet) -> BadPage? {
  name = placed.name
  for at, number in layout.page_numbers(placed.page_count, placed.position) {
    is_intact = @disk.is_page_intact(placed.sheet.pages[at]) catch e {
      return BadPage { name, number, problem: "can't be read: {e}" }
    }

    if not is_intact {
      return BadPage { name, number, problem: "is damaged, so send it again with `correct`" }
    }
  }

  none
}

// A family's pages aren't kept longer than they're needed. If this fails, the next call tries
// again.
fn Daemon.remove_unused_pages(self) {
  @disk.remove_pages_except(@state.pages_in_use()) catch e { Log.line("can't remove a page: {e}") }
}

fn Daemon.answer(edit self, request: Request) -> Reply {
  // The daemon only says yes to a change once the state that has it is saved.
  claim if succeeds and result is :done(_) and request is not :status | :show(_) {
    any requests.apply(changed, applied, _) returned _ {
      applied == request and any Storage.save(_, saved) returned _ { identical(saved, changed) }
    }
  }

  // It goes on from the state that it saved, so its next save can't undo the change.
  claim if succeeds and result is :done(_) and request is not :status | :show(_) {
    last Storage.save(_, saved) returned _ and identical(saved, @state)
  }

  claim if succeeds and result is :done(_) {
    Storage.save_page never failed and Storage.save never failed
  }

  claim if succeeds and result is :refused(_) {
    identical(@state, old @state) and Storage.save never called
  }

  // Whichever state a crash leaves, its pages are there.
  claim before Storage.save_page(_, _) { Storage.save never called }
  claim before Storage.remove_pages_except(_, in_use) {
    (last Storage.save(_, saved) returned _ and in_use == saved.pages_in_use())
      or (Storage.save never called and in_use == (old @state).pages_in_use())
  }

  // A refused request's pages aren't left to fill the disk.
  claim if succeeds and result is :refused(_) {
    Storage.save_page never called or Storage.remove_pages_except called
  }

  var changed = copy @state
  requests.apply(edit changed, request, Clock.now()) catch e { return :refused(report.refusal(e)) }
  if request is not :status | :show(_) {
    // The pages are saved first, so that the state never names one that isn't there.
    request.each_page_file(contents => @disk.save_page(contents)) catch e {
      @remove_unused_pages()
      return :refused("the pages can't be saved: {e}")
    }

    @disk.save(changed)
    @state = changed
    @remove_unused_pages()
    @advance()
  }

  :done(report.status(@state, @plan(), request.subject(), @local))
}
