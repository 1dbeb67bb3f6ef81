// The command line. `booklets serve` is the daemon, and each other command sends it one request.
import cli
import error
import exec
import io
import settings
import system
import zone
import ./booklet { Copies }
import ./client
import ./daemon
import ./labels { Name, TypedPaper }
import ./planning { Allowance, SheetTime, Timing }
import ./printer
import ./protocol { Approval, Correction, PageFile, Renaming, Request, Spoilage, Submission }
import ./requests
import ./spool

// Nothing counts as confirmed unless the printer command has just confirmed it.
claim before spool.Spool.settle(_, outcome, _) {
  outcome is not :confirmed or last printer.Printer.take_outcome returned some(:confirmed)
}

// There's one way to the printer, and only staff's requests load paper, clear a jam or approve.
claim never uses exec.Exec.spawn except [printer.Printer.start]
claim never uses printer.Printer.start except [daemon.Daemon.feed]
claim never uses spool.Spool.load except [requests.apply]
claim never uses spool.Spool.approve except [requests.apply]
claim never uses spool.Spool.resume except [requests.apply]
claim never uses spool.Spool.mark_discarded except [requests.apply]

// The status and the printing go by the same plan.
claim never uses planning.Plan.new except [daemon.Daemon.plan]

// Prints funeral booklets in time for their services.
data Options {
  socket: cli.File?,  // the daemon's socket, if it isn't in BOOKLETS_SOCKET
  command: Action,
}

Options is cli.Cli { socket as "--socket PATH", command as "COMMAND" }

type Action =
  | serve(Serve)  // run the daemon
  | status  // show the printer, the booklets and what to do next
  | submit(name: Name, pages: List<cli.File>, Submit)  // add a booklet, with a file for each page
  // change a booklet, and reprint only what differs
  | correct(name: Name, pages: List<cli.File>, Correct)
  // say that the family has approved that proof, and print the run
  | approve(name: Name, number: Int)
  // change a booklet's name, and reprint nothing
  | rename(name: Name, new_name: Name)
  | show(name: Name)         // show the status, and each sheet of one booklet
  | cancel(name: Name)       // drop a booklet, and list its sheets to throw away
  | collect(name: Name)      // take a complete booklet off the list
  | load(paper: TypedPaper)  // say which paper is in the printer now
  | pause                    // print nothing after the current sheet
  | resume                   // go on after a pause or a jam
  // say that you've thrown away damaged sheets, to have them reprinted
  | spoiled(name: Name, Spoiled)
  | discarded(numbers: Numbers)  // say that you've thrown away what the status lists

type Numbers = List<Int> where it.size > 0

data Serve {
  spool: cli.File,                // where the daemon keeps its state
  printer: cli.Setting,           // the program that prints one sheet
  timeout: SheetTime = 2m,        // how long that program may take
  sheet_time: SheetTime = 10s,    // how long one sheet takes to print
  change_time: Allowance = 3m,    // how long staff take to change the paper
  folding_time: Allowance = 30m,  // how long before its service a booklet has to be printed
  margin: Allowance = 10m,        // how much spare time saving a paper change has to leave
}

Serve is cli.Cli {
  spool as "--spool FOLDER", printer as "--printer PROGRAM", margin as "--margin TIME"
}

data Submit {
  service: Text,  // when the service begins, such as "2027-03-01 14:00"
  copies: Copies,
  cover: TypedPaper,   // the cover's paper
  inside: TypedPaper,  // the other sheets' paper
  draft: Bool,         // print just a proof, until it's approved
}

Submit is cli.Cli {
  service as "--service TIME", cover as "--cover PAPER", inside as "--inside PAPER"
}

data Correct {
  page: List<(Int, cli.File)>,  // replace one page
  service: Text?,
  copies: Copies?,
  cover: TypedPaper?,
  inside: TypedPaper?,
  draft: Bool,  // print just a proof, until it's approved
}

Correct is cli.Cli {
  page as "--page NUMBER FILE"
  service as "--service TIME"
  cover as "--cover PAPER"
  inside as "--inside PAPER"
}

data Spoiled {
  page: Int,          // any page on the sheet
  count: Copies = 1,  // how many copies of that sheet
}

fn read_options() -> Options {
  options = cli.read<Options>("booklets")
  if options.command is :spoiled(_, _) and (is_repeated("--page") or is_repeated("--count")) {
    fail cli.invalid(
      "booklets",
      "give one sheet at a time, with one --page and at most one --count",
    )
  }

  options
}

// `cli.read` keeps just the last value of an option that's repeated. It could collect them in a
// list, but the help would then invite staff to repeat it.
fn is_repeated(option: Str) -> Bool {
  arguments = Env.args()
  before_operands = arguments.split_where(argument => argument == "--")[0]
  before_operands.count(argument => argument.cut('=').0 == option) > 1
}

// Where the clocks change, a local time may stand for two moments, and the earlier is the safer.
fn read_time(text: Str) -> Moment {
  parsed = if text.contains(":") { zone.parse_iso8601(text) } else { none }
  written =
    parsed else fail error.other("--service needs a date and a time, as in 2027-03-01 14:00")
  local = zone.local(system.time_zone())
  service = match written.moment_in(local) {
    :unique(moment) | :ambiguous(moment, _) | :skipped(moment, _) => moment
  }

  // The end of a span, as in 14:00-15:00, looks just like an offset from UTC. If it's this zone's
  // own offset, the service begins at the same moment either way.
  may_be_span = text.cut(' ').1 is some(time) and time.contains("-")
  if may_be_span and local.to_local(service) != written.local_time() {
    fail error.other(
      "--service needs just the time when the service begins, or for another zone's time a T, as in 2027-03-01T14:00-05:00"
    )
  }

  service
}

fn read_pages(files: [cli.File]) -> List<PageFile> {
  var pages = List<PageFile>(), room = protocol.max_page_bytes
  for file in files {
    contents = io.read(file.path(), room) catch io.Error { reason: :too_large, .. } {
      fail error.other("the pages add up to more than {protocol.max_page_bytes >> 20} MiB")
    }

    room -= contents.size
    pages.push(contents)
  }

  pages
}

fn read_submission(name: Name, files: [cli.File], submit: Submit) -> Submission {
  claim if succeeds {
    result.name == name
      and result.copies == submit.copies
      and result.cover_paper == submit.cover
      and result.inside_paper == submit.inside
      and (result.draft == true) == submit.draft
  }

  Submission {
    name,
    service: read_time(submit.service),
    copies: submit.copies,
    cover_paper: submit.cover,
    inside_paper: submit.inside,
    pages: read_pages(files),
    draft: if submit.draft { true } else { none },
  }
}

fn read_correction(name: Name, files: [cli.File], correct: Correct) -> Correction {
  claim if succeeds {
    result.name == name
      and (result.service is none) == (correct.service is none)
      and result.copies == correct.copies
      and result.cover_paper == correct.cover
      and result.inside_paper == correct.inside
      and (result.draft == true) == correct.draft
  }

  // They're read together, since they share one limit.
  var pages = read_pages(files + correct.page.map(((_, file)) => file))
  single_pages = pages.split_off(files.size)
  Correction {
    name,
    service: if correct.service is some(text) { read_time(text) } else { none },
    copies: correct.copies,
    cover_paper: correct.cover,
    inside_paper: correct.inside,
    pages,
    single_pages: List.filled_by(single_pages.size, at => (correct.page[at].0, single_pages[at])),
    draft: if correct.draft { true } else { none },
  }
}

fn serve(socket: Path, options: Serve) -> u8 {
  printing = printer.Options { program: options.printer, timeout: options.timeout }
  timing = Timing {
    sheet: options.sheet_time,
    paper_change: options.change_time,
    folding: options.folding_time,
    margin: options.margin,
  }

  daemon.run(socket, options.spool.path(), printing, timing)
  0
}

// Sends the daemon a request, prints its reply, and returns the exit code.
fn ask(socket: Path, request: Request) -> u8 {
  match client.ask(socket, request) {
    :done(text) => io.write_stdout(text)
    :refused(reason) => return io.report(1, "booklets: {system.unquoted_line(reason)}")
  }

  0
}

fn run(socket: Path, action: Action) -> u8 {
  // The daemon is asked for what staff typed.
  claim before client.ask(_, request) {
    match action {
      :submit(name, _, submit) => request is :submit(sent)
        and sent.name == name
        and sent.copies == submit.copies
        and sent.cover_paper == submit.cover
        and sent.inside_paper == submit.inside
        and (sent.draft == true) == submit.draft
      :correct(name, _, correct) => request is :correct(sent)
        and sent.name == name
        and sent.copies == correct.copies
        and sent.cover_paper == correct.cover
        and sent.inside_paper == correct.inside
        and (sent.draft == true) == correct.draft
      :spoiled(name, spoiled) => request is :spoiled(sent)
        and sent.name == name
        and sent.page == spoiled.page
        and sent.count == spoiled.count
      :approve(name, number) =>
        request is :approve(sent) and sent.name == name and sent.number == number
      :rename(name, new_name) =>
        request is :rename(sent) and sent.name == name and sent.new_name == new_name
      :discarded(numbers) => request is :discarded(sent) and sent == numbers
      :load(paper) => request == :load(paper)
      :cancel(name) => request == :cancel(name)
      :collect(name) => request == :collect(name)
      :show(name) => request == :show(name)
      :pause => request is :pause
      :resume => request is :resume
      :status => request is :status
      :serve(_) => false
    }
  }

  match action {
    :serve(options) => serve(socket, options)
    :status => ask(socket, :status)
    :show(name) => ask(socket, :show(name))
    :submit(name, files, submit) => ask(socket, :submit(read_submission(name, files, submit)))
    :correct(name, files, correct) => ask(socket, :correct(read_correction(name, files, correct)))
    :approve(name, number) => ask(socket, :approve(Approval { name, number }))
    :rename(name, new_name) => ask(socket, :rename(Renaming { name, new_name }))
    :cancel(name) => ask(socket, :cancel(name))
    :collect(name) => ask(socket, :collect(name))
    :load(paper) => ask(socket, :load(paper))
    :pause => ask(socket, :pause)
    :resume => ask(socket, :resume)
    :spoiled(name, spoiled) =>
      ask(socket, :spoiled(Spoilage { name, page: spoiled.page, count: spoiled.count }))
    :discarded(numbers) => ask(socket, :discarded(numbers))
  }
}

fn main() -> u8 {
  options = read_options() catch e { return cli.report(e) }
  socket = options.socket?.path()
    else settings.path("BOOKLETS_SOCKET")
    else return cli.report(cli.invalid("booklets", "--socket or BOOKLETS_SOCKET is needed"))

  run(socket, options.command) catch e { io.report(3, "booklets: {e}") }
}
