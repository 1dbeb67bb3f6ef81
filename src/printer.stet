// Runs the operator's printer command, once for each sheet.
import children
import cli
import exec { any_argument, any_env }
import printf
import ./spool { Outcome, PlacedSheet }

pub data Options { program: cli.Setting, timeout: Duration }

// Only the end of what the command writes is needed, however much it writes.
const kept_bytes = 1000

// How long the command has after SIGTERM, to cancel any job that it has queued elsewhere.
const grace = 3s

pub type Printer {
  options: Options,
  // There's at most one command at a time, so its key means nothing.
  commands: children.Children<Int> = children.Children<Int>.new(0),
  output: List<u8> = [],
  errors: List<u8> = [],
}

pub fn Printer.new(options: Options) -> Printer { Printer { options } }

// `files` are the sheet's four pages, in the order of `layout.page_numbers`.
pub fn Printer.start(edit self, placed: PlacedSheet, files: [Path]) {
  require files.size == 4

  // Nothing that an earlier command wrote can speak for this sheet.
  claim @output == "\n".bytes and @errors.is_empty()

  @output = copy "\n".bytes  // So the first line follows a newline, as the others do.
  @errors.clear()
  options = exec.Start {
    output: :pipe,
    error: :pipe,
    // Once the command or the daemon has ended, all that's left gets SIGTERM, and is then killed.
    group: :tree(0s),
    ends_group: :after(grace),
    parent_death_signal: :term,
    settings: [
      any_env("BOOKLET_NAME", placed.name),
      any_env("BOOKLET_SHEET", "{placed.position + 1}"),
      any_env("BOOKLET_PAPER", placed.sheet.paper),
    ],
  }

  program = @options.program.setting()
  started = exec.start(
    "{program} {any_argument(files[0])} {any_argument(files[1])} {any_argument(files[2])} {any_argument(files[3])}",
    options,
  )
  if not @commands.add(0, started, @options.timeout, exec.StopOptions { grace }) {
    panic("the spool only feeds one sheet at a time")
  }
}

// Waits until the command does something. Nothing is lost if it's canceled.
pub fn Printer.wait(edit self) { @commands.wait() }

// Ends any command that's running. Just dropping the Printer would kill it without its `grace`.
pub fn Printer.stop(edit self) { @commands.stop_all() }

// Returns what came of the sheet, if `wait` has found that the command ended.
pub fn Printer.take_outcome(edit self) -> Outcome? {
  claim if result is some(:confirmed) {
    last children.Children<Int>.next returned some(:exited(_, ended))
      and ended.status is :exited(0)
      and says_printed(@output)
  }

  while @commands.next() is some(event) {
    match event {
      :output(_, bytes) => keep_end(edit @output, bytes)
      :error(_, bytes) => keep_end(edit @errors, bytes)
      :exited(_, ended) => return outcome_of(ended.status, @output, @errors)
      :writable(_) => {}
    }
  }

  none
}

fn keep_end(edit kept: List<u8>, more: [u8]) {
  claim (old kept + more).ends_with(kept)
  claim kept.size == min((old kept).size + more.size, kept_bytes)

  kept.extend(more)
  if kept.size > kept_bytes { kept.remove_range(0, kept.size - kept_bytes) }
}

spec fn says_printed(output: [u8]) -> Bool {
  output.ends_with("\nprinted\n") or output.ends_with("\nprinted")
}

fn outcome_of(status: exec.ExitStatus, output: [u8], errors: [u8]) -> Outcome {
  claim (result is :confirmed) == (status is :exited(0) and says_printed(output))

  // A command that may have run may have left a sheet.
  claim if result is :not_sent(_) {
    status is :not_runnable | :failed(_) and status is not :failed(:busy | :canceled | :other)
  }

  ending: Text = match status {
    :exited(0) if output.ends_with("\nprinted\n") or output.ends_with("\nprinted") =>
      return :confirmed
    :exited(0) => "didn't say \"printed\""
    :exited(code) => "exited with {code}"
    :killed(signal) => "was killed by signal {signal}"
    :timed_out => "took too long"
    :needs_terminal | :too_large | :canceled => "was stopped"
    // After these, it may have run anyway.
    :failed(:busy | :canceled | :other) => "didn't start properly"
    :failed(cause) => return :not_sent("the printer command can't be started: {cause}")
    :not_runnable => return :not_sent("the printer command isn't a program")
  }

  (before, last_line) = errors.trim().cut_last('\n')
  complaint = printf.replace_control_chars((last_line else before).utf8_lossy())
  :unconfirmed(
    "the printer command {ending}" + if complaint.is_empty() { "" } else { ": {complaint}" }
  )
}

test "a sheet is only confirmed by a last line of its own, and an exit code of 0" {
  expect outcome_of(:exited(0), each("\nprinted", "\nwarming up\nprinted\n"), "") is :confirmed
  expect outcome_of(:exited(0), each("\n", "\nnot printed\n", "\nprinted\njam\n"), "")
    is :unconfirmed(_)
  expect outcome_of(each(:exited(1), :killed(9), :timed_out), "\nprinted\n", "") is :unconfirmed(_)
}

test "staff are shown the command's last complaint" {
  expect outcome_of(:exited(2), "\n", "warming up\njam in tray 2\n")
    == :unconfirmed("the printer command exited with 2: jam in tray 2")
}

test "a complaint can be long, but can't send codes to staff's terminal" {
  var errors = List<u8>()
  keep_end(edit errors, "warming up\n".repeat(500) + "\u{1b}[2J" + "jam ".repeat(50))
  expect outcome_of(:exited(1), "\n", errors) is :unconfirmed(problem)
    and problem.count("jam") == 50
    and not problem.contains("\u{1b}")
}
