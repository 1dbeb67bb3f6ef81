// What the tests in this folder share. They run the real daemon and the real client on a simulated
// machine, and each file is about one thing that staff do.
import exec { Script }
import server/scenarios { HostProcess, becomes_true, run_command, start_command, wait, write_file }
import /src/layout
import /src/main

with scenarios

// --- The machine and the daemon

// The page files p1 to p12, n1 to n4 and "empty", each with its contents.
const page_files: List<(Text, Text)> = List.filled_by(12, at => ("p{at + 1}", "page {at + 1}"))
  + List.filled_by(4, at => ("n{at + 1}", "new page {at + 1}"))
  + [("empty", "")]

// The machine has those files, and its clock starts at 09:00 on 2027-03-01.
pub fn with_machine(scene: fn()) {
  scenarios.run(main.main, autostart: false, settings: ["BOOKLETS_SOCKET=socket", "TZ=UTC"], () => {
    for (name, contents) in page_files { write_file(name, contents) }
    Exec.register("press", Script { steps: [:sleep(10s), :stdout("printed\n")] })
    scene()
  })
}

pub fn page_file(number: Int) -> Text { "spool/pages/{layout.digest("page {number}")}" }

pub const serve_command = "serve --spool spool --printer press"

pub fn start_daemon(options: Str = "") -> HostProcess {
  process = start_command("{serve_command} {options}")
  expect becomes_true(10s, () => process.stderr().contains("listening"))
  process
}

pub const slow_estimates = "--sheet-time 60s --change-time 180s --folding-time 0s"

// The estimates allow a minute for a sheet, which really takes a tenth of a second. So it's still
// 09:00 once the printing is done.
pub fn start_on_white() {
  Exec.register("press", Script { steps: [:sleep(100ms), :stdout("printed\n")] })
  _ = start_daemon(slow_estimates)
  _ = staff("load white")
}

// --- Commands

// Runs a command that has to succeed, and returns what it printed.
pub fn staff(arguments: Str) -> Text {
  ran = run_command(arguments)
  expect ran.stderr == "" and ran.exit_code == 0
  ran.stdout
}

// Runs a command that the daemon has to refuse, and returns why it did.
pub fn refusal(arguments: Str) -> Text {
  ran = run_command(arguments)
  expect ran.stdout == "" and ran.exit_code == 1
  ran.stderr
}

// Lets the printer do all that it can.
pub fn wait_for_printer() {
  while staff("status").starts_with("Printer: printing") { wait(500ms) }
}

// Runs a command, and waits for whatever it lets the printer do.
pub fn print_after(command: Str) {
  _ = staff(command)
  wait_for_printer()
}

pub const today = "2027-03-01"
pub const tomorrow = "2027-03-02"
pub const eight_pages = "p1 p2 p3 p4 p5 p6 p7 p8"
pub const twelve_pages = "{eight_pages} p9 p10 p11 p12"
pub const twin_pages = "p1 p2 {"p3 ".repeat(8)}p11 p12"  // Sheets 2 and 3 are alike.

// Returns the command that submits a booklet. The machine's clock starts on the default `day`.
pub fn submit(
  name: Str,
  time: Str,
  copies: Int,
  pages: Str = eight_pages,
  cover: Str = "Ivory",
  inside: Str = "white",
  day: Str = today,
  is_draft: Bool = false,
) -> Text {
  "submit {name} {pages} --service '{day} {time}' --copies {copies} --cover {cover} --inside {inside}"
    + if is_draft { " --draft" } else { "" }
}

// --- What the status says

// Returns a booklet's Copies, Sheets and State, with single spaces and without today's date.
pub fn row_of(name: Str) -> Text {
  status = staff("status").replace("{today} ", "")
  row = status.lines().first_where(line => line.starts_with("{name} "))
    else panic("it isn't listed")
  row.words().list()[2..].join(" ")
}

// Returns the Good column of `show moore` for its sheets on white, from the cover inward.
pub fn good_copies() -> Text {
  rows = staff("show moore").lines().filter(line => line.contains("  white  "))
  rows.map(row => "{row.words().list()[6]}").join(" ")
}

// Returns the status's list of what to throw away, with TIME for each of its times.
pub fn to_throw_away() -> List<Text> {
  lines = staff("status").lines().filter(line => line.starts_with("  "))
  lines.map(line => {
    (start, some(rest)) = line.trim().cut_text("{today} ") else panic("it has no time")
    "{start}TIME{rest["09:00:00".size..]}"
  })
}

// How an entry of that list ends, after a correction and after a cancellation.
pub const from_correction = "printed by TIME, from before a correction"
pub const from_cancel = "printed by TIME, which was canceled"

pub const second_sheet = "sheet 2 of moore (pages 3, 4, 9, 10 of 12, on white)"
pub const third_sheet = "sheet 3 of moore (pages 5, 6, 7, 8 of 12, on white)"

// --- What the printer was sent

// Each page file's name without any "p", by the path that the printer command is given for it.
const page_labels: Map<Text, Text> = Map.of(
  page_files,
  ((name, contents)) => ("./spool/pages/{layout.digest(contents)}", "{name.trim_prefix("p")}"),
)

// Returns each sheet that has been sent to the printer, as its pages, such as "8|1|2|7".
pub fn sheets_sent() -> List<Text> {
  Exec.calls.filter(call => call[0] == "press").map(call => {
    call[1..]
      .map(file => page_labels.get(file) else panic("the printer was given {file}"))
      .join("|")
  })
}

// Returns the value that the printer command was given for this variable, for each of those sheets.
pub fn values_sent(variable: Str) -> List<Text> {
  Exec.start_settings.map(start => {
    given = start.settings.first_where(setting => setting.name == variable)
      else panic("the printer wasn't given {variable}")
    "{given.value}"
  })
}

// Returns each sheet with the paper that the printer was told to expect, as in "ivory 8|1|2|7".
pub fn sheets_with_papers() -> List<Text> {
  (papers, sheets) = (values_sent("BOOKLET_PAPER"), sheets_sent())
  List.filled_by(sheets.size, at => "{papers[at]} {sheets[at]}")
}

// --- Booklets that many tests begin with

// Submits two copies of a booklet of eight pages, and starts its inside sheets.
pub fn start_moore() {
  _ = staff(submit("moore", "11:00", 2))
  _ = staff("load white")
}

pub fn print_moore() {
  start_moore()
  wait(1m)
  _ = staff("load ivory")
  wait(1m)
  expect staff("status").contains("4/4     complete")
}

// Prints two copies of a booklet of three sheets.
pub fn print_long_moore() {
  _ = staff(submit("moore", "11:00", 2, twelve_pages))
  for paper in ["white", "ivory"] {
    _ = staff("load {paper}")
    wait(1m)
  }

  expect staff("status").contains("6/6     complete")
}

// Starts three copies of a booklet that's all on white, and whose sheets 2 and 3 are alike.
pub fn start_twins() {
  _ = staff(submit("moore", "11:00", 3, twin_pages, cover: "white"))
  _ = staff("load white")
}

pub fn print_twins() {
  start_twins()
  wait(2m)
  expect staff("status").contains("9/9     complete")
}

pub fn print_moores_proof() {
  print_after(submit("moore", "14:00", 20, is_draft: true))
  print_after("load ivory")
}
