// The list of sheets to throw away: what each entry says, and when it comes and goes.
import exec { Script }
import server/scenarios { becomes_true, power_loss, read_file, start_command, wait }
import ./helpers {
  from_cancel, from_correction, good_copies, page_file, print_after, print_long_moore, refusal,
  row_of, second_sheet, serve_command, sheets_sent, staff, start_daemon, start_moore,
  start_on_white, submit, third_sheet, to_throw_away, twelve_pages, wait_for_printer, with_machine,
}

with scenarios

const second_sheet_gone = "p1 p2 p5 p6 n1 n2 n3 n4 p7 p8 p11 p12"

fn start_long_moore_on_white() {
  start_on_white()
  _ = staff(submit("moore", "14:00", 20, twelve_pages, cover: "white"))
}

const only_sheet = "sheet 1 of moore (pages 1, 2, 3, 4 of 4, on white)"
const old_second_sheet = "1: 20 copies of {second_sheet} {from_correction}"

test "each sheet to throw away is listed with its own place, pages and paper" {
  with_machine(() => {
    _ = start_daemon()
    print_long_moore()

    // The places are those of the booklet that was printed, and not of the one that replaces it.
    (command, reason) = each(
      ("cancel moore", from_cancel),
      ("correct moore p1 p1 p1 p1 --cover blue", from_correction),
    )
    _ = staff(command)
    expect to_throw_away() == [
      "1: 2 copies of sheet 2 of moore (pages 3, 4, 9, 10 of 12, on white) {reason}",
      "2: 2 copies of sheet 3 of moore (pages 5, 6, 7, 8 of 12, on white) {reason}",
      "3: 2 copies of sheet 1 of moore (pages 1, 2, 11, 12 of 12, on ivory) {reason}",
    ]
  })
}

test "each entry to throw away has its own count, reason and time, in the daemon's zone" {
  with_machine(() => {
    process = start_command("TZ=EST5 {serve_command}")
    expect becomes_true(10s, () => process.stderr().contains("listening"))
    _ = staff(submit("moore", "11:00", 3, twelve_pages))
    _ = staff("load white")

    // Each of these comes in the middle of a sheet, and sheets take 10 seconds.
    wait(25s)
    _ = staff("correct moore --page 3 p1")
    wait(40s)
    expect staff("show moore").contains("""
      moore    2027-03-01 06:00  3       3/9     on time, expected 2027-03-01 04:05

      Sheet of moore  Pages         Paper  Good  To print
      1               1, 2, 11, 12  ivory  0     3
      2               3, 4, 9, 10   white  3     0
      3               5, 6, 7, 8    white  0     3
      """)
    _ = staff("cancel moore")
    wait(10s)
    Exec.register_once("press", Script { code: 1, steps: [:sleep(7s)] })
    _ = staff(submit("young", "12:00", 1))
    wait(1m)
    expect staff("status").ends_with("""
      Throw away, and then say `discarded` with the number:
        1: 2 copies of sheet 2 of moore (pages 3, 4, 9, 10 of 12, on white) printed by 2027-03-01 04:00:25, from before a correction
        2: 1 copy of sheet 2 of moore (pages 3, 4, 9, 10 of 12, on white) printed by 2027-03-01 04:00:30, from before a correction
        3: 3 copies of sheet 2 of moore (pages 3, 4, 9, 10 of 12, on white) printed by 2027-03-01 04:01:05, which was canceled
        4: 1 copy of sheet 3 of moore (pages 5, 6, 7, 8 of 12, on white) printed by 2027-03-01 04:01:10, which was canceled
        5: the copy of sheet 2 of young (pages 3, 4, 5, 6 of 8, on white) that was the last one sent by 2027-03-01 04:01:22, if any of it came out

      """)
  })
}

test "a canceled booklet's sheets are thrown away, including the one that's printing" {
  with_machine(() => {
    _ = start_daemon()
    start_moore()
    wait(15s)
    expect staff("cancel moore").contains("1: 1 copy of sheet 2 of moore")
    expect read_file(page_file(3)) == "page 3"
    wait(1m)
    status = staff("status")
    expect status.starts_with("Printer: idle") and status.count("which was canceled") == 2
    expect read_file(page_file(3)) is none
  })
}

test "`discarded` takes off just the numbers that it's given, and none is used again" {
  with_machine(() => {
    _ = start_daemon()
    print_long_moore()
    _ = staff("correct moore --page 1 p2 --page 3 p4 --page 5 p6")
    (numbers, left) = each(("2", "13"), ("3", "12"), ("3 1", "2"), ("2 3 1", ""))
    _ = staff("discarded {numbers}")
    expect refusal("discarded {numbers}").contains("nothing to throw away has the number")

    wait(1m)
    power_loss()
    _ = start_daemon()
    _ = staff("cancel moore")
    expect to_throw_away().map(entry => "{entry[..1]}").join("") == "{left}4"
  })
}

test "the list says which pile it means, if a good one has taken that sheet's place" {
  with_machine(() => {
    start_long_moore_on_white()
    wait_for_printer()
    (pages, reprints) = each((second_sheet_gone, 20), ("p1 p2 p5 p6 p7 p8 p11 p12", 0))
    print_after("correct moore {pages}")
    entry = "{old_second_sheet}. That's the old sheet 2, not the old sheet 3 that took its place"
    expect to_throw_away() == [entry] and sheets_sent().size == 60 + reprints

    _ = staff("rename moore lee")
    power_loss()
    _ = start_daemon()
    expect to_throw_away() == [entry.replace("moore", "lee")]
    _ = staff("cancel lee")
    expect to_throw_away()[0] == entry.replace("moore", "lee")
    expect to_throw_away()[1..].all(other => other.ends_with("which was canceled"))
  })
}

test "it says no more if the sheet in that place is new, or has no good copies yet" {
  with_machine(() => {
    start_long_moore_on_white()
    (printed, change) = each((60, "--page 3 n1"), (5, second_sheet_gone))
    while sheets_sent().size < printed { wait(10ms) }
    print_after("pause")
    _ = staff("correct moore {change}")
    print_after("resume")
    expect to_throw_away() == [old_second_sheet.replace("20 copies", "{min(printed, 20)} copies")]
  })
}

test "nor does it for a copy that was printing during the correction" {
  with_machine(() => {
    _ = start_daemon()
    _ = staff(submit("moore", "14:00", 1, twelve_pages, cover: "white"))
    _ = staff("load white")
    wait(15s)
    expect staff("pause").contains("printing sheet 3 of moore")
    _ = staff("correct moore p1 p2 n1 n2 p3 p4 p9 p10 n3 n4 p11 p12")
    expect to_throw_away().is_empty()
    wait_for_printer()
    expect good_copies() == "0 0 1"
    expect to_throw_away() == ["1: 1 copy of {third_sheet} {from_correction}"]
  })
}

test "undoing a correction doesn't bring back what was listed" {
  with_machine(() => {
    start_on_white()
    print_after(submit("moore", "14:00", 20, "p1 p2 p3 p4", cover: "white"))
    for command in ["pause", "correct moore --page 1 n1", "correct moore --page 1 p1"] {
      _ = staff(command)
    }

    expect row_of("moore").starts_with("20 0/20 ")
    expect refusal("discarded 1 1").contains("nothing to throw away has the number 1")
    expect to_throw_away() == ["1: 20 copies of {only_sheet} {from_correction}"]

    print_after("resume")
    expect sheets_sent().size == 40 and row_of("moore").starts_with("20 20/20 printed, but")
    _ = staff("discarded 1")
    expect row_of("moore") == "20 20/20 complete"
  })
}

test "a canceled booklet's sheet that's printing passes to one that's submitted under its name" {
  with_machine(() => {
    start_on_white()
    _ = staff(submit("moore", "14:00", 2, "p1 p2 p3 p4", cover: "white"))
    for command in ["pause", "cancel moore"] { _ = staff(command) }
    (pages, sheets, listed) = each(
      ("p1 p2 p3 p4", "1/2", ""),
      ("p5 p6 p7 p8", "0/2", "1: 1 copy of {only_sheet} {from_correction}"),
    )
    print_after(submit("moore", "14:00", 2, pages, cover: "white"))
    expect row_of("moore").starts_with("2 {sheets} ") and to_throw_away().join("\n") == listed
  })
}
