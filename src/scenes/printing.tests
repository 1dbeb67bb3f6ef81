// Printing a booklet until it's complete and collected, and stopping between sheets.
import server/scenarios { read_file, wait }
import ./helpers {
  page_file, print_after, print_moore, refusal, sheets_sent, slow_estimates, staff, start_daemon,
  start_moore, submit, to_throw_away, tomorrow, with_machine,
}

with scenarios

test "a booklet is printed a sheet at a time, on the right papers" {
  with_machine(() => {
    _ = start_daemon()
    start_moore()
    expect staff("status").contains("Printer: printing sheet 2 of moore\n")
    wait(2m)
    expect staff("status").contains("waiting for you to load ivory, for moore")
    expect sheets_sent() == ["6|3|4|5", "6|3|4|5"]

    _ = staff("load ivory")
    wait(15s)
    expect staff("status").contains("3/4     on time")
    wait(10s)
    expect staff("status").contains("4/4     complete")
    expect sheets_sent() == ["6|3|4|5", "6|3|4|5", "8|1|2|7", "8|1|2|7"]
  })
}

test "a long run is counted and listed in full" {
  with_machine(() => {
    _ = start_daemon()
    _ = staff(submit("moore", "11:00", 120, "p1 p2 p3 p4"))
    _ = staff("load ivory")
    wait(21m, jumps: 1000)
    expect staff("pause").contains("120/120  complete") and sheets_sent().size == 120
    expect staff("spoiled moore --page 1 --count 15").contains("105/120")
    expect staff("correct moore --page 1 p9").contains("1: 105 copies of sheet 1")
  })
}

test "a booklet isn't complete while a spare is printing, but another's bad sheets don't matter" {
  with_machine(() => {
    _ = start_daemon()
    _ = staff(submit("young", "10:00", 1, "p5 p6 p7 p8"))
    _ = staff(submit("moore", "11:00", 2, "p1 p2 p3 p4"))
    _ = staff("load ivory")
    wait(25s)
    _ = staff("cancel young")
    expect staff("correct moore --copies 1").contains("1/1     printed, but")
    expect refusal("collect moore").contains("moore isn't complete")
    wait(10s)
    expect staff("status").contains("1/1     complete") and to_throw_away().size == 1

    // The spare is kept, and goes with the other copy if their text changes.
    expect staff("correct moore --page 1 p9").contains("2: 2 copies of sheet 1 of moore")
  })
}

test "only a complete booklet can be collected, and then only its own pages are removed" {
  with_machine(() => {
    _ = start_daemon()
    print_moore()
    _ = staff(submit("young", "12:00", 1, "p1 p2 p3 p9"))
    expect refusal("collect young").contains("young isn't complete")
    expect refusal(each("collect adams", "cancel adams")).contains("no booklet named adams")
    expect read_file(page_file(4)) == "page 4"
    expect not staff("collect moore").contains("moore")
    expect read_file(page_file(4)) is none and read_file(page_file(3)) == "page 3"
  })
}

test "a pause, or a signal to stop, lets the current sheet finish" {
  with_machine(() => {
    process = start_daemon()
    start_moore()
    expect staff("pause").contains("printing sheet 2 of moore, and then pausing")
    wait(1m)
    expect staff("status").contains("Printer: paused\n") and sheets_sent().size == 1

    _ = staff("resume")
    process.signal(:term)
    expect process.wait_for_exit(15s) == 0
    _ = start_daemon()
    expect staff("status").contains("2/4") and sheets_sent().size == 2
  })
}

test "a second signal doesn't wait for the sheet, which is then unconfirmed" {
  with_machine(() => {
    process = start_daemon()
    start_moore()
    process.signal(:int)
    expect process.wait_for_exit(1s) is none
    process.signal(:int)
    expect process.wait_for_exit(1s) == 0
    _ = start_daemon()
    expect staff("status").contains("the daemon ended during a sheet")
  })
}

test "the log has a line for each change in what the printer is doing, and no other" {
  with_machine(() => {
    process = start_daemon(slow_estimates)
    _ = staff("load white")
    print_after(submit("moore", "14:00", 2, day: tomorrow))
    expect staff("status").contains("load ivory, for moore")
    print_after("load ivory")
    for command in ["pause", "pause"] { _ = staff(command) }
    expect process.stderr().lines()[1..] == [
      "idle",
      "printing sheet 2 of moore",
      "waiting for you to load ivory, for moore",
      "printing sheet 1 of moore",
      "idle",
      "paused",
    ]
  })
}
