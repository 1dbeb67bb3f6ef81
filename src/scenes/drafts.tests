// Printing a draft's proof, numbering it and approving it.
import exec { Script }
import tasks
import server/scenarios { kill, power_loss, run_command, wait }
import ./helpers {
  from_correction, good_copies, print_after, print_moores_proof, print_twins, refusal, row_of,
  second_sheet, sheets_sent, sheets_with_papers, slow_estimates, staff, start_daemon,
  start_on_white, submit, to_throw_away, tomorrow, twelve_pages, twin_pages, wait_for_printer,
  with_machine,
}

with scenarios

test "just a proof is printed for a draft" {
  with_machine(() => {
    start_on_white()
    expect staff(submit("moore", "14:00", 20, is_draft: true))
      .contains("proof 1 expected 2027-03-01 09:05")
    wait(1s)
    expect staff("status").contains("load ivory, for moore") and sheets_sent().size == 1

    print_after("load ivory")
    expect staff("status").starts_with("Printer: idle")
    expect sheets_with_papers() == ["white 6|3|4|5", "ivory 8|1|2|7"]
    expect row_of("moore") == "20 2/42 proof 1 ready, approve by 13:04"
    expect refusal("collect moore").contains("moore isn't complete")
  })
}

test "the run is printed once its proof is approved, and the proof isn't one of its copies" {
  with_machine(() => {
    start_on_white()
    print_after(submit("moore", "14:00", 20, is_draft: true))
    expect refusal("approve moore 1").contains("some of it is still to be printed")
    print_after("load ivory")
    _ = staff("approve moore 1")
    expect row_of("moore") == "20 0/40 on time, expected 09:43" and to_throw_away().is_empty()

    wait_for_printer()
    print_after("load white")
    expect sheets_sent().size == 42 and row_of("moore") == "20 40/40 complete"
    expect refusal("approve moore 1").contains("moore is already approved")
    _ = staff("collect moore")
    expect refusal("approve moore 1").contains("no booklet named moore")
  })
}

test "only the current proof can be approved, and only once its bad sheets are gone" {
  with_machine(() => {
    start_on_white()
    print_moores_proof()
    print_after("correct moore --page 1 p9")
    expect refusal("approve moore 2").contains("listed to be thrown away")
    expect refusal("approve moore 1").contains("which is proof 2")
    _ = staff("discarded 1")
    expect refusal("approve moore {each(0, 1, 3)}").contains("which is proof 2")
    _ = staff("approve moore 2")
  })
}

test "a spoiled proof is printed again under the same number" {
  with_machine(() => {
    start_on_white()
    print_moores_proof()
    _ = staff("spoiled moore --page 3")
    expect refusal("approve moore 1").contains("proof 1 isn't ready")
    print_after("load white")
    expect sheets_sent()[2..] == ["6|3|4|5"]
    _ = staff("approve moore 1")
  })
}

test "a draft gets a new proof number just when its sheets change, and none is used again" {
  with_machine(() => {
    start_on_white()
    print_moores_proof()
    print_after("correct moore --page 1 p9")
    expect to_throw_away()
      == ["1: 1 copy of sheet 1 of moore (pages 1, 2, 7, 8 of 8, on ivory) {from_correction}"]
    expect sheets_sent()[2..] == ["8|9|2|7"]
    expect row_of("moore") == "20 2/42 proof 2 may have bad sheets, approve by 13:04"

    _ = staff("discarded 1")
    _ = staff("correct moore --page 1 p9 --copies 30 --draft")
    expect row_of("moore") == "30 2/62 proof 2 ready, approve by 12:44"

    expect staff("correct moore --page 1 p1").contains("proof 3 expected")
    print_after("cancel moore")
    power_loss()
    _ = start_daemon()
    expect staff(submit("moore", "14:00", 20, is_draft: true)).contains("proof 4 expected")
  })
}

test "other paper or another order of sheets is a new proof, unless no sheet is on that paper" {
  with_machine(() => {
    start_on_white()
    (pages, change, number) = each(
      (twelve_pages, "--cover cream", 2),
      (twelve_pages, "--inside cream", 2),
      (twelve_pages, "p1 p2 p5 p6 p3 p4 p9 p10 p7 p8 p11 p12", 2),
      (twelve_pages, "--inside WHITE --service '2027-03-01 15:00'", 1),
      ("p1 p2 p3 p4", "--inside cream", 1),
    )
    _ = staff(submit("moore", "14:00", 20, pages, is_draft: true))
    expect staff("correct moore {change}").contains("proof {number} expected")
  })
}

test "a complete booklet that becomes a draft keeps enough for its copies and a proof" {
  with_machine(() => {
    _ = start_daemon()
    print_twins()
    _ = staff("correct moore --page 3 p9 --draft")
    wait(1m)
    expect to_throw_away() == ["1: 2 copies of {second_sheet} {from_correction}"]
    expect sheets_sent()[9..] == ["3|9|3|3"] and good_copies() == "3 1 4"

    for command in ["discarded 1", "pause", "approve moore 1"] { _ = staff(command) }
    expect good_copies() == "2 0 3"
    print_after("resume")
    expect sheets_sent().size == 14 and row_of("moore") == "3 9/9 complete"
  })
}

test "a run stops when its booklet becomes a draft, whose proof outlasts a jam and a crash" {
  with_machine(() => {
    start_on_white()
    _ = staff(submit("moore", "14:00", 20))
    while sheets_sent().size < 5 { wait(10ms) }
    print_after("correct moore --draft")
    expect staff("status").contains("load ivory, for moore") and sheets_sent().size == 5

    Exec.register_once("press", Script { code: 1 })
    print_after("load ivory")
    expect staff("status").contains("1: the copy of sheet 1 of moore")
    _ = staff("discarded 1")
    print_after("resume")
    expect sheets_sent()[5..] == ["8|1|2|7", "8|1|2|7"]

    kill()
    _ = start_daemon(slow_estimates)
    expect row_of("moore") == "20 6/42 proof 1 ready, approve by 13:08"
    expect staff("show moore").contains("ivory  1     20\n") and good_copies() == "5"

    _ = staff("approve moore 1")
    power_loss()
    _ = start_daemon(slow_estimates)
    expect staff("show moore").contains("ivory  0     20\n") and good_copies() == "4"
    expect row_of("moore").starts_with("20 4/40 on time")
  })
}

test "an approval that races a new draft never approves the new text" {
  with_machine(() => {
    start_on_white()
    print_moores_proof()
    commands: [Str] = ["approve moore 1", "correct moore --page 1 p9 --draft", "approve moore 1"]
    codes = simulate(only: [], () => tasks.map(commands, command => run_command(command).exit_code))
    expect codes == [0, 0, 1] or codes == [1, 0, 0] or codes == [1, 0, 1]
    wait_for_printer()
    expect row_of("moore").contains("proof 2")
    expect sheets_sent().count(sheet => sheet == "8|9|2|7") == 1
  })
}

test "whatever fails, a booklet is either still a draft with its proof, or approved without it" {
  set_time_limit(120s)
  with_machine(() => {
    start_on_white()
    print_moores_proof()
    _ = staff("pause")
    was_approved = simulate(() => run_command("approve moore 1").exit_code == 0)

    power_loss()
    _ = start_daemon(slow_estimates)
    row = row_of("moore")
    expect row.starts_with("20 0/40 on time")
      or (not was_approved and row == "20 2/42 proof 1 ready, approve by 13:04")
  })
}

test "a proof may stop a run for its paper, and only `load` answers, even if it's canceled" {
  with_machine(() => {
    start_on_white()
    _ = staff(submit("young", "14:00", 20, "p1 p2 p3 p4", cover: "white", day: tomorrow))
    print_after(submit("moore", "14:00", 20, "p5 p6 p7 p8", day: "2027-03-08", is_draft: true))
    expect staff("status").contains("waiting for you to load ivory, for moore")
    for command in ["cancel moore", "resume"] {
      expect staff(command).contains("waiting to hear which paper is loaded")
      wait(1m)
    }

    expect row_of("young").contains(" 1/20 ") and sheets_sent().size == 1
    print_after("load white")
    expect row_of("young").ends_with("20/20 complete")
  })
}

test "`show` fills a draft's identical sheets in turn, though its proof needs one of each" {
  with_machine(() => {
    start_on_white()
    print_after(submit("moore", "14:00", 20, twin_pages, cover: "white", is_draft: true))
    expect sheets_sent().size == 3 and row_of("moore").starts_with("20 3/63 proof 1 ready")
    expect staff("show moore").ends_with("""
      1               1, 2, 11, 12  white  1     20
      2               3, 4, 9, 10   white  2     19
      3               5, 6, 7, 8    white  0     21

      """)

    for command in ["pause", "approve moore 1"] { _ = staff(command) }
    expect row_of("moore").starts_with("20 0/60 ")
  })
}
