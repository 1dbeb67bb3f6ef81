// Renaming a booklet, and what takes the new name along with it.
import tasks
import server/scenarios { power_loss, read_file, run_command, wait, write_file }
import ./helpers {
  from_cancel, page_file, print_after, print_moore, refusal, row_of, sheets_sent, staff,
  start_daemon, start_moore, start_on_white, submit, to_throw_away, values_sent, with_machine,
}

with scenarios

// Leaves two entries on the list: one from a correction, and one from the cancellation.
fn correct_and_cancel_moore() {
  print_moore()
  _ = staff("pause")
  _ = staff("correct moore --page 1 p9")
  _ = staff("cancel moore")
}

const rename_advice = "throw those away and say `discarded` first"

test "a booklet that's renamed halfway keeps its sheets, and prints the rest under its new name" {
  with_machine(() => {
    start_on_white()
    print_after(submit("more", "14:00", 20))
    status = staff("rename more moore")
    expect status.starts_with("Printer: waiting for you to load ivory, for moore\n")
    expect status == staff("status") and not status.contains("more")
    expect row_of("moore") == "20 20/40 on time, expected 09:23"
    shown = staff("show moore")
    expect shown.contains("ivory  0     20\n") and shown.contains("white  20    0\n")
    expect refusal("show more").contains("no booklet named more")

    print_after("load ivory")
    expect sheets_sent().size == 40 and sheets_sent()[20..].all(sheet => sheet == "8|1|2|7")
    expect values_sent("BOOKLET_NAME")[20..].all(name => name == "moore")
    expect row_of("moore") == "20 40/40 complete"
  })
}

test "a renamed booklet keeps its place among those with the same service time" {
  with_machine(() => {
    start_on_white()
    _ = staff("pause")
    for name in ["adams", "young"] {
      _ = staff(submit(name, "14:00", 2, "p1 p2 p3 p4", cover: "white"))
    }

    expect staff("rename adams zane").cut_text("young").0.contains("zane")
    expect row_of("zane") == "2 0/2 on time, expected 09:02"
    expect row_of("young") == "2 0/2 on time, expected 09:04"
  })
}

test "a renamed draft keeps its proof, and its old name is free for another" {
  with_machine(() => {
    start_on_white()
    print_after(submit("smith", "14:00", 20, is_draft: true))
    print_after("load ivory")
    _ = staff("pause")
    _ = staff("rename smith smith-ann")
    expect row_of("smith-ann") == "20 2/42 proof 1 ready, approve by 13:04"

    _ = staff(submit("smith", "14:00", 20, is_draft: true))
    expect row_of("smith").starts_with("20 0/42 proof 2 expected")
    expect refusal("approve smith 1").contains("which is proof 2")
    _ = staff("approve smith-ann 1")
  })
}

test "a rename needs a booklet, and a name that's allowed and free" {
  with_machine(() => {
    start_on_white()
    _ = staff("pause")
    _ = staff(submit("moore", "14:00", 20))
    before = staff(submit("young", "14:00", 20))
    expect refusal("rename moore young").contains("already a booklet named young")
    expect refusal("rename moore moore").contains("already a booklet named moore")
    expect refusal("rename ng lee").contains("no booklet named ng")
    for new_name in ["", "''", "' lee'", "x".repeat(201)] {
      expect run_command("rename moore {new_name}").exit_code == 2
    }

    expect staff("status") == before
    expect staff("rename moore Moore") == before.replace("moore", "Moore")
  })
}

test "a sheet that's printing during a rename counts for its booklet, and not for the old name" {
  with_machine(() => {
    _ = start_daemon()
    start_moore()
    _ = staff("pause")
    expect staff("rename moore lee").contains("printing sheet 2 of lee")
    _ = staff(submit("moore", "11:00", 2))
    wait(1m)
    expect row_of("lee").contains("1/4") and row_of("moore").contains("0/4")
    expect to_throw_away().is_empty()
  })
}

test "a sheet that a power cut interrupts after a rename is listed under the new name" {
  with_machine(() => {
    _ = start_daemon()
    start_moore()
    _ = staff("rename moore lee")
    power_loss()
    _ = start_daemon()
    expect staff("status").contains("1: the copy of sheet 2 of lee")
  })
}

test "a renamed booklet isn't complete until its bad sheets are thrown away" {
  with_machine(() => {
    _ = start_daemon()
    print_moore()
    print_after("correct moore --page 1 p9")
    expect staff("rename moore lee").contains("1: 2 copies of sheet 1 of lee")
    expect refusal("collect lee").contains("isn't complete")
    _ = staff("discarded 1")
    _ = staff("collect lee")
  })
}

test "staff are told to correct a damaged page under its booklet's new name" {
  with_machine(() => {
    _ = start_daemon()
    _ = staff(submit("more", "11:00", 2))
    _ = staff(submit("young", "12:00", 2))
    write_file(page_file(3), "page 9")
    for command in ["load white", "rename more moore", "rename young more"] { _ = staff(command) }
    power_loss()
    _ = start_daemon()
    expect staff("load white").lines()[0]
      == "Printer: stopped until you resume, because the spool's copy of page 3 of moore is "
        + "damaged, so send it again with `correct`"

    _ = staff("correct moore --page 3 p3")
    expect staff("resume").contains("printing sheet 2 of moore")
  })
}

test "of staff who all want one name at once, just one gets it, and no booklet is lost" {
  with_machine(() => {
    _ = start_daemon()
    _ = staff(submit("moore", "11:00", 2))
    _ = staff(submit("young", "11:00", 3))
    commands: List<Text> = ["rename moore lee", "rename young lee", submit("lee", "11:00", 4)]
    codes = simulate(only: [], () => tasks.map(commands, command => run_command(command).exit_code))
    expect codes.sorted() == [0, 1, 1]
    expect row_of(if codes[0] == 0 { "lee" } else { "moore" }).contains("0/4")
    expect row_of(if codes[1] == 0 { "lee" } else { "young" }).contains("0/6")
  })
}

test "whatever fails, a booklet has either its old name or its new one, and all of its sheets" {
  set_time_limit(120s)
  with_machine(() => {
    _ = start_daemon()
    print_moore()
    was_renamed = simulate(() => run_command("rename moore lee").exit_code == 0)

    power_loss()
    _ = start_daemon()
    status = staff("status")
    expect status.count("4/4     complete") == 1
    expect status.contains("\nlee ") or (not was_renamed and status.contains("\nmoore "))
  })
}

test "a booklet can't be renamed to a name that sheets are listed under" {
  with_machine(() => {
    start_on_white()
    print_after(submit("more", "14:00", 20, "p1 p2 p3 p4", cover: "white"))
    print_after(submit("moore", "14:00", 20, "p5 p6 p7 p8", cover: "white"))
    before = staff("cancel moore")
    expect refusal("rename more moore").contains(rename_advice)
    expect staff("status") == before and row_of("more") == "20 20/20 complete"

    _ = staff("discarded 1")
    _ = staff("rename more moore")
    expect row_of("moore") == "20 20/20 complete"
  })
}

test "a canceled booklet with nothing printed leaves its name free at once" {
  with_machine(() => {
    _ = start_daemon()
    for name in ["more", "moore"] { _ = staff(submit(name, "11:00", 2)) }
    _ = staff("cancel moore")
    _ = staff("rename more moore")
  })
}

test "a canceled booklet's sheet holds up a rename to its name, as it prints and once it's listed" {
  with_machine(() => {
    _ = start_daemon()
    start_moore()
    _ = staff(submit("more", "11:00", 2))
    for command in ["pause", "cancel moore"] { _ = staff(command) }
    expect refusal("rename more moore").contains(rename_advice) and to_throw_away().is_empty()
    wait(1m)
    expect refusal("rename more moore").contains(rename_advice)
    expect staff("status").contains("which was canceled")
    expect to_throw_away()
      == ["1: 1 copy of sheet 2 of moore (pages 3, 4, 5, 6 of 8, on white) {from_cancel}"]

    for command in ["discarded 1", "rename more moore"] { _ = staff(command) }
    expect row_of("moore").contains("0/4")
  })
}

test "a canceled booklet's sheets keep their name, when the next to have it is renamed" {
  with_machine(() => {
    _ = start_daemon()
    correct_and_cancel_moore()
    listed = to_throw_away()
    expect listed.size == 2
    expect read_file("spool/state.json") is some(saved) and not saved.contains("stray")

    _ = staff(submit("moore", "11:00", 1, "p9 p10 p11 p12"))
    print_after("resume")
    expect refusal("collect moore").contains("isn't complete")

    power_loss()
    _ = start_daemon()
    _ = staff("rename moore lee")
    expect to_throw_away() == listed and row_of("lee") == "1 1/1 complete"
    expect refusal("rename lee moore").contains(rename_advice)
  })
}
